// The rule for whether someone knows enough of a text to enjoy it. It uses whole numbers, so a text
// that's exactly on a threshold is never rounded to the wrong side of it.

// A hundredth of a percent is a basis point.
const all_basis_points = 10_000

pub type Percent = Int where 0 <= it <= 100
pub type BasisPoints = Int where 0 <= it <= all_basis_points

// The share of a text's running words that a learner has to know.
pub data Threshold { basis_points: BasisPoints }

pub fn Threshold.percent(percent: Percent) -> Threshold {
  claim result.basis_points == 100 * percent

  Threshold { basis_points: percent * 100 }
}

pub spec fn Threshold.is_met(self, known: Int, length: Int) -> Bool {
  known * 10_000 >= @basis_points * length
}

// Returns the fewest running words that someone has to know in a text of this length.
pub fn Threshold.words_needed(self, length: u32) -> Int {
  claim 0 <= result <= length
  claim result * 10_000 >= @basis_points * length > (result - 1) * 10_000

  (@basis_points * length).ceil_div(all_basis_points)
}

// The same rule with no division, for vector code.
pub inline fn Threshold.allows(self, unknown: u32, length: u32) -> Bool {
  claim result == ((length - unknown) * 10_000 >= @basis_points * length)

  u64(unknown) * all_basis_points <= u64(length) * u32(all_basis_points - @basis_points)
}

// How much of a text someone can read. Both numbers are running words, so a word that appears five
// times counts five times.
pub data Coverage { known: u32, length: u32 }

pub fn Coverage.meets(self, threshold: Threshold) -> Bool {
  claim result == (@known * 10_000 >= threshold.basis_points * @length)

  @known >= threshold.words_needed(@length)
}

// Returns how many more running words it takes to meet the threshold. That's 0 or less if it's met.
pub fn Coverage.shortfall(self, threshold: Threshold) -> Int {
  threshold.words_needed(@length) - @known
}

Coverage is Shown {
  fn text(self) -> Text { "{@known} of {@length}" }
}
