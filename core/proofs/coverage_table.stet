part of coverage_table

spec fn CoverageTable.is_verdict(self, members: [LearnerId], found: [Recommendation]) -> Bool {
  (every item in found { @suits_all(members, Int(item.text)) }) and every row in 0..@text_count {
    if @suits_all(members, row) { times_listed(found, row) == 1 }
  }
}

spec fn CoverageTable.is_strictest_first(self, members: [LearnerId]) -> Bool {
  every at in 1..members.size {
    @threshold(members[at]).basis_points <= @threshold(members[at - 1]).basis_points
  }
}

spec fn lists_rows(found: [Recommendation], rows: [u16]) -> Bool {
  (every item in found { Int(item.text) < 1 << 16 })
    and every row: u16 { times_listed(found, row) == rows.count_of(row) }
}

proof fn same_rows(found: [Recommendation], rows: [u16]) {
  require found.size == rows.size, every at in 0..rows.size { Int(found[at].text) == rows[at] }
  claim lists_rows(found, rows)

  prove every row: u16 { times_listed(found, row) == rows.count_of(row) } by {
    prove every n in 0..=rows.size { times_listed(found[..n], row) == rows[..n].count_of(row) }
  }
}
