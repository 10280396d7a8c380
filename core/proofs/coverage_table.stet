part of coverage_table

spec fn CoverageTable.is_verdict(self, members: [LearnerId], found: [Recommendation]) -> Bool {
  (every item in found { @suits_all(members, Int(item.text)) }) and every row in 0..@text_count {
    if @suits_all(members, row) { times_listed(found, row) == 1 }
  }
}

spec fn CoverageTable.is_strictest_first(self, members: [LearnerId]) -> Bool {
  every at in 1..members.size {
    @threshold(members[at]).basis_points <= @threshold(members[at - 1]).basis_points
  }
}

spec fn lists_rows(found: [Recommendation], rows: [u32]) -> Bool {
  (every item in found { Int(item.text) < 1 << 32 })
    and every row: u32 { times_listed(found, row) == rows.count_of(row) }
}

spec fn are_lengths(lengths: [u32], text_count: Size, longest: u32) -> Bool {
  text_count <= lengths.size and every row in 0..lengths.size {
    lengths[row] <= longest and (lengths[row] > 0) == (row < text_count)
  }
}

// Each owner's position is that of their column, and everyone else is absent.
spec fn are_positions(positions: [u32], owners: [LearnerId]) -> Bool {
  (every id, position in positions {
    position == absent or (position < owners.size and Int(owners[position]) == id)
  })
    and every owner in owners {
      Int(owner) < positions.size and positions[Int(owner)] < owners.size
    }
}

proof fn first_cut_has_lengths(library: Library) {
  spec lengths = library.index.cuts[0].tail

  require library.is_numbered()

  claim are_lengths(lengths, library.texts.size, library.longest)
  claim every row, runs in library.shelf.texts {
    lengths[row] == library.texts[row].length == sums.total(runs.all())
  }

  prove every row, runs in library.shelf.texts {
    lengths[row] == library.texts[row].length == sums.total(runs.all())
  }
}

spec fn have_coverages(found: [Recommendation], lengths: [u32], unknown: [u32]) -> Bool {
  every item in found {
    lengths.get(Int(item.text)) == item.coverage.length
      and unknown.get(Int(item.text)) is some(count)
      and count == item.coverage.length - item.coverage.known
  }
}
