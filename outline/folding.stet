// Folds and unfolds sections, and converts between rows and positions. The folds module does the
// counting.

part of sticky

// Folds and unfolds sections by number. One that's in both lists ends up folded. This takes up to
// about three times as long as building the outline, however few there are, so make one change and
// not many.
pub fn Outline.change(edit self, fold: [Int] = [], unfold: [Int] = []) fails UnknownSection {
  // The lists are of Ints, since a caller's list of Sizes wouldn't pass for one of SectionNumbers.
  require every id in fold { id <= max_size }
  require every id in unfold { id <= max_size }
  claim never panics
  claim terminates
  claim @sections == old @sections

  // A change with an unknown number is refused whole, and names it.
  claim fails == any id in fold + unfold { not @has_section(id) }
  claim if fails UnknownSection { section } {
    (fold + unfold).has(section) and not @has_section(section) and identical(self, old self)
  }

  claim if succeeds {
    every id, was_folded in old @folds.folded {
      @folds.folded[id] == (fold.has(id) or (was_folded and not unfold.has(id)))
    }
  }

  for id in fold { @check_number(id) }
  for id in unfold { @check_number(id) }

  var folded = @folds.folded
  for id in unfold { folded[id] = false }
  for at, id in fold {
    // The prover can do without this, but only by a long search.
    invariant every other, was_folded in @folds.folded {
      folded[other] == (fold[..at].has(other) or (was_folded and not unfold.has(other)))
    }

    folded[id] = true
  }

  if folded == @folds.folded { return }

  folds = Folds(@sections, folded)
  shown = @sections.map(section => folds.cut_out(section))
  proof what_is_left_nests(shown, @sections, folds.folded)
  (headers, footers) = indexes_of(shown) catch _ { panic("what's left of sections still nests") }
  @folds = folds
  @shown = proof_only(shown)
  @headers = headers
  @footers = footers
}

// A section that's hidden has a state too, which it's in when it shows again.
pub fn Outline.is_folded(self, section: SectionNumber) -> Bool fails UnknownSection {
  claim never panics
  claim terminates
  claim if @has_section(section) { succeeds and result == @folds.folded[section] } else { fails }
  claim if fails UnknownSection { section: named } { named == section }

  @check_number(section)
  @folds.folded[section]
}

// Returns where a row is in what's left showing. For a hidden row, that's where the outermost
// folded section that hides it starts. The document's end gives the height of what's left.
pub fn Outline.position_of(self, row: Int) -> Int {
  claim never panics
  claim terminates
  claim is_position_of(result, row, @sections, @folds.folded)

  @folds.position_of(row)
}

// Returns the row that shows at a position.
pub fn Outline.row_at(self, position: Int) -> Int {
  require position <= @position_of(Int.max_value())  // Or the row wouldn't fit in an Int.
  claim never panics
  claim terminates
  claim @shows_row(result) and rows_before(result, @sections, @folds.folded) == position

  @folds.row_at(position)
}

// Returns the folded sections that hide a row, outermost first. Unfolding just those shows it.
pub fn Outline.hiding(self, row: Int) -> List<Size> {
  claim never panics
  claim terminates
  claim every id in result { hides(id, row, @sections, @folds.folded) }
  claim every id in 0..@sections.size {
    if hides(id, row, @sections, @folds.folded) { result.has(id) }
  }

  claim every j in 0..result.size {
    every i in 0..j {
      result[i] == result[j] or encloses(@sections[result[i]], @sections[result[j]])
    }
  }

  @folds.hiding(row, @sections)
}

fn Outline.check_number(self, section: SectionNumber) fails UnknownSection {
  if section < 0 or section >= @sections.size { fail UnknownSection { section } }
}

spec fn Outline.has_section(self, id: Int) -> Bool { 0 <= id < @sections.size }

spec fn Outline.shows_row(self, row: Int) -> Bool { not is_hidden(row, @sections, @folds.folded) }
