// Shows that the cuts count rows just as going through them one at a time would.

part of folds

spec fn are_outermost_first(ids: [Size], sections: [Section]) -> Bool {
  every j in 0..ids.size {
    every i in 0..j {
      sections.get(ids[i]) is some(a) and sections.get(ids[j]) is some(b) and comes_first(a, b)
    }
  }
}

// The section is the cut's own, or one inside it.
spec fn Cut.holds(self, section: Section) -> Bool {
  @section == section or encloses(@section, section)
}

// Each cut is past those before it, and has moved up by all that they take out.
spec fn are_in_order(cuts: [Cut]) -> Bool {
  every j, cut in cuts {
    has_body(cut.section)
      and cut.section.header <= cut.position <= cut.section.body_start()
      and cut.position == cut.section.body_start() - (cuts.get(j - 1)?.total() else 0)
      and every i in 0..j { cuts[i].section.body_end() <= cut.section.start }
  }
}

// Each cut is of a folded section, and between them they hold all that hide anything.
spec fn are_cuts_of(cuts: [Cut], sections: [Section], folded: [Bool]) -> Bool {
  (every cut in cuts {
    any id, section in sections { folded.get(id) == true and cut.section == section }
  })
    and every id, section in sections {
      if folded.get(id) == true and has_body(section) {
        any cut in cuts { cut.holds(section) }
      }
    }
}

spec fn are_bodies_of(bodies: [Body], sections: [Section], folded: [Bool]) -> Bool {
  (every body in bodies {
    folded.get(body.section) == true
      and sections.get(body.section) is some(section)
      and body.start == section.body_start()
      and body.end == section.body_end()
  })
    and every id, section in sections {
      if folded.get(id) == true and has_body(section) {
        any body in bodies { body.section == id }
      }
    }
}

// The last cut before a row says whether it's hidden, and how many rows show before it.
spec fn tells_of(last: Cut?, row: Int, sections: [Section], folded: [Bool]) -> Bool {
  is_hidden(row, sections, folded) == (last is some(cut) and row < cut.section.body_end())
    and rows_before(row, sections, folded)
      == if last is some(cut) { max(cut.position, row - cut.total()) } else { row }
}

// Just the first `count` cuts have bodies that start at or before row.
spec fn is_split(cuts: [Cut], count: Int, row: Int) -> Bool {
  0 <= count <= cuts.size
    and (count == 0 or cuts[count - 1].section.body_start() <= row)
    and (count == cuts.size or row < cuts[count].section.body_start())
}

proof fn cuts_count_rows(cuts: [Cut], count: Int, row: Int, sections: [Section], folded: [Bool]) {
  require are_in_order(cuts), are_cuts_of(cuts, sections, folded), is_split(cuts, count, row)
  claim tells_of(cuts.get(count - 1), row, sections, folded)
  decreases max(row, 0)

  if row > 0 {
    earlier = if count > 0 and cuts[count - 1].section.body_start() == row {
      count - 1
    } else {
      count
    }

    cuts_count_rows(cuts, earlier, row - 1, sections, folded)
  }
}

// A cut's section starts its header's height before the cut, and no other that hides a row in it
// starts earlier.
proof fn header_shows(folds: Folds, cut: Cut) {
  require folds.cuts.has(cut)
  claim rows_before(cut.section.start, folds.sections, folds.folded)
    == cut.position - cut.section.header
  claim every row in cut.section.body_start()..cut.section.body_end() {
    every id, section in folds.sections {
      if hides(id, row, folds.sections, folds.folded) { cut.section.start <= section.start }
    }
  }

  if folds.cuts.find(cut) is some(at) {
    count = if cut.section.header == 0 { at + 1 } else { at }
    cuts_count_rows(folds.cuts, count, cut.section.start, folds.sections, folds.folded)
  }
}

// How many of the rows from first up to last show.
pub proof fn rows_between(first: Int, last: Int, sections: [Section], folded: [Bool]) {
  require first <= last

  spec showing = rows_before(last, sections, folded) - rows_before(first, sections, folded)
  claim 0 <= showing <= last - first
  claim if first < last and not is_hidden(first, sections, folded) { showing > 0 }
  claim if every row in first..last { is_hidden(row, sections, folded) } { showing == 0 }
  claim if every row in first..last { not is_hidden(row, sections, folded) } {
    showing == last - first
  }

  decreases last - first

  if first < last { rows_between(first, last - 1, sections, folded) }
}

// A fold that hides any of a section's header or footer hides the whole section.
proof fn ends_show_unless_hidden(section: Section, sections: [Section], folded: [Bool]) {
  require do_nest(sections), sections.has(section)

  spec start = rows_before(section.start, sections, folded)
  spec body_start = rows_before(section.body_start(), sections, folded)
  spec body_end = rows_before(section.body_end(), sections, folded)
  spec end = rows_before(section.end, sections, folded)
  claim start <= body_start <= body_end <= end
  claim start == end or (body_start == start + section.header and body_end == end - section.footer)

  rows_between(section.start, section.body_start(), sections, folded)
  rows_between(section.body_start(), section.body_end(), sections, folded)
  rows_between(section.body_end(), section.end, sections, folded)
}

// Sections that hide the same row overlap, so each is inside those that come before it.
proof fn hiders_enclose(ids: [Size], row: Int, sections: [Section], folded: [Bool]) {
  require every id in ids { hides(id, row, sections, folded) }
  require do_nest(sections), are_outermost_first(ids, sections)
  claim every j in 0..ids.size {
    every i in 0..j {
      ids[i] == ids[j] or encloses(sections[ids[i]], sections[ids[j]])
    }
  }
}
