// Rules about folding and steps that take more than one call to state.

part of sticky

// Every row that shows has one position, which leads back to it.
pub proof fn rows_lead_back(outline: Outline, row: Int) {
  require outline.shows_row(row)
  claim outline.position_of(row) <= outline.position_of(Int.max_value())
  claim outline.row_at(outline.position_of(row)) == row

  back = outline.row_at(outline.position_of(row))

  // Two rows that show can't have the same number of rows before them.
  rows_between(min(row, back), max(row, back), outline.sections, outline.folds.folded)
}

pub proof fn rows_keep_their_order(outline: Outline, first: Int, second: Int) {
  require outline.shows_row(first), outline.shows_row(second), first < second
  claim outline.position_of(first) < outline.position_of(second)
}

// With nothing folded, a row is its own position.
pub proof fn open_rows_stay_put(outline: Outline, row: Int) {
  require not outline.folds.folded.has(true)
  claim outline.position_of(row) == row and outline.row_at(row) == row
}

// A section that's folded, or inside one that is, is never pinned or listed as having yielded.
pub proof fn folded_sections_are_not_listed(
  outline: Outline,
  offset: Int,
  viewport: Viewport,
  outer: Size,
  id: Size,
) {
  require outline.folds.folded.get(outer) == true, id < outline.sections.size
  require id == outer or encloses(outline.sections[outer], outline.sections[id])
  claim not lists(outline.layout(offset, viewport).headers, id)
  claim not lists(outline.layout(offset, viewport).footers, id)

  section = outline.sections[id]
  rows_between(section.body_start(), section.body_end(), outline.sections, outline.folds.folded)
}

// A layout is that of a new outline whose sections were cut by hand, however the folds came about.
pub proof fn layouts_are_as_if_cut(
  outline: Outline,
  cut: [Section],
  offset: Int,
  viewport: Viewport,
) {
  require is_cut_out(cut, outline.sections, outline.folds.folded)
  claim if Outline.new(cut) returns by_hand {
    outline.layout(offset, viewport) == by_hand.layout(offset, viewport)
  }
}

// The step never changes what's pinned at an offset.
pub proof fn layouts_ignore_the_step(outline: Outline, offset: Int, viewport: Viewport) {
  claim outline.layout(offset, viewport) == outline.layout(offset, Viewport { ..viewport, step: 1 })
}

// So the offset that a jump goes back from is the one that it gives with a step of 1.
pub proof fn exact_jumps_ignore_the_step(
  outline: Outline,
  row: Row,
  viewport: Viewport,
  max_offset: Int?,
) {
  spec position = outline.position_of(max(row, 0))
  claim outline.exact_offset_for(position, viewport, max_offset)
    == outline.offset_for(row, Viewport { ..viewport, step: 1 }, max_offset)
}
