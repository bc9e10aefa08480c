// A negative row or section number gets an answer, and doesn't stop the program.

import sticky { Outline, Step, UnknownSection, Viewport }
import ./documents { Piece, Room, document }
import ./examples { chapter }
import ./helpers { folded_outline, numbers_of, some_folded }

const viewport = Viewport { height: 400, cap: 100 }

test "a jump to a row below 0 goes to the top" {
  outline = Outline.new(chapter())
  position = each(-5, Int.min_value())
  expect outline.row_at(position) == position and outline.position_of(position) == position
  expect outline.offset_for(outline.row_at(position), viewport) == 0
}

test "asking about a negative section is refused, and names it" {
  section = each(-1, Int.min_value())
  expect Outline.new(chapter()).is_folded(section) fails UnknownSection { section }
}

test "a change with a negative number is refused whole" {
  var outline = Outline.new(chapter())
  section = each(-1, Int.min_value())
  expect outline.change(fold: [1, section]) fails UnknownSection { section }
  expect outline.change(unfold: [section]) fails UnknownSection { section }
  expect not outline.is_folded(1)
}

type Negative = Int where it < 0

test "every call that takes a row, a position or a section has an answer for any negative one" (
  pieces: List<Piece>,
  choice: u64,
  cap: Room,
  step: Step,
  max_offset: Int?,
  number: Negative,
) {
  sections = document(pieces)
  folded = some_folded(sections, choice)
  var outline = folded_outline(sections, numbers_of(folded))
  view = Viewport { height: 12, cap, step }
  expect outline.row_at(number) == number and outline.position_of(number) == number
  expect outline.hiding(number) == [] and outline.layout(number, view).headers.pins == []
  expect outline.place_at(number, view) == outline.place_at(0, view)
  expect outline.offset_for(number, view, max_offset) == outline.offset_for(0, view, max_offset)

  all = List<Size>.filled_by(sections.size, id => id)
  expect outline.is_folded(number) fails UnknownSection { section: number }
  expect outline.change(fold: [number], unfold: all) fails UnknownSection { section: number }
  expect outline.change(fold: all, unfold: [number]) fails UnknownSection { section: number }
  for id, is_folded in folded { expect outline.is_folded(id) == is_folded }
}

test "a row or a section's number can't be more than 2^56" {
  most = 1 << 56
  expect sticky.Row.of(most) == most and sticky.Row.of(most + 1) is none
  expect sticky.SectionNumber.of(most) == most and sticky.SectionNumber.of(most + 1) is none
  expect folded_outline(chapter(), [most]) fails UnknownSection { section: most }
}
