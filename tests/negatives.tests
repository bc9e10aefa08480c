// A negative row or section number gets an answer, and doesn't stop the program.

import sticky { Outline, UnknownSection, Viewport }
import ./cutting { chapter }

const viewport = Viewport { height: 400, cap: 100 }

test "a jump to a row below 0 goes to the top" {
  outline = Outline.new(chapter())
  position = each(-5, Int.min_value())
  expect outline.row_at(position) == position and outline.position_of(position) == position
  expect outline.offset_for(outline.row_at(position), viewport) == 0
}

test "asking about a negative section is refused, and names it" {
  section = each(-1, Int.min_value())
  expect Outline.new(chapter()).is_folded(section) fails UnknownSection { section }
}

test "a change with a negative number is refused whole" {
  var outline = Outline.new(chapter())
  section = each(-1, Int.min_value())
  expect outline.change(fold: [1, section]) fails UnknownSection { section }
  expect outline.change(unfold: [section]) fails UnknownSection { section }
  expect not outline.is_folded(1)
}
