// A folded section keeps its header and footer, and its body takes no room.

import sticky { Layout, Outline, Section, UnknownSection, Viewport }
import ./cutting { cut_by_hand, hiders, positions_of_rows, rows_that_show }
import ./documents { Piece, Room, document, height_of }
import ./examples { chapter, two_parts }
import ./helpers { folded_outline, numbers_of, renumbered, some_folded, tops }

const viewport = Viewport { height: 400, cap: 100 }

test "rows after a fold move up, and hidden ones go to the start of their section" {
  outline = folded_outline(chapter(), [1])
  expect [119, 600, 2000, 120, 300].map(row => outline.position_of(row))
    == [119, 120, 1520, 100, 100]
  expect outline.row_at(120) == 600
  expect outline.position_of(5000) == 4520 and outline.row_at(4520) == 5000
  expect outline.sections == chapter()
}

test "a layout keeps the sections' numbers, and a jump still takes a row" {
  outline = folded_outline(chapter(), [1])
  layout = outline.layout(200, viewport)
  expect tops(layout.headers) == [(0, 0), (3, 30)] and tops(layout.footers) == [(0, 375)]
  expect layout.headers.yielded == [] and layout.footers.yielded == []
  expect outline.offset_for(900, viewport) == 370 and outline.offset_for(300, viewport) == 70
}

test "folding the outermost section leaves just its header and footer, and pins neither" {
  outline = folded_outline(two_parts(), [0])
  expect outline.position_of(2000) == 55 and outline.row_at(30) == 1975
  expect outline.layout(10, viewport) == Layout {}
  expect outline.offset_for(1990, viewport) == 45 and outline.offset_for(900, viewport) == 0
}

test "a row is hidden by each folded section that has it in its body, outermost first" {
  var outline = folded_outline(chapter(), [1])
  outline.change(fold: [2])
  expect outline.hiding(300) == [1, 2] and outline.hiding(205) == [1]
  expect outline.hiding(each(Int.min_value(), 110, 600, Int.max_value())) == []
}

test "a search unfolds just the sections that hide its match" {
  var outline = folded_outline(chapter(), [0, 1, 2, 3])
  outline.change(unfold: outline.hiding(205))
  expect outline.row_at(outline.position_of(205)) == 205
  expect outline.is_folded(2) and outline.is_folded(3)
}

test "folded sections that hide each other's rows are listed in order of number" {
  twin = Section { start: 10, end: 11, header: 0 }
  outline = folded_outline([twin, twin, Section { start: 0, end: 11, header: 10 }], [1, 2, 0])
  expect outline.hiding(10) == [2, 0, 1] and outline.hiding(9) == [] and outline.hiding(11) == []
}

test "a hidden section is in the state that it was left in when it shows again" {
  var outline = folded_outline(chapter(), [1])
  outline.change(fold: [2])
  expect outline.position_of(600) == 120

  outline.change(unfold: [1])
  expect outline.is_folded(2) and not outline.is_folded(1) and outline.position_of(500) == 210

  outline.change(unfold: [2])
  first = Outline.new(chapter())
  for row in 0..=2001 {
    expect outline.position_of(row) == row and outline.row_at(row) == row
    expect outline.layout(row, viewport) == first.layout(row, viewport)
    expect outline.offset_for(row, viewport) == first.offset_for(row, viewport)
  }
}

test "a change with an unknown number is refused whole" {
  var outline = folded_outline(chapter(), [3])
  expect outline.change(fold: [1, 4]) fails UnknownSection { section: 4 }
  expect outline.change(fold: [1], unfold: [3, 9]) fails UnknownSection { section: 9 }
  expect not outline.is_folded(1) and outline.is_folded(3) and outline.position_of(600) == 600
  expect outline.is_folded(4) fails UnknownSection { section: 4 }
}

expect "{UnknownSection { section: 4 }}" == "there's no section 4"

test "folding what's folded, or unfolding what isn't, does nothing" {
  var outline = folded_outline(chapter(), [1, 1])
  outline.change(fold: [1], unfold: [3])
  expect outline.is_folded(1) and not outline.is_folded(3) and outline.position_of(2000) == 1520
}

test "a section that one change both unfolds and folds ends up folded" {
  var outline = folded_outline(chapter(), [1])
  outline.change(fold: [2], unfold: [0, 1, 2, 3])
  expect outline.is_folded(2) and not outline.is_folded(1)
}

test "a section whose whole body is hidden by a fold inside it pins nothing" {
  var outline = Outline.new([
    Section { start: 0, end: 200, header: 30 },
    Section { start: 30, end: 200, header: 0 },
    Section { start: 200, end: 900, header: 20 },
  ])

  expect tops(outline.layout(10, viewport).headers) == [(0, 0)]
  outline.change(fold: [1])
  expect outline.position_of(200) == 30 and outline.layout(10, viewport) == Layout {}
}

test "a section that covers nothing can be folded, wherever it is" {
  start: Size = each(10, 100, 110, 300, 3000)
  outline = folded_outline(chapter() + [Section { start, end: start, header: 0 }], [1, 4])
  expect outline.is_folded(4) and outline.position_of(3000) == 2520
  expect outline.layout(200, viewport) == folded_outline(chapter(), [1]).layout(200, viewport)
}

fn expect_as_if_cut(outline: Outline, folded: [Bool], view: Viewport, max_offset: Int) {
  for id, is_folded in folded { expect outline.is_folded(id) == is_folded }
  for position, row in rows_that_show(outline.sections, folded) {
    expect outline.row_at(position) == row
  }

  (left, numbers) = cut_by_hand(outline.sections, folded)
  by_hand = Outline.new(left)
  for offset in -view.height..=height_of(left) + 1 {
    Layout { headers, footers } = by_hand.layout(offset, view)
    expect outline.layout(offset, view)
      == Layout { headers: renumbered(headers, numbers), footers: renumbered(footers, numbers) }
  }

  for row, position in positions_of_rows(outline.sections, folded) {
    expect outline.position_of(row) == position
    expect outline.hiding(row) == hiders(outline.sections, folded, row)
    expect outline.offset_for(row, view) == by_hand.offset_for(position, view)
    expect outline.offset_for(row, view, max_offset)
      == by_hand.offset_for(position, view, max_offset)
  }
}

test "after any changes, I see what I would if the folded bodies were cut out" (
  pieces: List<Piece>,
  choices: [(u64, u64); 3],
  cap: Room,
  spare: Room,
  max_offset: i8,
) {
  sections = document(pieces)
  var outline = Outline.new(sections), folded = List.filled(sections.size, false)
  for (one, other) in choices {
    (fold, unfold) = (some_folded(sections, one), some_folded(sections, other))
    outline.change(numbers_of(fold), numbers_of(unfold))
    for id, edit state in folded { state = fold[id] or (state and not unfold[id]) }
    expect_as_if_cut(outline, folded, Viewport { height: cap + spare, cap }, max_offset)
  }
}

test "very many folds don't slow each call down" {
  count = 100_000
  parts = List<Section>.filled_by(count, id => {
    Section { start: 30 + 50 * id, end: 80 + 50 * id, header: 10 }
  })

  whole = Section { start: 0, end: 100 + 50 * count, header: 30 }
  var outline = folded_outline(parts + [whole], List<Size>.filled_by(count, id => id))
  for id, part in parts {
    expect outline.position_of(part.end - 1) == 30 + 10 * id
    expect outline.row_at(30 + 10 * id) == part.start
    expect outline.offset_for(part.start, viewport) == 10 * id
  }

  outline.change(fold: [count])
  for id, part in parts { expect outline.hiding(part.end - 1) == [count, id] }
}
