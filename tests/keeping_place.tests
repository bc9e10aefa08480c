// After a change, the reader's anchor stays where it was in the viewport, or else is jumped to.

import sticky { Outline, Section, Viewport }
import ./cutting { Plain }
import ./documents { Piece, Room, document, height_of }
import ./examples { chapter, two_parts }
import ./helpers { after_folding, folded_outline, numbers_of, pinned, some_folded, tops }

const viewport = Viewport { height: 400, cap: 100 }
const short = Viewport { height: 400, cap: 40 }

fn after_unfolding(sections: [Section], ids: [Size], offset: Int) -> Int {
  var outline = folded_outline(sections, ids)
  place = outline.place_at(offset, viewport)
  outline.change(unfold: ids)
  outline.offset_keeping(place)
}

test "a place has the pinned headers, their sections, and the row below them" {
  sections = two_parts()
  place = Outline.new(sections).place_at(555, viewport)
  expect place.row == 600 and place.headers.height == 45 and place.section_count == 3
  expect pinned(place.headers) == [0, 1] and place.pinned == [sections[0], sections[1]]
}

test "a place among folds has a row and the extents that I gave, and not positions" {
  sections = two_parts()
  place = folded_outline(sections, [1]).place_at(200, viewport)
  expect place.row == 730 and place.headers.height == 50
  expect place.pinned == [sections[0], sections[2]]
}

test "a pinned header that I fold stays where it was drawn" {
  expect tops(Outline.new(chapter()).layout(300, viewport).headers) == [(0, 0), (1, 30), (2, 50)]
  expect after_folding(chapter(), [1], 300, viewport) == 70
  expect after_folding(chapter(), [2], 300, viewport) == 150
  expect after_folding(chapter(), [3], 300, viewport) == 300
  expect after_folding(chapter(), [0, 1, 2, 3], 300, viewport) == 0
  expect after_unfolding(chapter(), [1], 70) == 70
}

test "a change above me leaves me at the same row" {
  expect after_folding(chapter(), [1], 1000, viewport) == 520
  expect after_unfolding(chapter(), [1], 520) == 1000
}

test "a kept place goes no further than the shorter document can scroll" {
  var outline = Outline.new(chapter())
  place = outline.place_at(1000, viewport)
  outline.change(fold: [3])
  expect outline.offset_keeping(place) == 570
  expect outline.position_of(2000) == 645
  expect outline.offset_keeping(place, max_offset: 245) == 245
  expect outline.offset_keeping(place, max_offset: -100) == 0
}

test "if my anchor is hidden, I jump to the section that stands for it" {
  expect tops(Outline.new(chapter()).layout(300, short).headers) == [(0, 0)]
  expect after_folding(chapter(), [2], 300, short) == 170
}

test "a folded header stays where it was, though one around it had yielded" {
  sections = chapter(priorities: [0, 1, 2, 1])
  expect tops(Outline.new(sections).layout(300, short).headers) == [(1, 0), (2, 20)]
  expect after_folding(sections, [2], 300, short) == 180
}

test "if a returning header would cover the one that I folded, I jump to it" {
  expect after_folding(chapter(priorities: [0, 1, 2, 1]), [1], 300, short) == 70
}

test "a pinned header that the change hides isn't the anchor" {
  // The chapter has yielded, so the anchor is row 330. Folding the chapter hides that too.
  expect after_folding(chapter(priorities: [0, 1, 2, 1]), [0, 1], 300, short) == 0
}

test "a header that was sliding off the top comes back into sight when I fold it" {
  sections = [Section { start: 100, end: 600, header: 20 }]
  expect tops(Outline.new(sections).layout(590, viewport).headers) == [(0, -10)]
  expect after_folding(sections, [0], 590, viewport) == 100
}

test "unfolding a section with no header, just below the stack, scrolls past its body" {
  sections = [
    Section { start: 0, end: 900, header: 30 },
    Section { start: 200, end: 500, header: 0 },
  ]

  expect after_unfolding(sections, [1], 170) == 470
  expect Outline.new(sections).offset_for(200, viewport) == 170
}

test "a place's negative offset counts as 0" {
  // At 0 the first header is pinned. Below it is row 30, or row 90 if the second section is folded.
  sections = [Section { start: 0, end: 900, header: 30 }, Section { start: 30, end: 90, header: 0 }]
  offset = each(Int.min_value(), -50, 0)
  expect after_folding(sections, [each(0, 1)], offset, viewport) == 0
  expect after_unfolding(sections, [1], offset) == 60
}

test "a place may be far beyond the document" {
  offset = each(5000, 1 << 56, 1 << 62, Int.max_value())
  expect after_folding(chapter(), [1], offset, viewport) == offset - 480
  expect after_unfolding(chapter(), [1], offset - 480) == offset
  expect after_unfolding(chapter(), [1], Int.max_value()) == Int.max_value()
}

test "a change that does nothing leaves me where I am" (
  pieces: List<Piece>,
  choice: u64,
  cap: Room,
) {
  sections = document(pieces)
  outline = folded_outline(sections, numbers_of(some_folded(sections, choice)))
  for offset in 0..=height_of(sections) {
    expect outline.offset_keeping(outline.place_at(offset, Viewport { height: 12, cap })) == offset
  }
}

fn shape_of(section: Section) -> [Size; 4] {
  [section.start, section.end, section.header, section.footer]
}

// Notes the place at each offset of the first outline, and keeps it in the second.
fn expect_three_rules(first: Outline, second: Outline, view: Viewport, limit: i8?) {
  max_offset = if limit is some(it) { Int(it) / 4 } else { Int.max_value() }
  (before, after) = (Plain(first), Plain(second))
  for offset in -1..before.rows.size {
    stack = before.outline.layout(max(offset, 0), view).headers
    var row = before.rows[max(offset, 0) + stack.height], top: Int = stack.height
    for pin in stack.pins {
      id = before.numbers[pin.section]
      if after.numbers.has(id)
          and second.is_folded(id)
          and shape_of(second.sections[id]) == shape_of(first.sections[id]) {
        row = first.sections[id].start
        top = pin.top
      }
    }

    position = after.position_of(row)
    steady = max(min(position - top, max_offset), 0)
    found = second.offset_keeping(first.place_at(offset, view), max_offset)
    expect 0 <= found <= max(max_offset, 0) and after.is_in_sight(position, found, view)
    if not after.is_hidden(row) and after.is_in_sight(position, steady, view) {
      expect found == steady
    } else {
      expect found == after.outline.offset_for(position, view, max_offset)
    }
  }
}

test "a kept place follows the three rules, and never loses my anchor" (
  pieces: List<Piece>,
  choices: (u64, u64),
  cap: Room,
  spare: Room,
  limit: i8?,
) {
  sections = document(pieces)
  (was, now) = (some_folded(sections, choices.0), some_folded(sections, choices.1))
  first = folded_outline(sections, numbers_of(was))
  var second = copy first
  second.change(fold: numbers_of(now), unfold: numbers_of(was))
  expect_three_rules(first, second, Viewport { height: cap + spare, cap }, limit)
}

// The two documents begin alike, so some of their sections are the same and others only nearly.
test "a place that's kept in a rebuilt outline follows the three rules" (
  pieces: List<Piece>,
  endings: (List<Piece>, List<Piece>),
  choices: (u64, u64),
  cap: Room,
  spare: Room,
  limit: i8?,
) {
  (sections, rebuilt) = (document(pieces + endings.0), document(pieces + endings.1))
  first = folded_outline(sections, numbers_of(some_folded(sections, choices.0)))
  second = folded_outline(rebuilt, numbers_of(some_folded(rebuilt, choices.1)))
  expect_three_rules(first, second, Viewport { height: cap + spare, cap }, limit)
}
