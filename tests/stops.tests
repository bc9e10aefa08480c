// A view that scrolls in steps is only ever sent to an offset that it can stop at.

import sim
import sticky { Outline, Section, Step, Viewport }
import tasks
import ./documents { Piece, Room, document, height_of }
import ./examples { chapter }
import ./helpers { after_folding, folded_outline, is_behind, numbers_of, some_folded, tops }

type Notch = Int where 1 <= it <= 15

fn stepping(step: Step) -> Viewport { Viewport { height: 400, cap: 100, step } }

fn is_refused(make: fn() -> Viewport) -> Bool {
  sim.allow_panics(1)
  _ = tasks.isolated(() => make()) catch _ { return true }
  false
}

test "the step is 1 unless I give it" {
  expect Viewport { height: 400, cap: 100 } == stepping(1) and Viewport(400, 25) == stepping(1)
  expect Viewport(400, 25, step: 40) == stepping(40)
}

test "a step of less than 1 is refused" {
  step = each(0, -40)
  expect Step.of(step) is none
  expect is_refused(() => Viewport(400, 25, step))
  expect is_refused(() => Viewport { height: 400, cap: 100, step })
}

test "a layout can be asked for between stops" {
  layout = Outline.new(chapter()).layout(555, stepping(40))
  expect tops(layout.headers) == [(0, 0), (1, 25)]
  expect tops(layout.footers) == [(0, 375)]
  expect layout == Outline.new(chapter()).layout(555, Viewport { height: 400, cap: 100 })
}

test "a jump that's at a stop stands, and any other goes back to one" {
  outline = Outline.new(chapter())
  expect outline.offset_for(900, Viewport { height: 400, cap: 100 }) == 850
  expect outline.offset_for(900, stepping(each(1, 25))) == 850
  expect outline.offset_for(900, stepping(40)) == 840
  expect outline.offset_for(900, stepping(each(1000, Int.max_value()))) == 0
  expect outline.offset_for(each(300, 310), stepping(40)) == 240
  expect outline.offset_for(60, stepping(40)) == 0
}

test "the greatest offset is a stop" {
  outline = Outline.new(chapter())
  expect outline.offset_for(each(1900, 1660), stepping(40), max_offset: 1610) == 1610
  expect outline.offset_for(1655, stepping(40), max_offset: 1610) == 1600
  expect outline.offset_for(900, stepping(40), max_offset: -5) == 0
}

test "with no greatest offset, a jump to the last row there can be is at a multiple" {
  outline = Outline.new(chapter())
  expect outline.offset_for(1 << 56, stepping(40)) == (1 << 56) - 16
  expect outline.offset_for(1 << 56, stepping(40), max_offset: 1 << 56) == 1 << 56
}

test "stops are positions" {
  outline = folded_outline(chapter(), [1])
  expect outline.offset_for(900, stepping(40)) == 360
  expect outline.offset_for(900, stepping(50)) == 350
  expect outline.offset_for(300, stepping(40)) == 40
}

test "my place is kept at a stop" {
  expect after_folding(chapter(), [1], 1000, stepping(50)) == 500
  expect after_folding(chapter(), [1], 1000, stepping(40)) == 520
  expect after_folding(chapter(), [1], 320, stepping(40)) == 40
  expect after_folding(chapter(), [3], 1000, stepping(40)) == 560
  expect after_folding(chapter(), [3], 1000, stepping(40), max_offset: 245) == 245
  expect after_folding(chapter(), [3], 1000, stepping(40), max_offset: -5) == 0

  place = folded_outline(chapter(), [1]).place_at(520, stepping(40))
  expect Outline.new(chapter()).offset_keeping(place) == 1000
}

test "the offset before a change needn't be a stop" {
  expect after_folding(chapter(), [3], 310, stepping(40)) == 280
}

test "with no greatest offset, a place at the last offset there can be is kept at a multiple" {
  outline = Outline.new(chapter())
  place = outline.place_at(Int.max_value(), stepping(40))
  expect outline.offset_keeping(place) == Int.max_value() - 7
  expect outline.offset_keeping(place, max_offset: Int.max_value()) == Int.max_value()
}

// The header has room only between the two footers, so it's pinned from offset 201 to 225.
fn flashing() -> Outline {
  Outline.new([
    Section { start: 0, end: 2000, header: 60 },
    Section { start: 300, end: 600, header: 0, footer: 60, priority: 1 },
    Section { start: 625, end: 900, header: 0, footer: 60, priority: 1 },
  ])
}

test "a jump goes back past each stop at which a header would cover the row" {
  heights = [200, 201, 225, 226].map(it => flashing().layout(it, stepping(10)).headers.height)
  expect heights == [0, 60, 60, 0]
  expect flashing().offset_for(226, stepping(1)) == 226
  expect flashing().offset_for(226, stepping(10)) == 200
}

test "a kept place goes back past each stop at which a header would cover the anchor" {
  expect flashing().offset_keeping(flashing().place_at(226, stepping(1))) == 226
  expect flashing().offset_keeping(flashing().place_at(226, stepping(10))) == 200
}

test "a step of more than the height less twice the cap can leave the row behind a footer" {
  outline = Outline.new([Section { start: 150, end: 2000, header: 100, footer: 100 }])
  expect outline.offset_for(300, stepping(200)) == 200
  expect outline.offset_for(300, stepping(201)) == 0
  expect outline.layout(0, stepping(201)).footers.pins.map(pin => pin.top) == [300]
}

// Tries every offset up to the exact one, and returns the last stop that shows the position.
fn plain_stop(outline: Outline, position: Int, exact: Int, view: Viewport, limit: Int?) -> Int? {
  List<Int>.filled_by(exact + 1, offset => offset).last_where(offset => {
    (offset % view.step == 0 or offset == limit)
      and not is_behind(outline, position, outline.layout(offset, view).headers, offset)
  })
}

test "a jump is at the last stop that shows the row, up to the exact offset" (
  pieces: List<Piece>,
  choice: u64,
  cap: Room,
  spare: Room,
  step: Notch,
  limit: i8?,
) {
  sections = document(pieces)
  outline = folded_outline(sections, numbers_of(some_folded(sections, choice)))
  smooth = Viewport { height: cap + spare, cap }
  view = Viewport { ..smooth, step }
  max_offset = limit.map(it => Int(it) / 4)
  for row in 0..=height_of(sections) {
    exact = outline.offset_for(row, smooth, max_offset)
    expect outline.offset_for(row, view, max_offset)
      == plain_stop(outline, outline.position_of(row), exact, view, max_offset)
  }
}

test "a place is kept at the last stop that shows my anchor, up to the exact offset" (
  pieces: List<Piece>,
  choices: (u64, u64),
  cap: Room,
  spare: Room,
  step: Notch,
  limit: i8?,
) {
  sections = document(pieces)
  (was, now) = (some_folded(sections, choices.0), some_folded(sections, choices.1))
  before = folded_outline(sections, numbers_of(was))
  after = folded_outline(sections, numbers_of(now))
  smooth = Viewport { height: cap + spare, cap }
  view = Viewport { ..smooth, step }
  max_offset = limit.map(it => Int(it) / 4)
  for offset in 0..=height_of(sections) {
    stack = before.layout(offset, smooth).headers
    expect before.layout(offset, view) == before.layout(offset, smooth)

    starts = stack.pins.filter(pin => now[pin.section]).map(pin => sections[pin.section].start)
    anchor = starts.first_where(row => after.hiding(row).is_empty())
      else before.row_at(offset + stack.height)

    exact = after.offset_keeping(before.place_at(offset, smooth), max_offset)
    expect after.offset_keeping(before.place_at(offset, view), max_offset)
      == plain_stop(after, after.position_of(anchor), exact, view, max_offset)
  }
}
