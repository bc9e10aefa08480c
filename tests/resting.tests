// A jump ends at the least offset that's at rest for its row, if there is one.

import sticky { Outline, Section, Viewport }
import ./helpers { folded_outline, pinned, tops }

test "a jump passes over a header that hangs half slid away above the row" {
  outline = Outline.new([
    Section { start: 0, end: 2000, header: 20, priority: 2 },
    Section { start: 100, end: 1900, header: 10 },
    Section { start: 200, end: 600, header: 30, priority: 1 },
    Section { start: 600, end: 1000, header: 35, priority: 1 },
  ])

  viewport = Viewport { height: 200, cap: 50 }
  expect outline.offset_for(600, Viewport { ..viewport, step: each(1, 20) }) == 580
  expect outline.offset_for(599, viewport) == 549
  expect outline.offset_for(600, viewport, max_offset: 575) == 570  // Nothing is at rest up to 575.
}

test "a stack is at rest with the row's own header in it" {
  outline = Outline.new([
    Section { start: 0, end: 2000, header: 20 },
    Section { start: 100, end: 600, header: 30, priority: 1 },
    Section { start: 600, end: 1000, header: 30, priority: 1 },
  ])

  viewport = Viewport { height: 400, cap: 40 }
  expect outline.offset_for(600, Viewport { ..viewport, step: each(1, 50) }) == 600
  expect tops(outline.layout(600, viewport).headers) == [(2, 0)]
  expect outline.offset_for(600, viewport, max_offset: 590) == 580  // Nothing is at rest up to 590.
}

const two_headers = Viewport { height: 400, cap: 40 }

// Two methods of a class in a module, with the inner sections first.
fn methods() -> List<Section> {
  [
    Section { start: 0, end: 2000, header: 20 },
    Section { start: 100, end: 1500, header: 20, priority: 1 },
    Section { start: 200, end: 600, header: 20, priority: 2 },
    Section { start: 600, end: 1000, header: 20, priority: 2 },
  ]
}

test "a jump passes over a stack that names a section that's over, even in full" {
  outline = Outline.new(methods())
  expect outline.offset_for(600, two_headers) == 580
  expect pinned(outline.layout(580, two_headers).headers) == [1, 3]
  expect outline.offset_for(700, two_headers) == 660
}

test "if nothing is at rest, a jump may end under a section that's over" {
  expect folded_outline(methods(), [3]).offset_for(700, two_headers) == 560
}

test "where a body ends is a position, when something above it is folded" {
  outline = folded_outline(methods() + [Section { start: 30, end: 90, header: 10 }], [4])
  expect outline.offset_for(600, two_headers) == 530
}

test "a kept place that jumps ends at rest" {
  // The anchor is hidden, and the section that stands for it starts where the first method ends.
  var sections = methods() + [Section { start: 600, end: 700, header: 0 }]
  sections[3].start = 700
  var outline = Outline.new(sections)
  place = outline.place_at(610, two_headers)
  outline.change(fold: [4])
  expect outline.offset_keeping(place) == 580
}
