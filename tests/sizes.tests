// An outline or a viewport may be empty, and sizes may be in any unit.

import sticky { Layout, Outline, Section, Stack, UnknownSection, Viewport }
import ./examples { two_parts }
import ./helpers { tops }

test "in a viewport with no height, everything yields, and a jump goes to the row itself" {
  outline = Outline.new(two_parts())
  viewport = Viewport { height: 0, cap: 0 }
  expect outline.layout(300, viewport)
    == Layout { headers: Stack { yielded: [0, 1] }, footers: Stack { yielded: [0] } }
  expect outline.offset_for(900, viewport) == 900
}

test "an outline with no sections pins nothing, and knows no section's number" {
  outline = Outline.new([])
  viewport = Viewport { height: 400, cap: 100 }
  expect outline.layout(300, viewport) == Layout {}
  expect outline.offset_for(900, viewport) == 900
  expect outline.is_folded(0) fails UnknownSection { section: 0 }
}

test "in 64ths of a pixel, a layout and a jump are 64 times as large" {
  outline = Outline.new(two_parts().map(it => {
    Section {
      start: 64 * it.start,
      end: 64 * it.end,
      header: 64 * it.header,
      footer: 64 * it.footer,
    }
  }))

  viewport = Viewport { height: 64 * 400, cap: 64 * 100, step: 64 }
  layout = outline.layout(35_520, viewport)
  expect tops(layout.headers) == [(0, 0), (1, 1600)] and layout.headers.pins[1].visible == 960
  expect tops(layout.footers) == [(0, 24_000)]
  expect outline.offset_for(57_600, Viewport { ..viewport, step: each(1, 64) }) == 54_400
}
