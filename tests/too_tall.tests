// A header or footer that's taller than the whole cap is never pinned, and costs no other its pin.

import sticky { Outline, Pin, Section, Stack, Viewport }
import ./documents { Piece, Room, Side, document, height_of, stack_at }
import ./helpers { tops }

const viewport = Viewport { height: 400, cap: 100 }

// A function with a long signature, and a block inside it.
fn function() -> Outline {
  Outline.new([
    Section { start: 0, end: 2000, header: 101 },
    Section { start: 200, end: 1500, header: 20 },
  ])
}

test "a header inside one that's too tall is pinned, slides and is jumped to" {
  expect function().layout(500, viewport).headers == Stack {
    pins: [Pin { section: 1, top: 0, visible: 20, is_stuck: true }],
    height: 20,
    yielded: [0],
  }

  expect function().layout(1490, viewport).headers.pins
    == [Pin { section: 1, top: -10, visible: 10, is_stuck: true }]
  expect function().offset_for(520, viewport) == 500
}

test "a header that's exactly as tall as the cap isn't too tall" {
  outline = function()
  exact = outline.layout(500, Viewport { height: 400, cap: 101 }).headers
  expect tops(exact) == [(0, 0)] and exact.yielded == [1]

  roomy = outline.layout(500, Viewport { height: 400, cap: 121 }).headers
  expect tops(roomy) == [(0, 0), (1, 101)] and roomy.yielded == []
}

test "a footer that's too tall keeps out no header" {
  outline = Outline.new([
    Section { start: 0, end: 2000, header: 30, footer: 101 },
    Section { start: 100, end: 1500, header: 20 },
  ])

  layout = outline.layout(500, viewport)
  expect tops(layout.headers) == [(0, 0), (1, 30)] and layout.headers.yielded == []
  expect layout.footers == Stack { yielded: [0] }

  // Its own header still stops above it.
  expect tops(outline.layout(1880, viewport).headers) == [(0, -11)]
}

test "a footer is pinned though its own header is too tall, and still stops below it" {
  outline = Outline.new([Section { start: 0, end: 2000, header: 101, footer: 25 }])
  layout = outline.layout(500, viewport)
  expect layout.headers == Stack { yielded: [0] } and tops(layout.footers) == [(0, 375)]
  expect outline.layout(-290, viewport).footers.pins
    == [Pin { section: 0, top: 391, visible: 9, is_stuck: true }]
}

test "a header that's too tall pushes nothing out as it arrives" {
  outline = Outline.new([
    Section { start: 0, end: 2000, header: 30 },
    Section { start: 500, end: 1500, header: 101, priority: 1 },
  ])

  for offset in 0..=1970 {
    expect outline.layout(offset, viewport).headers.pins
      == [Pin { section: 0, top: 0, visible: 30, is_stuck: offset > 0 }]
  }

  expect outline.layout(600, viewport).headers.yielded == [1]
  expect outline.offset_for(700, viewport) == 670
}

test "the headers on either side of one that's too tall close up" {
  outline = Outline.new([
    Section { start: 0, end: 2000, header: 30 },
    Section { start: 100, end: 1900, header: 101, priority: 1 },
    Section { start: 300, end: 1000, header: 60, priority: 2 },
  ])

  stack = outline.layout(500, viewport).headers
  expect tops(stack) == [(0, 0), (2, 30)] and stack.height == 90 and stack.yielded == [1]
  expect outline.offset_for(590, viewport) == 500
}

test "a header that fits the cap only alone still keeps out what ranks below it" {
  outline = Outline.new([
    Section { start: 0, end: 2000, header: 30 },
    Section { start: 100, end: 1900, header: 80 },
    Section { start: 300, end: 1000, header: 10 },
  ])

  stack = outline.layout(500, viewport).headers
  expect tops(stack) == [(0, 0)] and stack.yielded == [1, 2]
}

// Makes ordinary content of whatever is too tall. The section's body stays where it was.
fn trimmed(section: Section, cap: Size) -> Section {
  var rest = section
  if rest.header > cap {
    rest = Section { ..rest, start: rest.start + rest.header, header: 0 }
  }

  if rest.footer > cap {
    rest = Section { ..rest, end: rest.end - rest.footer, footer: 0 }
  }

  rest
}

test "layouts and jumps go on as if what's too tall had never asked for a place" (
  pieces: List<Piece>,
  cap: Room,
  spare: Room,
) {
  sections = document(pieces, tallest: cap + 1)
  outline = Outline.new(sections)
  without = Outline.new(sections.map(section => trimmed(section, cap)))
  view = Viewport { height: cap + spare, cap }
  for offset in -view.height..=height_of(sections) {
    var found = outline.layout(offset, view)
    found.headers.yielded.retain(id => sections[id].header <= cap)
    found.footers.yielded.retain(id => sections[id].footer <= cap)
    expect found == without.layout(offset, view)
  }

  for row in 0..=height_of(sections) {
    expect outline.offset_for(row, view) == without.offset_for(row, view)
  }
}

test "one that's too tall is listed in order, from touching the stack until its body is over" {
  sections = [
    Section { start: 0, end: 2000, header: 30 },
    Section { start: 100, end: 1900, header: 80 },
    Section { start: 300, end: 1000, header: 101, priority: 1 },
    Section { start: 500, end: 900, header: 10 },
  ]

  (offset, yielded): (Int, List<Size>) =
    each((269, [1]), (270, [1, 2]), (600, [1, 2, 3]), (969, [1, 2]), (970, [1]))

  expect stack_at(sections, each(Side.all), offset, viewport).yielded == yielded
}

test "as a header slides away, a too tall one that ends with it is listed, and the next isn't yet" {
  sections = [
    Section { start: 0, end: 500, header: 101 },
    Section { start: 200, end: 500, header: 20 },
    Section { start: 500, end: 900, header: 101 },
  ]

  offset = each(479..=500)
  expect stack_at(sections, each(Side.all), offset, viewport).yielded
    == [if offset < 500 { 0 } else { 2 }]
}

test "very many headers that are too tall don't take their square" {
  depth = 100_000
  tall = List<Section>.filled_by(depth, id => {
    Section { start: 101 * id, end: 101 * (2 * depth - id) + 500, header: 101, footer: 101 }
  })

  end = 101 * depth + 500
  outline = Outline.new(tall + [Section { start: 101 * depth, end, header: 20, priority: -1 }])
  stack = outline.layout(end - 100, viewport).headers
  expect tops(stack) == [(depth, 0)] and stack.yielded == List<Size>.filled_by(depth, id => id)
  expect outline.offset_for(end - 1, viewport) == end - 21
}
