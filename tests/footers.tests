import sticky { Layout, Outline, Pin, Section, Stack, Viewport }
import ./documents { Piece, document, height_of }
import ./helpers { pinned }

// A statement with a grand total, which holds an account with a subtotal.
fn statement(account_priority: Int = 0) -> Outline {
  Outline.new([
    Section { start: 0, end: 2000, header: 30, footer: 25 },
    Section { start: 500, end: 1500, header: 20, footer: 15, priority: account_priority },
  ])
}

fn layout(outline: Outline, offset: Int, cap: Size) -> Layout {
  outline.layout(offset, Viewport { height: 200, cap })
}

test "footers stack up from the bottom" {
  expect layout(statement(), 800, cap: 200).footers == Stack {
    pins: [
      Pin { section: 0, top: 175, visible: 25, is_stuck: true },
      Pin { section: 1, top: 160, visible: 15, is_stuck: true },
    ],
    height: 40,
  }
}

test "a footer slides in below its own header" {
  expect layout(statement(), 345, cap: 200).footers.pins.size == 1
  expect layout(statement(), 350, cap: 200).footers.pins[1]
    == Pin { section: 1, top: 170, visible: 5, is_stuck: true }
}

test "a footer is let go at its own place" {
  expect not layout(statement(), 1800, cap: 200).footers.pins[0].is_stuck
  expect layout(statement(), 1801, cap: 200).footers == Stack {}
}

test "headers and footers share the cap, and a footer yields before a header of its level" {
  (cap, headers, footers): (Size, List<Size>, List<Size>) = each(
    (90, [], []),
    (89, [], [1]),
    (74, [1], [1]),
    (54, [1], [0, 1]),
    (29, [0, 1], [1]),  // The outer header is too tall, so its footer has the room.
    (14, [0, 1], [0, 1]),
  )

  found = layout(statement(), 800, cap)
  expect found.headers.yielded == headers and found.footers.yielded == footers
}

test "a header yields to a footer of a higher priority" {
  found = layout(statement(account_priority: 1), 400, cap: 40)
  expect pinned(found.footers) == [1]
  expect found.headers == Stack { yielded: [0] }
}

// Whether the footers are drawn over a row of the statement once it has been jumped to.
fn covers_jump(row: Size, viewport: Viewport, max_offset: Size) -> Bool {
  offset = statement().offset_for(row, viewport, max_offset)
  row >= offset + viewport.height - statement().layout(offset, viewport).footers.height
}

test "a footer can cover a row that's jumped to, if the viewport is small or can't scroll to it" {
  expect covers_jump(1000, Viewport(90, 100), max_offset: 2000)
  expect not covers_jump(1000, Viewport(91, 100), max_offset: 2000)
  expect covers_jump(1000, Viewport(200, 45), max_offset: 840)
  expect not covers_jump(1000, Viewport(200, 45), max_offset: 841)
}

test "the largest document and viewport don't overflow" {
  size = 1 << 56
  outline = Outline.new([Section { start: 0, end: size, header: size / 4, footer: size / 4 }])
  viewport = Viewport(size, 100)
  expect outline.layout(each(-size - 1, -size, size, size + 1), viewport) == Layout {}
  expect outline.layout(0, viewport).footers.pins[0].top == size - size / 4
}

test "footers are the headers of a document that's upside down" (pieces: List<Piece>, cap: u8) {
  sections = document(pieces)
  total = height_of(sections)
  upright = Outline.new(sections.map(it => Section { ..it, footer: 0 }))
  flipped = Outline.new(sections.map(it => {
    Section { ..it, start: total - it.end, end: total - it.start, header: 0, footer: it.header }
  }))

  viewport = Viewport { height: 20, cap: cap % 21 }
  for offset in -1..=total {
    headers = upright.layout(offset, viewport).headers
    pins = headers.pins.map(pin => Pin { ..pin, top: 20 - pin.top - sections[pin.section].header })
    expect flipped.layout(total - offset - 20, viewport).footers == Stack { ..headers, pins }
  }
}
