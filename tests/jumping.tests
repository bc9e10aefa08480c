import sticky { Outline, Section, Stack, Viewport }
import ./documents { Room, Step, document, height_of }

const viewport = Viewport { height: 200, cap: 50 }

fn chapter(part_priority: Int = 0) -> Outline {
  Outline.new([
    Section { start: 100, end: 900, header: 30 },
    Section { start: 200, end: 500, header: 20, priority: part_priority },
  ])
}

test "a row lands just below the headers of its own sections" {
  expect chapter().offset_for(50, viewport) == 50
  expect chapter().offset_for(150, viewport) == 120
  expect chapter().offset_for(400, viewport) == 350
  expect chapter().offset_for(500, viewport) == 470
  expect chapter().offset_for(1 << 56, viewport) == 1 << 56
}

test "a row in a header lands with that header below its parent's" {
  expect chapter().offset_for(each(200..=220), viewport) == 170
}

test "a header that yields leaves no gap" {
  short = Viewport { height: 200, cap: 30 }
  expect chapter().offset_for(400, short) == 370
  expect chapter(part_priority: 1).offset_for(400, short) == 380
}

test "a row that a returning header would cover stops short of it" {
  expect chapter(part_priority: 1).offset_for(510, Viewport { height: 200, cap: 30 }) == 499
}

test "the offset stops where the view does" {
  expect chapter().offset_for(890, viewport, max_offset: 700) == 700
  expect chapter().offset_for(400, viewport, max_offset: 700) == 350
  expect chapter().offset_for(150, viewport, max_offset: 0) == 0
}

// Whether a header that has left its own place is drawn over a row, or anywhere below it.
fn hides(sections: [Section], stack: Stack, offset: Int, row: Int) -> Bool {
  stack.pins.any(pin => {
    section = sections[pin.section]
    offset + pin.top != section.start and row < offset + pin.top + section.header
  })
}

test "a row lands exactly if any offset lets it" (steps: List<Step>, cap: Room, rest: Room) {
  sections = document(steps)
  outline = Outline.new(sections)
  view = Viewport { height: cap + rest, cap }
  stacks = List<Stack>.filled_by(height_of(sections) + 2, at => outline.layout(at, view).headers)
  for row in 0..=height_of(sections) {
    found = outline.offset_for(row, view)
    expect 0 <= found <= row and not hides(sections, stacks[found], found, row)
    if row <= found + stacks[found].height { continue }

    // There's a gap, so one more step has to hide the row, and no stack at rest may end at it.
    expect found == row or hides(sections, stacks[found + 1], found + 1, row)
    for offset, stack in stacks {
      is_at_rest = stack.pins.all(pin => {
        section = sections[pin.section]
        pin.visible == section.header and row < section.end - section.footer
      })

      expect not (is_at_rest and offset + stack.height == row)
    }
  }
}

test "with room to spare, every row lands exactly" (steps: List<Step>) {
  sections = document(steps)
  outline = Outline.new(sections)
  roomy = Viewport { height: 10_000, cap: 10_000 }
  for row in 0..=height_of(sections) {
    found = outline.offset_for(row, roomy)
    stack = outline.layout(found, roomy).headers
    expect 0 <= found <= row <= found + stack.height and not hides(sections, stack, found, row)
  }
}

test "a limit on scrolling never hides the row" (steps: List<Step>, cap: Room, max_offset: Room) {
  sections = document(steps)
  outline = Outline.new(sections)
  view = Viewport { height: 12, cap }
  for row in 0..=height_of(sections) {
    found = outline.offset_for(row, view, max_offset)
    expect 0 <= found <= min(row, max_offset)
    expect not hides(sections, outline.layout(found, view).headers, found, row)
  }
}
