import sticky { Outline, Pin, Section, Stack, Viewport }
import ./documents { Piece, document, has_body, height_of, is_inside }
import ./helpers { pinned, tops }

const roomy = Viewport { height: 10_000, cap: 10_000 }

// A chapter with two parts, and then another chapter.
fn book() -> Outline {
  Outline.new([
    Section { start: 100, end: 500, header: 30 },
    Section { start: 150, end: 300, header: 20 },
    Section { start: 300, end: 500, header: 20 },
    Section { start: 500, end: 900, header: 30 },
  ])
}

fn headers_at(offset: Int) -> Stack { book().layout(offset, roomy).headers }

fn stuck(section: Size, top: Int, visible: Size) -> Pin {
  Pin { section, top, visible, is_stuck: true }
}

test "nothing is pinned outside the sections" {
  expect headers_at(each(Int.min_value(), -5, 99, 900, Int.max_value())) == Stack {}
}

test "a header joins the stack as it touches it" {
  expect headers_at(119) == Stack { pins: [stuck(0, 0, 30)], height: 30 }
  expect headers_at(120).pins[1] == Pin { section: 1, top: 30, visible: 20, is_stuck: false }
  expect headers_at(121) == Stack { pins: [stuck(0, 0, 30), stuck(1, 30, 20)], height: 50 }
}

test "the next section pushes a header under its parent's" {
  expect headers_at(255) == Stack { pins: [stuck(0, 0, 30), stuck(1, 25, 15)], height: 45 }
  expect headers_at(269).pins == [stuck(0, 0, 30), stuck(1, 11, 1)]
  expect pinned(headers_at(270)) == [0, 2]
}

test "sections that end together leave one at a time, innermost first" {
  expect headers_at(460).pins == [stuck(0, 0, 30), stuck(2, 20, 10)]
  expect headers_at(470).pins == [stuck(0, 0, 30)]
  expect headers_at(490) == Stack { pins: [stuck(0, -20, 10)], height: 10 }
}

test "a section with no header or no body pins nothing" {
  outline = Outline.new([
    Section { start: 0, end: 50, header: 0 },
    Section { start: 0, end: 10, header: 10 },
  ])

  expect outline.layout(each(0, 5, 20), roomy).headers == Stack {}
}

// This is the rule of CSS's `position: sticky`, with `top` set to the height of the outer headers.
test "with room to spare, each header is where CSS would put it" (pieces: List<Piece>) {
  sections = document(pieces)
  outline = Outline.new(sections)
  insets = sections.map(inner => {
    sections.filter(outer => is_inside(inner, outer)).sum(outer => outer.header)
  })

  for offset in -1..=height_of(sections) {
    var expected = List<(Size, Int)>()
    for id, section in sections {
      slot = offset + insets[id]
      position = min(slot, section.end - section.footer - section.header)
      is_shown = section.start <= slot < position + section.header
      if is_shown and section.header > 0 and has_body(section) {
        expected.push((id, position - offset))
      }
    }

    expected.sort_by(((id, _)) => sections[id].start)
    expect tops(outline.layout(offset, roomy).headers) == expected
  }
}

test "a long document costs no more to scroll than a short one" {
  count = 200_000
  parts = List<Section>.filled_by(count, id => {
    Section { start: 30 + 100 * id, end: 130 + 100 * id, header: 20 }
  })

  // Looking at every section for each of these offsets would run far past the test's time limit.
  outline = Outline.new(parts + [Section { start: 0, end: 30 + 100 * count, header: 30 }])
  for id in 0..count {
    pins = outline.layout(100 * id + 50, Viewport(400, 25)).headers.pins
    expect pins == [stuck(count, 0, 30), stuck(id, 30, 20)]
  }
}
