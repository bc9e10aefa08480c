// Tries the rules in NOTES.md at every offset of generated documents.

import sticky { Layout, Outline, Section, Viewport }
import ./documents {
  Piece, Room, Side, View, document, has_body, height_of, is_inside, scroll_through,
}
import ./helpers { pinned }

test "pins stay in their sections, and under the cap" (
  pieces: List<Piece>,
  cap: Room,
  spare: Room,
) {
  sections = document(pieces)
  outline = Outline.new(sections)
  viewport = Viewport { height: cap + spare, cap }
  for offset in -viewport.height..=height_of(sections) {
    layout = outline.layout(offset, viewport)
    var top = 0, bottom = viewport.height
    for pin in layout.headers.pins {
      section = sections[pin.section]
      expect section.start <= offset + pin.top <= section.end - section.footer - section.header
      expect pin.is_stuck == (offset + pin.top != section.start)
      expect 0 < pin.visible <= section.header
      top += pin.visible
      expect pin.top + section.header == top
    }

    for pin in layout.footers.pins {
      section = sections[pin.section]
      expect section.start + section.header <= offset + pin.top <= section.end - section.footer
      expect pin.is_stuck == (offset + pin.top != section.end - section.footer)
      expect 0 < pin.visible <= section.footer
      bottom -= pin.visible
      expect pin.top == bottom
    }

    expect layout.headers.height == top and layout.footers.height == viewport.height - bottom
    expect layout.headers.height + layout.footers.height <= cap
  }
}

fn expect_enclosing_sections(view: View) {
  View { sections, offset, stack, opposite: _ } = view
  position = offset + stack.height
  listed = pinned(stack) + stack.yielded
  for id, section in sections {
    if section.header == 0 or not has_body(section) {
      expect not listed.has(id)
    } else if section.start < position < section.end - section.footer {
      expect listed.count(it => it == id) == 1
    } else if listed.has(id) {
      expect position == section.start or position == section.end - section.footer
    }
  }

  for at in 1..stack.pins.size {
    expect is_inside(sections[stack.pins[at].section], sections[stack.pins[at - 1].section])
  }
}

test "each stack is the sections that I'm inside" (pieces: List<Piece>, cap: Room, spare: Room) {
  for side in Side.all {
    for view in scroll_through(document(pieces), side, Viewport { height: cap + spare, cap }) {
      expect_enclosing_sections(view)
    }
  }
}

test "a stack lists the sections that are too tall with the others, outermost first" (
  pieces: List<Piece>,
  cap: Room,
) {
  sections = document(pieces, tallest: cap + 1)
  for side in Side.all {
    for view in scroll_through(sections, side, Viewport { height: 15, cap }) {
      expect_enclosing_sections(view)
      expect view.stack.yielded.map(id => view.sections[id].start).is_sorted()
    }
  }
}

// Lists each section's priority, with the height of the header or footer that it has in the stack.
fn entries(sections: [Section], ids: [Size], height: fn(Section) -> Size) -> List<(Int, Size)> {
  ids.map(id => (sections[id].priority, height(sections[id])))
}

test "only the lowest priorities yield, and only for lack of room" (
  pieces: List<Piece>,
  cap: Room,
) {
  sections = document(pieces)
  outline = Outline.new(sections)
  for offset in -15..=height_of(sections) {
    layout = outline.layout(offset, Viewport { height: 15, cap })
    kept = entries(sections, pinned(layout.headers), it => it.header)
      + entries(sections, pinned(layout.footers), it => it.footer)
    listed = entries(sections, layout.headers.yielded, it => it.header)
      + entries(sections, layout.footers.yielded, it => it.footer)
    yielded = listed.filter(it => it.1 <= cap)  // One that's too tall yields whatever its priority.
    highest = yielded.map(it => it.0).max() else continue
    expect kept.all(it => it.0 >= highest)

    // A header or footer that's touching a stack from outside needs room too.
    top = offset + layout.headers.height
    bottom = offset + 15 - layout.footers.height
    arriving = sections
        .filter(it => it.start == top and it.priority >= highest and it.header <= cap)
        .sum(it => it.header)
      + sections
        .filter(it => it.end == bottom and it.priority >= highest and it.footer <= cap)
        .sum(it => it.footer)
    needed = kept.sum(it => it.1) + arriving
    expect yielded.any(it => it.0 == highest and needed + it.1 > cap)
  }
}

// Of two that compete for room, the one with the lower standing yields.
fn standing(sections: [Section], id: Size, is_header: Bool) -> (Int, Int, Bool) {
  (sections[id].priority, -sections.count(outer => is_inside(sections[id], outer)), is_header)
}

test "among equals the innermost yields, and then a footer" (pieces: List<Piece>, cap: Room) {
  sections = document(pieces)
  outline = Outline.new(sections)
  for offset in -15..=height_of(sections) {
    Layout { headers, footers } = outline.layout(offset, Viewport { height: 15, cap })
    kept = pinned(headers).map(id => standing(sections, id, is_header: true))
      + pinned(footers).map(id => standing(sections, id, is_header: false))
    headers_that_fit = headers.yielded.filter(id => sections[id].header <= cap)
    footers_that_fit = footers.yielded.filter(id => sections[id].footer <= cap)
    yielded = headers_that_fit.map(id => standing(sections, id, is_header: true))
      + footers_that_fit.map(id => standing(sections, id, is_header: false))
    expect yielded.all(lower => kept.all(higher => lower < higher))
  }
}
