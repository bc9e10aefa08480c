// Carries what's proved of bands and piles over to sections and stacks.

part of sticky

// The stack is the pile, in the viewport's terms.
spec fn shows(stack: Stack, pile: Pile, edge: Edge, side: Side, offset: Int) -> Bool {
  stack.height == pile.line - edge.position
    and stack.yielded == pile.yielded.map(band => band.section)
    and stack.pins.size == pile.placed.size
    and every at in 0..pile.placed.size {
      (pin, placed) = (stack.pins[at], pile.placed[at])
      pin.section == placed.band.section
        and pin.visible == placed.visible
        and pin.is_stuck == (placed.position != placed.band.start)
        and offset + pin.top == match side {
          :top => placed.position
          :bottom => -(placed.position + placed.band.height)
        }
    }
}

spec fn are_from(bands: [Band], side: Side, sections: [Section]) -> Bool {
  every band in bands { is_from(band, side, sections) }
}

proof fn headers_are_stacked(stack: Stack, pile: Pile, edge: Edge, sections: [Section]) {
  require shows(stack, pile, edge, :top, edge.position), are_from(edge.bands, :top, sections)
  require is_sound(pile, edge), is_stacked(pile, edge), do_nest(sections)
  claim are_headers_stacked(stack, sections)
  claim if edge.position < 0 { stack.height == 0 }
  claim stack.pins.sum(pin => header_of(pin, sections)) == pile.reserved

  prove every at, pin in stack.pins { header_of(pin, sections) == pile.placed[at].band.height }
}

proof fn footers_are_stacked(
  stack: Stack,
  pile: Pile,
  edge: Edge,
  sections: [Section],
  viewport: Viewport,
) {
  require shows(stack, pile, edge, :bottom, -edge.position - viewport.height),
    are_from(edge.bands, :bottom, sections)
  require is_sound(pile, edge), is_stacked(pile, edge), do_nest(sections)
  claim are_footers_stacked(stack, sections, viewport)
  claim stack.pins.sum(pin => footer_of(pin, sections)) == pile.reserved

  prove every at, pin in stack.pins { footer_of(pin, sections) == pile.placed[at].band.height }
}

// The band that's pushing a pin out is a section's header or footer.
proof fn only_a_push_cuts(
  stack: Stack,
  pile: Pile,
  edge: Edge,
  side: Side,
  offset: Int,
  sections: [Section],
  viewport: Viewport,
) {
  require shows(stack, pile, edge, side, offset), are_from(edge.bands, side, sections)
  require is_sound(pile, edge), is_whole_or_pushed(pile, edge)
  require edge.position == if side == :top { offset } else { -(offset + viewport.height) }
  claim if side == :top { are_headers_whole_or_pushed(stack, offset, sections) }
  claim if side == :bottom {
    are_footers_whole_or_pushed(stack, offset, sections, viewport)
  }
}

// The stack lists each section whose band its pile's line cuts through.
proof fn none_is_missed(stack: Stack, pile: Pile, edge: Edge, side: Side, offset: Int) {
  require shows(stack, pile, edge, side, offset), is_complete(pile, edge)
  claim every band in edge.bands {
    if band.start < pile.line < band.limit { lists(stack, band.section) }
  }
}

// The pins above a header all fit above its own place, so none has moved until the reader scrolls.
proof fn none_sinks(stack: Stack, count: Int, sections: [Section]) {
  require are_headers_stacked(stack, sections), 0 <= count <= stack.pins.size
  require every pin in stack.pins { pin.section < sections.size }
  claim every at in 0..count { stack.pins[at].top <= sections[stack.pins[at].section].start }

  if count > 0 { none_sinks(stack, count - 1, sections) }
}

// Each section that the stack lists has its band in the pile, with the section's priority.
proof fn priorities_match(
  stack: Stack,
  pile: Pile,
  edge: Edge,
  side: Side,
  offset: Int,
  sections: [Section],
) {
  require shows(stack, pile, edge, side, offset),
    are_from(edge.bands, side, sections),
    is_sound(pile, edge)
  claim every id in stack.yielded {
    id < sections.size and any band in pile.yielded { band.rank.0 == sections[id].priority }
  }

  claim every pin in stack.pins {
    pin.section < sections.size
      and any placed in pile.placed { placed.band.rank.0 == sections[pin.section].priority }
  }
}

// The stack's pins are whole, and their sections go on past the row where it ends.
proof fn rests_on_sections(outline: Outline, stack: Stack, pile: Pile, edge: Edge) {
  require shows(stack, pile, edge, :top, edge.position),
    are_from(edge.bands, :top, outline.sections)
  require are_nested(edge.bands), is_sound(pile, edge), is_stacked(pile, edge)
  require is_complete(pile, edge), is_ranked(pile)
  require every band in edge.bands { outline.headers.bands.has(band) }
  require every band in outline.headers.bands {
    not (band.start < pile.line < band.limit) or edge.bands.has(band)
  }

  claim if is_at_rest(stack, pile.line, outline.sections) {
    outline.can_rest_on(pile.line, stack.height)
  }

  if is_at_rest(stack, pile.line, outline.sections) {
    rests_on_all_around(pile, edge)
    same_height_over(pile.line, edge.bands, outline.headers.bands, pile.lowest)
  }
}

// The height is that of the headers around row, down to some rank.
spec fn Outline.can_rest_on(self, row: Int, height: Int) -> Bool {
  any lowest: Band? { height == height_over(row, @headers.bands, lowest) }
}

// A section has one band on each side, and that either ranks high enough to be placed or doesn't.
proof fn none_does_both(
  stack: Stack,
  pile: Pile,
  edge: Edge,
  side: Side,
  offset: Int,
  sections: [Section],
) {
  require shows(stack, pile, edge, side, offset), are_from(edge.bands, side, sections)
  require are_nested(edge.bands), is_sound(pile, edge), is_ranked(pile)
  claim every pin in stack.pins { not stack.yielded.has(pin.section) }
}
