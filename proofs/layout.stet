// Carries what's proved of bands and piles over to sections and stacks.

part of sticky

// The stack is the pile, in the viewport's terms.
spec fn shows(stack: Stack, pile: Pile, edge: Edge, side: Side, offset: Int) -> Bool {
  stack.height == pile.line - edge.position
    and (every id in stack.yielded {
      (any band in pile.yielded { band.section == id })
        or any band in edge.too_tall { band.section == id and is_passed_over(band, pile) }
    })
    and (every band in pile.yielded { stack.yielded.has(band.section) })
    and (every band in edge.too_tall {
      not is_passed_over(band, pile) or stack.yielded.has(band.section)
    })
    and stack.pins.size == pile.placed.size
    and every at in 0..pile.placed.size {
      (pin, placed) = (stack.pins[at], pile.placed[at])
      pin.section == placed.band.section
        and pin.visible == placed.visible
        and pin.is_stuck == (placed.position != placed.band.start)
        and offset + pin.top == match side {
          :top => placed.position
          :bottom => -(placed.position + placed.band.height)
        }
    }
}

// The edge has each of the bands that a pile could reach, in the list that's right for its height.
spec fn is_near(edge: Edge, bands: [Band], cap: Size) -> Bool {
  (every band in edge.bands { bands.has(band) and band.height <= cap })
    and (every band in edge.too_tall { bands.has(band) and band.height > cap })
    and every band in bands {
      if band.start <= edge.position + cap and edge.position < band.limit {
        if band.height <= cap { edge.bands.has(band) } else { edge.too_tall.has(band) }
      }
    }
}

proof fn headers_are_stacked(stack: Stack, pile: Pile, edge: Edge, sections: [Section]) {
  require shows(stack, pile, edge, :top, edge.position), are_from(edge.bands, :top, sections)
  require is_sound(pile, edge), is_stacked(pile, edge), do_nest(sections)
  claim are_headers_stacked(stack, sections)
  claim if edge.position < 0 { stack.height == 0 }
  claim stack.pins.sum(pin => header_of(pin, sections)) == pile.reserved

  prove every at, pin in stack.pins { header_of(pin, sections) == pile.placed[at].band.height }
}

proof fn footers_are_stacked(
  stack: Stack,
  pile: Pile,
  edge: Edge,
  sections: [Section],
  viewport: Viewport,
) {
  require shows(stack, pile, edge, :bottom, -edge.position - viewport.height),
    are_from(edge.bands, :bottom, sections)
  require is_sound(pile, edge), is_stacked(pile, edge), do_nest(sections)
  claim are_footers_stacked(stack, sections, viewport)
  claim stack.pins.sum(pin => footer_of(pin, sections)) == pile.reserved

  prove every at, pin in stack.pins { footer_of(pin, sections) == pile.placed[at].band.height }
}

// The band that's pushing a pin out is a section's header or footer.
proof fn only_a_push_cuts(
  stack: Stack,
  pile: Pile,
  edge: Edge,
  side: Side,
  offset: Int,
  sections: [Section],
  viewport: Viewport,
) {
  require shows(stack, pile, edge, side, offset), are_from(edge.bands, side, sections)
  require is_sound(pile, edge), is_whole_or_pushed(pile, edge)
  require every band in edge.bands { band.height <= viewport.cap }
  require edge.position == if side == :top { offset } else { -(offset + viewport.height) }
  claim if side == :top {
    are_headers_whole_or_pushed(stack, offset, sections, viewport)
  }

  claim if side == :bottom {
    are_footers_whole_or_pushed(stack, offset, sections, viewport)
  }
}

// The stack lists each section whose band its pile's line cuts through.
proof fn none_is_missed(
  stack: Stack,
  pile: Pile,
  edge: Edge,
  side: Side,
  offset: Int,
  bands: [Band],
  cap: Size,
) {
  require shows(stack, pile, edge, side, offset), is_complete(pile, edge)
  require are_nested(bands), is_near(edge, bands, cap), is_sound(pile, edge), pile.reserved <= cap
  claim every band in bands {
    if band.start < pile.line < band.limit { lists(stack, band.section) }
  }
}

// And each section that it lists has a band at that line.
proof fn none_is_extra(
  stack: Stack,
  pile: Pile,
  edge: Edge,
  side: Side,
  offset: Int,
  bands: [Band],
  cap: Size,
) {
  require shows(stack, pile, edge, side, offset), is_chain(pile)
  require are_nested(bands), is_near(edge, bands, cap), is_sound(pile, edge)
  claim every id: Int {
    if lists(stack, id) {
      any band in bands { band.section == id and band.start <= pile.line <= band.limit }
    }
  }
}

// The pins above a header all fit above its own place, so none has moved until the reader scrolls.
proof fn none_sinks(stack: Stack, count: Int, sections: [Section]) {
  require are_headers_stacked(stack, sections), 0 <= count <= stack.pins.size
  require every pin in stack.pins { pin.section < sections.size }
  claim every at in 0..count { stack.pins[at].top <= sections[stack.pins[at].section].start }

  if count > 0 { none_sinks(stack, count - 1, sections) }
}

// Each section that the stack lists has its band in the pile, with the section's priority, unless
// that band is too tall.
proof fn priorities_match(
  stack: Stack,
  pile: Pile,
  edge: Edge,
  side: Side,
  offset: Int,
  sections: [Section],
  viewport: Viewport,
) {
  require shows(stack, pile, edge, side, offset),
    are_from(edge.bands, side, sections),
    is_sound(pile, edge)
  require are_from(edge.too_tall, side, sections)
  require every band in edge.too_tall { band.height > viewport.cap }
  claim every id in stack.yielded {
    fits = if side == :top {
      header_fits(id, sections, viewport)
    } else {
      footer_fits(id, sections, viewport)
    }

    id < sections.size
      and (not fits or any band in pile.yielded { band.rank.0 == sections[id].priority })
  }

  claim every pin in stack.pins {
    pin.section < sections.size
      and any placed in pile.placed { placed.band.rank.0 == sections[pin.section].priority }
  }
}

// A stack that's whole, ongoing and clear of a position is as tall, as far as that position, as
// some of the headers around it.
proof fn whole_stack_is_a_candidate(
  outline: Outline,
  stack: Stack,
  pile: Pile,
  edge: Edge,
  cap: Size,
) {
  require shows(stack, pile, edge, :top, edge.position), are_from(edge.bands, :top, outline.shown)
  require are_nested(edge.bands), is_sound(pile, edge), is_stacked(pile, edge)
  require is_complete(pile, edge), is_ranked(pile), is_chain(pile)
  require is_near(edge, outline.headers.items, cap), pile.reserved <= cap
  claim every position in edge.position..=pile.line {
    if are_whole_and_ongoing(stack, position, outline.shown)
        and not outline.is_behind(position, stack, edge.position) {
      outline.is_candidate_height(position, position - edge.position, cap)
    }
  } by {
    if are_whole_and_ongoing(stack, position, outline.shown)
        and not outline.is_behind(position, stack, edge.position) {
      whole_pile_adds_up(position, pile, edge)
      same_height_over(
        position,
        edge.bands,
        those_that_fit(outline.headers.items, cap),
        pile.lowest,
      )
    }
  }
}

// The height is that of the headers around position that could fit, down to some rank.
spec fn Outline.is_candidate_height(self, position: Int, height: Int, cap: Size) -> Bool {
  any lowest: Band? {
    height == height_over(position, those_that_fit(@headers.items, cap), lowest)
  }
}

// A section has one band on each side, and that either ranks high enough to be placed or doesn't.
proof fn none_does_both(
  stack: Stack,
  pile: Pile,
  edge: Edge,
  side: Side,
  offset: Int,
  sections: [Section],
  cap: Size,
) {
  require shows(stack, pile, edge, side, offset), are_from(edge.bands, side, sections)
  require are_nested(edge.bands), is_sound(pile, edge), is_ranked(pile)
  require are_from(edge.too_tall, side, sections)
  require every band in edge.bands { band.height <= cap }
  require every band in edge.too_tall { band.height > cap }
  claim every pin in stack.pins { not stack.yielded.has(pin.section) }
}
