// Works out what's pinned at an offset. The stacking module makes the piles, and this turns them
// into stacks.

part of sticky

// Returns what's pinned when the top of the viewport is at offset, which may be beyond either end
// of the document. It's the layout of the same document with the folded bodies cut out.
pub fn Outline.layout(self, offset: Int, viewport: Viewport) -> Layout {
  claim never panics
  claim terminates

  // A pin never leaves its own section, or covers that section's other end.
  claim every pin in result.headers.pins {
    @shown.get(pin.section) is some(section)
      and section.start <= offset + pin.top <= section.end - section.footer - section.header
      and pin.is_stuck == (offset + pin.top != section.start)
  }

  claim every pin in result.footers.pins {
    @shown.get(pin.section) is some(section)
      and section.start + section.header <= offset + pin.top <= section.end - section.footer
      and pin.is_stuck == (offset + pin.top != section.end - section.footer)
  }

  // The stacks together never exceed the cap, and no pin reaches beyond its stack.
  claim result.headers.height + result.footers.height <= viewport.cap
  claim every pin in result.headers.pins {
    0 < pin.top + @shown[pin.section].header <= result.headers.height
  }

  claim every pin in result.footers.pins { 0 < viewport.height - pin.top <= result.footers.height }

  // The pins run from the edge to the end of the stack with no gaps, outermost first.
  claim are_headers_stacked(result.headers, @shown)
  claim are_footers_stacked(result.footers, @shown, viewport)

  // No header moves until the view has scrolled past the top of the document.
  claim if offset < 0 { result.headers.height == 0 }
  claim if offset <= 0 {
    every pin in result.headers.pins { not pin.is_stuck }
  }

  // The reader is inside a section if the content that shows next to the stack is. Each such
  // section has a pin or has yielded. No other has, except one that starts or ends just there.
  spec top_position = offset + result.headers.height
  spec bottom_position = offset + viewport.height - result.footers.height

  claim every id, section in @shown {
    if has_header(section) and section.start < top_position < section.end - section.footer {
      lists(result.headers, id)
    }
  }

  claim every id, section in @shown {
    if has_footer(section) and section.start + section.header < bottom_position < section.end {
      lists(result.footers, id)
    }
  }

  claim every id, section in @shown {
    if lists(result.headers, id) {
      has_header(section) and section.start <= top_position <= section.end - section.footer
    }
  }

  claim every id, section in @shown {
    if lists(result.footers, id) {
      has_footer(section) and section.start + section.header <= bottom_position <= section.end
    }
  }

  // A pin shows in full, unless it's against the end of its section's body, or the stack is against
  // a header or footer of at least its priority, which could fit and is pushing it out.
  claim are_headers_whole_or_pushed(result.headers, offset, @shown, viewport)
  claim are_footers_whole_or_pushed(result.footers, offset, @shown, viewport)

  // What's pinned hasn't also yielded.
  claim every pin in result.headers.pins { not result.headers.yielded.has(pin.section) }
  claim every pin in result.footers.pins { not result.footers.yielded.has(pin.section) }

  // What's taller than the cap is never pinned.
  claim every pin in result.headers.pins { @shown[pin.section].header <= viewport.cap }
  claim every pin in result.footers.pins { @shown[pin.section].footer <= viewport.cap }

  // Of the rest, nothing yields while something of a lower priority stays, at either edge.
  spec kept_out = result.headers.yielded.filter(id => header_fits(id, @shown, viewport))
    + result.footers.yielded.filter(id => footer_fits(id, @shown, viewport))

  claim every id in kept_out {
    every pin in result.headers.pins + result.footers.pins {
      @shown[id].priority <= @shown[pin.section].priority
    }
  }

  // Nor does it yield unless a header or footer of at least its priority wouldn't fit beside the
  // pins. That one has yielded too, or is touching its stack. It's never one that's too tall.
  spec room = viewport.cap
    - result.headers.pins.sum(pin => header_of(pin, @shown))
    - result.footers.pins.sum(pin => footer_of(pin, @shown))

  claim every id in kept_out {
    any rival, section in @shown {
      section.priority >= @shown[id].priority
        and ((has_header(section)
            and room < section.header <= viewport.cap
            and (result.headers.yielded.has(rival) or section.start == top_position))
          or (has_footer(section)
            and room < section.footer <= viewport.cap
            and (result.footers.yielded.has(rival) or section.end == bottom_position)))
    }
  }

  // This is for `offset_for`, which tries each height that a stack at rest could have.
  claim every position in offset..=top_position {
    if are_whole_and_ongoing(result.headers, position, @shown)
        and not @is_behind(position, result.headers, offset) {
      @is_candidate_height(position, position - offset, viewport.cap)
    }
  }

  prove height_over(offset, those_that_fit(@headers.items, viewport.cap), none) == 0
  if offset < -max_size or offset > max_size { return Layout {} }  // No section is in view.

  top = edge_at(offset, @headers, viewport.cap)
  bottom = edge_at(-(offset + viewport.height), @footers, viewport.cap)
  (headers, footers) = arrange(top, bottom, viewport.cap)
  layout = Layout {
    headers: stack_of(headers, top, :top, offset),
    footers: stack_of(footers, bottom, :bottom, offset),
  }

  proof priorities_match(layout.headers, headers, top, :top, offset, @shown, viewport)
  proof priorities_match(layout.footers, footers, bottom, :bottom, offset, @shown, viewport)
  proof none_does_both(layout.headers, headers, top, :top, offset, @shown, viewport.cap)
  proof none_does_both(layout.footers, footers, bottom, :bottom, offset, @shown, viewport.cap)
  proof whole_stack_is_a_candidate(self, layout.headers, headers, top, viewport.cap)
  proof none_is_missed(layout.headers, headers, top, :top, offset, @headers.items, viewport.cap)
  proof none_is_missed(
    layout.footers, footers, bottom, :bottom, offset, @footers.items, viewport.cap,
  )
  proof none_is_extra(layout.headers, headers, top, :top, offset, @headers.items, viewport.cap)
  proof none_is_extra(
    layout.footers, footers, bottom, :bottom, offset, @footers.items, viewport.cap,
  )
  proof headers_are_stacked(layout.headers, headers, top, @shown)
  proof footers_are_stacked(layout.footers, footers, bottom, @shown, viewport)
  proof only_a_push_cuts(layout.headers, headers, top, :top, offset, @shown, viewport)
  proof only_a_push_cuts(layout.footers, footers, bottom, :bottom, offset, @shown, viewport)
  proof none_sinks(layout.headers, layout.headers.pins.size, @shown)
  layout
}

// A pile is no taller than the cap, so it can't reach a band that starts beyond that. It's
// inline because handing back two lists shows in the time of a shallow layout.
inline fn edge_at(position: Position, index: Index<Band>, cap: Size) -> Edge {
  claim result.position == position and is_near(result, index.items, cap)
  claim if are_nested(index.items) { are_nested(result.bands) }
  claim result.bands.size + result.too_tall.size <= 1 << 48

  bands = index.touching(position, position + cap)
  prove if are_nested(index.items) { are_nested(bands) }
  if not bands.any(band => band.is_too_tall(cap)) { return Edge { position, bands } }

  proof permutation_partition(bands, it => it.height <= cap, it => it.height > cap)
  Edge {
    position,
    bands: bands.filter(band => not band.is_too_tall(cap)),
    too_tall: bands.filter(band => band.is_too_tall(cap)),
  }
}

fn stack_of(pile: Pile, edge: Edge, side: Side, offset: Int) -> Stack {
  proved require pile.yielded.size + edge.too_tall.size <= 1 << 48
  claim shows(result, pile, edge, side, offset)
  claim if edge.too_tall.is_empty() { result.yielded == pile.yielded.map(band => band.section) }

  pins = pile.placed.map(placed => Pin {
    section: placed.band.section,
    top: match side {
      :top => placed.position - offset
      :bottom => -(placed.position + placed.band.height) - offset
    },
    visible: placed.visible,
    is_stuck: placed.position != placed.band.start,
  })

  yielded = if edge.too_tall.is_empty() {
    pile.yielded.map(band => band.section)
  } else {
    all_yielded(pile, edge).map(band => band.section)
  }

  Stack { pins, height: pile.line - edge.position, yielded }
}

// A section with no body has nothing to pin its header or footer over.
spec fn has_header(section: Section) -> Bool { section.header > 0 and has_body(section) }

spec fn has_footer(section: Section) -> Bool { section.footer > 0 and has_body(section) }

spec fn header_fits(id: Int, sections: [Section], viewport: Viewport) -> Bool {
  sections.get(id) is some(section) and section.header <= viewport.cap
}

spec fn footer_fits(id: Int, sections: [Section], viewport: Viewport) -> Bool {
  sections.get(id) is some(section) and section.footer <= viewport.cap
}

spec fn lists(stack: Stack, id: Int) -> Bool {
  (any pin in stack.pins { pin.section == id }) or any other in stack.yielded { other == id }
}

spec fn header_of(pin: Pin, sections: [Section]) -> Int { sections.get(pin.section)?.header else 0 }

spec fn footer_of(pin: Pin, sections: [Section]) -> Int { sections.get(pin.section)?.footer else 0 }

spec fn are_headers_stacked(stack: Stack, sections: [Section]) -> Bool {
  opaque

  headers_end(stack.pins.size, stack, sections) == stack.height and every at, pin in stack.pins {
    0 < pin.visible <= header_of(pin, sections)
      and pin.top + header_of(pin, sections) == headers_end(at, stack, sections) + pin.visible
      and (at == 0 or is_within(pin, stack.pins[at - 1], sections))
  }
}

// Where the first `count` pins end.
spec fn headers_end(count: Int, stack: Stack, sections: [Section]) -> Int {
  pin = stack.pins.get(count - 1) else return 0
  pin.top + header_of(pin, sections)
}

spec fn are_footers_stacked(stack: Stack, sections: [Section], viewport: Viewport) -> Bool {
  opaque

  (stack.pins.last()?.top else viewport.height) == viewport.height - stack.height
    and every at, pin in stack.pins {
      0 < pin.visible <= footer_of(pin, sections)
        and pin.top == (stack.pins.get(at - 1)?.top else viewport.height) - pin.visible
        and (at == 0 or is_within(pin, stack.pins[at - 1], sections))
    }
}

spec fn are_headers_whole_or_pushed(
  stack: Stack,
  offset: Int,
  sections: [Section],
  viewport: Viewport,
) -> Bool {
  opaque

  every pin in stack.pins {
    sections.get(pin.section) is some(section)
      and (pin.visible == section.header
        or offset + pin.top + section.header == section.end - section.footer
        or any rival in sections {
          has_header(rival)
            and rival.header <= viewport.cap
            and rival.start == offset + stack.height
            and rival.priority >= section.priority
        })
  }
}

spec fn are_footers_whole_or_pushed(
  stack: Stack,
  offset: Int,
  sections: [Section],
  viewport: Viewport,
) -> Bool {
  opaque

  every pin in stack.pins {
    sections.get(pin.section) is some(section)
      and (pin.visible == section.footer
        or offset + pin.top == section.start + section.header
        or any rival in sections {
          has_footer(rival)
            and rival.footer <= viewport.cap
            and rival.end == offset + viewport.height - stack.height
            and rival.priority >= section.priority
        })
  }
}

spec fn is_within(inner: Pin, outer: Pin, sections: [Section]) -> Bool {
  a = sections.get(inner.section) else return false
  b = sections.get(outer.section) else return false
  b.start + b.header <= a.start and a.end <= b.end - b.footer
}
