// Keeps the reader's place when sections are folded or unfolded, or the outline is rebuilt.

part of sticky

// Notes where the reader is. Call it before a change, and pass the result to `offset_keeping`
// after. A negative offset counts as 0.
pub fn Outline.place_at(self, offset: Int, viewport: Viewport) -> Place {
  claim never panics
  claim terminates
  claim result.viewport == viewport and result.section_count == @sections.size

  spec position = min(max(offset, 0), @position_of(Int.max_value()))
  claim result.headers == @layout(position, viewport).headers
  claim every at, pin in result.headers.pins { result.pinned[at] == @sections[pin.section] }
  claim @shows_row(result.row) and @position_of(result.row) == position + result.headers.height

  start = offset.clamp(0, @position_of(Int.max_value()))  // There's no row beyond that.
  headers = @layout(start, viewport).headers
  Place {
    viewport,
    row: @folds.row_at(start + headers.height),
    pinned: headers.pins.map(pin => @sections[pin.section]),
    headers,
    section_count: @sections.size,
  }
}

// Returns the offset to use after a change, given the place before it. That keeps the anchor at
// the same height in the viewport, as nearly as 0 and max_offset allow. If the anchor would be out
// of sight there, it's the offset of a jump to the anchor. Like a jump, it goes back to a stop of
// the place's viewport.
//
// The place may come from any outline, but its rows aren't adjusted for edits to the text.
pub fn Outline.offset_keeping(self, place: Place, max_offset: Int? = none) -> Int {
  claim never panics
  claim terminates

  spec kept = @anchor_of(place)
  spec target = @position_of(kept.row)

  // The anchor, or the folded section that stands for it, is never left out of sight at the top.
  claim is_allowed(result, max_offset) and is_stop(result, place.viewport, max_offset)
  claim @is_in_sight(target, result, place.viewport)

  // Nor is it behind a footer, unless the step is large for the viewport, or the view is at its
  // end.
  claim @is_above_footers(target, result, place.viewport)
    or place.viewport.step > place.viewport.height - 2 * place.viewport.cap
    or is_greatest_allowed(result, max_offset)

  // It keeps its height if it can, as nearly as the stops allow, and otherwise it's jumped to.
  spec unmoved = target - kept.top
  spec steady = max(if max_offset is some(last) { min(unmoved, last) } else { unmoved }, 0)
  claim if @shows_row(kept.row) and @is_in_sight(target, steady, place.viewport) {
    @is_last_stop(result, target, steady, place.viewport, max_offset)
      and (result == steady or not is_stop(steady, place.viewport, max_offset))
  } else {
    kept.row <= max_size and result == @offset_for(kept.row, place.viewport, max_offset)
  }

  anchor = @anchor_of(place)
  position = @position_of(anchor.row)
  proof sections_end_by(self, anchor.row)
  offset = nearest_allowed(position - anchor.top, max_offset)
  is_lost = @folds.is_hidden(anchor.row)
    or position < offset
    or @covers(position, @layout(offset, place.viewport).headers, offset)

  if is_lost { return @offset_for(anchor.row, place.viewport, max_offset) }
  @back_to_stop(position, offset, place.viewport, max_offset)
}

// A row to keep in sight, and how far it was below the top of the viewport.
data Anchor { row: Int, top: Int }

// The anchor is a pinned header that's now folded and still shows, or else the row below them all.
// A folded section is never pinned, so one that's folded now wasn't before. The place may be from
// another outline, so a pin counts only if its section here is the same, apart from its priority.
fn Outline.anchor_of(self, place: Place) -> Anchor {
  claim if any at, pin in place.headers.pins { @shows_folded(pin.section, place.pinned[at]) } {
    any at, pin in place.headers.pins {
      @shows_folded(pin.section, place.pinned[at])
        and result.row == place.pinned[at].start
        and result.top == pin.top
    }
  } else {
    result.row == place.row and result.top == place.headers.height
  }

  for at, pin in place.headers.pins {
    section = @sections.get(pin.section) else continue
    is_same = Section { ..section, priority: 0 } == Section { ..place.pinned[at], priority: 0 }
    if is_same and @folds.folded[pin.section] and not @folds.is_hidden(section.start) {
      return Anchor { row: section.start, top: pin.top }
    }
  }

  Anchor { row: place.row, top: place.headers.height }
}

// The section has the extent, header and footer that were noted. It's folded, and its first row
// isn't hidden.
spec fn Outline.shows_folded(self, id: Int, noted: Section) -> Bool {
  @sections.get(id) is some(section)
    and (section.start, section.end) == (noted.start, noted.end)
    and (section.header, section.footer) == (noted.header, noted.footer)
    and @folds.folded.get(id) == true
    and @shows_row(section.start)
}
