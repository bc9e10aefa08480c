// What a jump and a kept place share: where the view can stop, and whether a position is in sight
// there.
//
// A view with no greatest offset has a max_offset of none, all the way down. No number could stand
// for that, since a greatest offset is a stop, however large it is.

part of sticky

// Returns the offset from 0 to max_offset that's nearest to the one that's wanted. A negative
// max_offset counts as 0.
fn nearest_allowed(wanted: Int, max_offset: Int?) -> Int {
  claim is_allowed(result, max_offset)
  claim result == max(wanted, 0) or (result < wanted and is_greatest_allowed(result, max_offset))

  max(min(wanted, max_offset else wanted), 0)
}

// Returns offset if it's a stop, or else the last stop before it at which target is in sight. That
// needn't be the nearest, since a header that has yielded at offset may be pinned just before it.
fn Outline.back_to_stop(
  self,
  target: Int,
  offset: Int,
  viewport: Viewport,
  max_offset: Int?,
) -> Int {
  proved require @is_in_sight(target, offset, viewport) and is_allowed(offset, max_offset)
  claim is_stop(result, viewport, max_offset) and @is_in_sight(target, result, viewport)
  claim if is_stop(offset, viewport, max_offset) { result == offset }
  claim @is_last_stop(result, target, offset, viewport, max_offset)
  claim result > min(offset, target - viewport.cap) - viewport.step

  step = viewport.step
  if step == 1 or offset == max_offset or offset % step == 0 { return offset }

  // This can't go far, since no header covers target at 0, or from more than the cap above it.
  var stop = offset - offset % step
  while @covers(target, @layout(stop, viewport).headers, stop) {
    invariant 0 <= stop <= offset and stop % step == 0
    invariant every later in stop + 1..=offset {
      later % step != 0 or not @is_in_sight(target, later, viewport)
    }

    decreases stop

    stop -= step
  }

  stop
}

// Whether the headers reach below target. A pin that's still at its own place covers nothing.
fn Outline.covers(self, target: Int, headers: Stack, offset: Int) -> Bool {
  proved require every pin in headers.pins {
    @shown.get(pin.section) is some(section) and section.start <= offset + pin.top < section.end
  }

  claim result == @is_behind(target, headers, offset)

  headers.pins.any(
    pin => pin.is_stuck and target < offset + pin.top + @sections[pin.section].header
  )
}

// Whether a header that has left its own place reaches below position.
spec fn Outline.is_behind(self, position: Int, headers: Stack, offset: Int) -> Bool {
  any pin in headers.pins {
    pin.is_stuck
      and @shown.get(pin.section) is some(section)
      and position < offset + pin.top + section.header
  }
}

// The position isn't above the viewport, or behind a header that has left its own place.
spec fn Outline.is_in_sight(self, position: Int, offset: Int, viewport: Viewport) -> Bool {
  0 <= offset <= position <= Int.max_value()
    and not @is_behind(position, @layout(offset, viewport).headers, offset)
}

// The position isn't behind a footer or below the viewport.
spec fn Outline.is_above_footers(self, position: Int, offset: Int, viewport: Viewport) -> Bool {
  Int.min_value() <= offset <= Int.max_value()
    and position < offset + viewport.height - @layout(offset, viewport).footers.height
}

spec fn is_allowed(offset: Int, max_offset: Int?) -> Bool {
  offset >= 0 and if max_offset is some(last) { offset <= max(last, 0) }
}

spec fn is_greatest_allowed(offset: Int, max_offset: Int?) -> Bool {
  max_offset is some(last) and offset == max(last, 0)
}

spec fn is_stop(offset: Int, viewport: Viewport, max_offset: Int?) -> Bool {
  offset >= 0 and (offset % viewport.step == 0 or (max_offset is some(last) and offset == last))
}

// The offset isn't past the one that's wanted, and no stop between them has the position in sight.
spec fn Outline.is_last_stop(
  self,
  offset: Int,
  position: Int,
  wanted: Int,
  viewport: Viewport,
  max_offset: Int?,
) -> Bool {
  offset <= wanted and every later in offset + 1..=wanted {
    not (is_stop(later, viewport, max_offset) and @is_in_sight(position, later, viewport))
  }
}
