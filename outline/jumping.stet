// Finds the offset that brings a row just below the headers.

part of sticky

// Returns the offset that brings row just below the headers. If row is part of a header, that
// header is still at its own place, and may have joined the stack. If row is hidden, it's the start
// of the outermost folded section that hides it that's brought there.
//
// It's the least offset that's at rest, if any is. That means that each pinned header shows in
// full, and that row comes before the end of its section's body.
//
// Where a header that had yielded returns and the stack grows over row at once, it returns the
// offset just before that. An offset that isn't a stop goes back to one. Pass max_offset if the
// view can't scroll beyond some offset. In each case, row is then lower in the viewport, and is
// never behind a header.
//
// A negative max_offset, as for a document that's shorter than the viewport, counts as 0. So does
// a negative row.
pub fn Outline.offset_for(self, row: Row, viewport: Viewport, max_offset: Int? = none) -> Int {
  claim never panics
  claim terminates

  spec position = @position_of(max(row, 0))

  // The view can stop there, and the row isn't above it or behind a header that has left its place.
  claim is_allowed(result, max_offset) and is_stop(result, viewport, max_offset)
  claim @is_in_sight(position, result, viewport)

  // It's the exact offset, or no further back than it has to be.
  spec wanted = @exact_offset_for(position, viewport, max_offset)
  claim if is_stop(wanted, viewport, max_offset) { result == wanted }
  claim @is_last_stop(result, position, wanted, viewport, max_offset)

  // If any offset that's allowed is at rest for the row, the exact one is the least of those.
  claim every offset: Int {
    if is_allowed(offset, max_offset) and @is_at_rest(position, offset, viewport) {
      wanted <= offset and @is_at_rest(position, wanted, viewport)
    }
  }

  // A footer can cover the row only if the step is large for the viewport, or the jump was cut
  // short.
  claim @is_above_footers(position, result, viewport)
    or viewport.step > viewport.height - 2 * viewport.cap
    or is_greatest_allowed(result, max_offset)

  target: Size = @position_of(max(row, 0))
  exact = @exact_offset_for(target, viewport, max_offset)
  @back_to_stop(target, exact, viewport, max_offset)
}

// Returns the offset of a jump to a position, for a view that can stop anywhere. An offset lands if
// the headers come down to target without covering it. Three searches look for one, in turn:
//
// 1. By height. This settles nearly every target, and each one for which an offset is at rest.
// 2. By halving, for the targets that are left: those that max_offset stops the view short of,
//    those that a returning header covers at once, and those that land only under a header that's
//    sliding or about to. It always has an answer, which is the one to give if nothing lands.
// 3. While sliding, for a target in a header or at the end of a body. A sliding header may come
//    down to that at just a few offsets, such as between two footers, and halving can miss them.
fn Outline.exact_offset_for(self, target: Size, viewport: Viewport, max_offset: Int?) -> Int {
  spec stack = @layout(result, viewport).headers

  // Target isn't above the viewport, or behind a header that has left its own place.
  claim is_allowed(result, max_offset) and result <= target
  claim every pin in stack.pins {
    section = @shown[pin.section]
    result + pin.top == section.start or result + pin.top + section.header <= target
  }

  // There's no gap above target, unless scrolling any further is ruled out or would cover it.
  claim target <= result + stack.height
    or is_greatest_allowed(result, max_offset)
    or @is_behind(target, @layout(result + 1, viewport).headers, result + 1)

  // If any offset that's allowed is at rest, it's the least of those.
  claim every offset: Int {
    if is_allowed(offset, max_offset) and @is_at_rest(target, offset, viewport) {
      result <= offset and @is_at_rest(target, result, viewport)
    }
  }

  // A footer can cover target only if the cap is half of the viewport or more, or the jump was cut
  // short.
  claim target < result + viewport.height - @layout(result, viewport).footers.height
    or 2 * viewport.cap >= viewport.height
    or is_greatest_allowed(result, max_offset)

  // Any further, and target would be above the viewport.
  last: Size = nearest_allowed(target, max_offset)
  if @offset_by_height(target, viewport, last) is some(offset) { return offset }

  clear = @offset_by_halving(target, viewport, last)
  if @lands(target, clear, viewport) { return clear }
  @offset_while_sliding(target, viewport, last) else clear
}

// The stack's height depends on the offset, so this tries each height that a stack at rest could
// have. The tallest comes first, since it shows the most. If no offset is at rest, it returns the
// first that landed, under a header that's sliding or whose section is over.
fn Outline.offset_by_height(self, target: Size, viewport: Viewport, last: Size) -> Int? {
  claim if result is some(found) { found <= last and @lands(target, found, viewport) }
  claim every offset in 0..=last {
    if @is_at_rest(target, offset, viewport) {
      result is some(found) and found <= offset and @is_at_rest(target, found, viewport)
    }
  }

  around = fitting(@headers, target, target, viewport.cap)
  heights = heights_above(target, around, viewport.cap)
  prove every height in 0..=viewport.cap {
    if @is_candidate_height(target, height, viewport.cap) { heights.has(height) }
  } by {
    all = those_that_fit(@headers.items, viewport.cap)
    prove every lowest: Band? {
      height_over(target, around, lowest) == height_over(target, all, lowest)
    } by {
      same_height_over(target, around, all, lowest)
    }
  }

  prove every offset in 0..=last {
    if @is_at_rest(target, offset, viewport) { heights.has(target - offset) }
  }

  var first_landing: Int? = none
  for at, height in heights {
    invariant every offset in 0..=last {
      if @is_at_rest(target, offset, viewport) { not heights[..at].has(target - offset) }
    }

    offset = target - height
    if offset > last { continue }

    headers = @landing(target, offset, viewport) else continue
    if not @is_any_sliding_or_ended(headers, target) { return offset }
    if first_landing is none { first_landing = offset }
  }

  first_landing
}

// Returns an offset at which target isn't covered, and from which one more unit would cover it or
// pass last. There may be several, since headers come and go, and this finds any one of them.
fn Outline.offset_by_halving(self, target: Size, viewport: Viewport, last: Size) -> Int {
  claim min(target - viewport.cap, last) <= result <= last
  claim not @is_behind(target, @layout(result, viewport).headers, result)
  claim result == last or @is_behind(target, @layout(result + 1, viewport).headers, result + 1)

  // No stack is tall enough to cover target at low. At high it's covered, or can't be scrolled to.
  var low = min(target - viewport.cap, last), high = last + 1
  while high - low > 1 {
    // The prover can do without these bounds, but only by a long search.
    invariant min(target - viewport.cap, last) <= low < high <= last + 1
    invariant not @is_behind(target, @layout(low, viewport).headers, low)  // So low is safe.
    invariant high == last + 1 or @is_behind(target, @layout(high, viewport).headers, high)

    middle = low + (high - low) / 2
    is_covered = @covers(target, @layout(middle, viewport).headers, middle)
    if is_covered { high = middle } else { low = middle }
  }

  low
}

// Looks for an offset that brings target up to a stack in which a header is sliding away. A footer
// can take that header's room partway, so this tries the last offset before each change at either
// edge.
fn Outline.offset_while_sliding(self, target: Size, viewport: Viewport, last: Size) -> Int? {
  claim if result is some(offset) { offset <= last and @lands(target, offset, viewport) }

  cap = viewport.cap

  // A header is pushed only by the end of its section's body, or by another header. Starting at
  // target - 1 takes in the bodies that end just at target.
  near = fitting(@headers, target - 1, target, cap)
  if not near.any(band => target == band.limit or target < band.start + band.height) { return none }

  // No stack is taller than the cap, so only the offsets from target - cap to target can land. A
  // pile reaches at most the cap beyond its edge, so the headers that matter run to target + cap.
  at_top =
    turning_points(fitting(@headers, target - cap, target + cap, cap), cap).map(point => point - 1)

  // Positions at the bottom are negated, so at those offsets that edge is from bottom to bottom +
  // cap, and its pile reaches another cap beyond. A footer whose limit is at bottom counts too, as
  // it can arrive just after the last of them. And since these positions fall as the offset rises,
  // a turning point here is already the last offset before its change.
  bottom = -(target + viewport.height)
  at_bottom = turning_points(fitting(@footers, bottom - 1, bottom + 2 * cap, cap), cap)
    .map(point => -point - viewport.height)

  var offsets = (at_top + at_bottom + [last]).filter(it => target - cap <= it <= last)
  offsets.sort()
  offsets.dedup()
  for offset in offsets {
    if @lands(target, offset, viewport) { return offset }
  }

  none
}

// Returns the headers at this offset, if they come down to target without covering it.
fn Outline.landing(self, target: Int, offset: Int, viewport: Viewport) -> Stack? {
  headers = @layout(offset, viewport).headers
  if offset + headers.height < target or @covers(target, headers, offset) { return none }
  headers
}

fn Outline.lands(self, target: Int, offset: Int, viewport: Viewport) -> Bool {
  @landing(target, offset, viewport) is not none
}

// Whether any of the headers is sliding, or has a section whose body has ended by target.
fn Outline.is_any_sliding_or_ended(self, headers: Stack, target: Size) -> Bool {
  proved require every pin in headers.pins {
    @shown.get(pin.section) is some(section) and section.start < section.end
  }

  claim result != are_whole_and_ongoing(headers, target, @shown)

  // Rows keep their order, so finding this one saves finding the position of each body's end.
  row = @folds.row_at(target)
  prove every end in 0..=max_size {
    (row < end) == (target < rows_before(end, @sections, @folds.folded))
  } by {
    rows_between(min(row, end), max(row, end), @sections, @folds.folded)
  }

  headers.pins.any(pin => {
    section = @sections[pin.section]
    pin.visible != section.header or section.body_end() <= row
  })
}

// Returns the bands that touch first..=last and could be pinned under this cap.
fn fitting(index: Index<Band>, first: Int, last: Int, cap: Size) -> List<Band> {
  claim every band in result { index.items.has(band) and band.height <= cap }
  claim every band in index.items {
    if band.start <= last and first < band.limit and band.height <= cap { result.has(band) }
  }

  claim if are_nested(index.items) { are_nested(result) }

  var bands = index.touching(first, last)
  bands.retain(band => not band.is_too_tall(cap))
  bands
}

// The offset is at rest for the position: the headers come down to it without covering it, they all
// show in full, and it comes before the end of each one's body.
spec fn Outline.is_at_rest(self, position: Int, offset: Int, viewport: Viewport) -> Bool {
  @is_in_sight(position, offset, viewport)
    and position <= offset + @layout(offset, viewport).headers.height
    and are_whole_and_ongoing(@layout(offset, viewport).headers, position, @shown)
}

// No pin is sliding, or belongs to a section whose body has ended by position.
spec fn are_whole_and_ongoing(stack: Stack, position: Int, sections: [Section]) -> Bool {
  every pin in stack.pins {
    sections.get(pin.section) is some(section)
      and pin.visible == section.header
      and position < section.end - section.footer
  }
}
