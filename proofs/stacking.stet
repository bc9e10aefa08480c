// Shows that a pile misses nothing.
//
// A band's slot is where the pile would have got to on coming to it, which is the edge plus the
// bands around it that are let in. A band wants a place just when its slot is in its stretch. Slots
// depend only on the bands, so they let a proof compare one pile with another.

part of stacking

spec fn is_let_in(band: Band, lowest: Band?) -> Bool {
  lowest is some(last) and band.rank >= last.rank
}

// Adds up the bands that are let in, and aren't over at position.
spec fn height_past(position: Int, bands: [Band], lowest: Band?) -> Int {
  claim result >= 0

  bands.sum(band => if is_let_in(band, lowest) and position < band.limit { band.height } else { 0 })
}

// Adds up the bands that are let in around the one at `at`.
spec fn above(at: Int, bands: [Band], lowest: Band?) -> Int {
  opaque

  claim result >= 0

  band = bands.get(at) else return 0
  height_past(band.start, bands[..at], lowest)
}

spec fn slot(at: Int, edge: Edge, lowest: Band?, push: Int) -> Int {
  edge.position + above(at, edge.bands, lowest) - push_before(at, edge, lowest, push)
}

spec fn push_before(at: Int, edge: Edge, lowest: Band?, push: Int) -> Int {
  if any i in 0..min(at, edge.bands.size) { lowest == edge.bands[i] } { push } else { 0 }
}

// Lowest is in the pile, and can be pushed this far without leaving its section.
spec fn can_push(edge: Edge, lowest: Band?, push: Int) -> Bool {
  push == 0 or any at, band in edge.bands {
    lowest == band
      and band.start + push <= edge.position + above(at, edge.bands, lowest) < band.limit
  }
}

// If the band at `at` wants a place, the pile has room reserved for it, or lists it as yielded.
spec fn is_settled(at: Int, pile: Pile, edge: Edge, lowest: Band?, push: Int) -> Bool {
  band = edge.bands.get(at) else return false
  line = slot(at, edge, lowest, push)
  if line < band.start { return pile.line <= band.start }
  if line >= band.limit { return true }
  if is_let_in(band, lowest) {
    return above(at, edge.bands, lowest) + band.height <= pile.reserved
  }

  pile.yielded.has(band) and above(at, edge.bands, lowest) <= pile.reserved
}

// The pile came to the band at `at`, and had no room for it.
spec fn stops_at(at: Int, pile: Pile, edge: Edge, lowest: Band?, room: Int, push: Int) -> Bool {
  band = edge.bands.get(at) else return false
  is_let_in(band, lowest)
    and band.start <= pile.line < band.limit
    and pile.line == slot(at, edge, lowest, push)
    and pile.reserved == above(at, edge.bands, lowest)
    and pile.reserved + band.height > room
    and (push_before(at, edge, lowest, push) == 0
      or (lowest is some(last) and band.start < last.limit))
    and every other in edge.bands { other.start >= band.start or isnt_missed(other, pile) }
}

// The bands around a later band fit between an earlier one and it. So slots rise more slowly than
// starts do.
spec fn are_spaced(first: Int, second: Int, bands: [Band], lowest: Band?) -> Bool {
  a = bands.get(first) else return false
  b = bands.get(second) else return false
  rise = above(second, bands, lowest) - above(first, bands, lowest)
  if a.limit <= b.start { return rise <= b.start - a.limit }
  rise <= b.start - a.start and rise >= if is_let_in(a, lowest) { a.height } else { 0 }
}

proof fn all_are_spaced(bands: [Band], lowest: Band?) {
  require are_nested(bands)
  claim every second in 0..bands.size {
    every first in 0..second { are_spaced(first, second, bands, lowest) }
  } by {
    two_are_spaced(first, second, bands, lowest)
  }
}

proof fn two_are_spaced(first: Int, second: Int, bands: [Band], lowest: Band?) {
  require are_nested(bands), 0 <= first < second < bands.size
  claim are_spaced(first, second, bands, lowest)

  a = bands[first]
  b = bands[second]
  fit_between(if a.limit <= b.start { a.limit } else { a.start }, first, second, bands, lowest)
}

// The bands from first on that are around the one at second don't overlap, and start at position or
// later.
proof fn fit_between(position: Int, first: Int, second: Int, bands: [Band], lowest: Band?) {
  require are_nested(bands), 0 <= first <= second < bands.size, position <= bands[second].start
  require every i in first..second {
    bands[i].limit <= bands[second].start or position <= bands[i].start
  }

  decreases second - first
  claim height_past(bands[second].start, bands[..second], lowest)
    <= height_past(bands[second].start, bands[..first], lowest) + bands[second].start - position

  if first < second {
    band = bands[first]
    next_position = if band.limit > bands[second].start {
      band.start + band.height
    } else {
      position
    }

    fit_between(next_position, first + 1, second, bands, lowest)
  }
}

proof fn fewer_are_past(position: Int, later: Int, bands: [Band], lowest: Band?) {
  require position <= later
  claim height_past(later, bands, lowest) <= height_past(position, bands, lowest)
  claim if every band in bands { not (position < band.limit <= later) } {
    height_past(later, bands, lowest) == height_past(position, bands, lowest)
  }
}

// Nothing in the pile is being pushed by an arriving band, and it has all the bands that it should.
spec fn is_unhindered(pile: Pile, edge: Edge) -> Bool {
  (every at in 0..edge.bands.size { is_settled(at, pile, edge, pile.lowest, 0) })
    and every band in pile.yielded { not is_let_in(band, pile.lowest) }
}

// Next has the highest rank of those that have yielded.
spec fn is_next(next: Band, pile: Pile, edge: Edge) -> Bool {
  edge.bands.has(next)
    and pile.yielded.has(next)
    and next.start <= pile.line
    and every band in pile.yielded { band == next or band.rank < next.rank }
}

// How far the pile would reach into the band at `at` if next were let in, and not pushed.
spec fn overlap_of(at: Int, next: Band, edge: Edge) -> Int {
  band = edge.bands.get(at) else return 0
  edge.position + above(at, edge.bands, next) - band.start
}

// The band at `at` is inside next, needs its room, and would still be on its way up without it.
spec fn can_evict(at: Int, next: Band, edge: Edge, room: Int) -> Bool {
  band = edge.bands.get(at) else return false
  next.start < band.start < next.limit
    and band.rank > next.rank
    and above(at, edge.bands, next) + band.height > room
    and overlap_of(at, next, edge) < next.height
}

// What's around the band at `at` once next is let in, apart from next itself.
spec fn above_but_for(next: Band, at: Int, bands: [Band]) -> Int {
  band = bands.get(at) else return 0
  above(at, bands, next) - if next.start < band.start < next.limit { next.height } else { 0 }
}

// If a band would want a place even without next, then the pile has already dealt with it.
proof fn is_known_already(at: Int, next: Band, pile: Pile, edge: Edge) {
  require are_nested(edge.bands), is_unhindered(pile, edge), is_next(next, pile, edge)
  require 0 <= at < edge.bands.size
  decreases at

  spec bands = edge.bands
  spec without = above_but_for(next, at, bands)

  claim without >= above(at, bands, pile.lowest)
  claim if bands[at].start <= edge.position + without < bands[at].limit {
    without == above(at, bands, pile.lowest)
  }

  all_are_spaced(bands, next)

  // Another band that came in around it would have been listed as yielded, and would outrank next.
  if bands[at].start <= edge.position + without < bands[at].limit {
    prove every i in 0..at {
      if bands[at].start < bands[i].limit and bands[i] != next and is_let_in(bands[i], next) {
        is_let_in(bands[i], pile.lowest)
      }
    } by {
      is_known_already(i, next, pile, edge)
      prove bands[i].start <= edge.position + above_but_for(next, i, bands) < bands[i].limit
      prove is_settled(i, pile, edge, pile.lowest, 0)
    }
  }
}

// So if next fits beside the pile, whatever stops the taller pile is a band that's pushing next
// out.
proof fn only_an_arrival_blocks(at: Int, next: Band, pile: Pile, edge: Edge, room: Int) {
  require are_nested(edge.bands), is_unhindered(pile, edge), is_next(next, pile, edge)
  require pile.reserved + next.height <= room, 0 <= at < edge.bands.size

  spec band = edge.bands[at]

  require is_let_in(band, next), above(at, edge.bands, next) + band.height > room
  require overlap_of(at, next, edge) >= 0
  require edge.position + above_but_for(next, at, edge.bands) < band.limit

  claim can_evict(at, next, edge, room) and band.start >= pile.line

  is_known_already(at, next, pile, edge)
}

// As far as position, a pile that has nothing sliding is as tall as the bands around position that
// are let in. It may go on past position, with bands that are still at their own places.
pub proof fn whole_pile_adds_up(position: Int, pile: Pile, edge: Edge) {
  require are_nested(edge.bands), is_sound(pile, edge), is_stacked(pile, edge)
  require is_complete(pile, edge), is_ranked(pile), is_chain(pile)
  require edge.position <= position <= pile.line
  require every it in pile.placed { is_whole_and_clear_of(position, it) }
  claim position - edge.position == height_over(position, edge.bands, pile.lowest)

  bands = pile.placed.map(it => it.band)
  stack_up(position, pile.placed.size, pile, edge)

  // If the pile goes on past position, then position is in a placed band, and whatever is around it
  // is too.
  prove every band in edge.bands {
    if band.start < position < band.limit { pile.line < band.limit }
  } by {
    if position < pile.line {
      last = pile.placed[pile.placed.size - 1]
      prove last.band.start < pile.line < last.band.limit
      prove every it in pile.placed { pile.line < it.band.limit }
    }
  }

  same_height_over(position, bands, edge.bands, pile.lowest)
  prove height_over(position, bands, pile.lowest)
    == bands.sum(band => max(part_above(position, band), 0))
}

// The band shows in full, isn't over at position, and doesn't cover it.
spec fn is_whole_and_clear_of(position: Int, placed: Placed) -> Bool {
  placed.visible == placed.band.height
    and position < placed.band.limit
    and (placed.position == placed.band.start or placed.position + placed.band.height <= position)
}

proof fn stack_up(position: Int, count: Int, pile: Pile, edge: Edge) {
  require is_stacked(pile, edge), 0 <= count <= pile.placed.size, edge.position <= position
  require every it in pile.placed {
    is_whole_and_clear_of(position, it) and it.band.start <= it.position
  }

  claim min(position, line_after(count, pile, edge))
    == edge.position + pile.placed[..count].sum(it => max(part_above(position, it.band), 0))
  claim if position < line_after(count, pile, edge) {
    any it in pile.placed { it.band.start <= position < it.band.start + it.band.height }
  }

  claim every j in 0..count {
    every i in 0..j { pile.placed[i].band.start < pile.placed[j].band.start }
  }

  if count > 0 { stack_up(position, count - 1, pile, edge) }
}

// Two lists in order of start give the same height if they agree on which bands are over position.
pub proof fn same_height_over(position: Int, a: [Band], b: [Band], lowest: Band?) {
  require every j in 0..a.size {
    every i in 0..j { a[i].start < a[j].start }
  }

  require are_nested(b)
  require every band in a { b.has(band) }
  require every band in b { not is_over(band, position, lowest) or a.has(band) }
  claim height_over(position, a, lowest) == height_over(position, b, lowest)

  same_members_sorted(
    a.filter(band => is_over(band, position, lowest)),
    b.filter(band => is_over(band, position, lowest)),
    (one, other) => one.start < other.start,
  )
}

// In a list that's in order of rank, the bands that are let in are the last few.
proof fn last_few_are_over(position: Int, bands: [Band], around: [Band], lowest: Band?) {
  require is_permutation(around, bands.filter(band => band.start < position < band.limit))
  require every j in 0..around.size {
    every i in 0..j { around[i].rank <= around[j].rank }
  }

  claim any first in 0..=around.size {
    height_over(position, bands, lowest) == around[first..].sum(band => part_above(position, band))
  }

  first = around.find_where(band => is_let_in(band, lowest)) else around.size
  prove height_over(position, bands, lowest) == height_over(position, around, lowest)
  prove height_over(position, around[..first], lowest) == 0
  prove height_over(position, around[first..], lowest)
    == around[first..].sum(band => part_above(position, band))
  prove height_over(position, around, lowest)
    == around[first..].sum(band => part_above(position, band))
}

proof fn more_are_taller(position: Int, around: [Band], at: Int) {
  require 0 <= at <= around.size, every band in around { band.start < position }
  decreases at
  claim every first in 0..=at {
    around[first..].sum(it => part_above(position, it))
      >= around[at..].sum(it => part_above(position, it))
  }

  if at > 0 { more_are_taller(position, around, at - 1) }
}
