// Stacks headers and footers against the edges of the viewport, and decides which of them yield.
//
// A footer is a header in a document that's upside down. So positions on the bottom side are
// negated, and the same code serves both.

part proofs/stacking

import ./index { Extent }
import ./sections { Section, max_size }

// The range has room for an edge of the largest viewport, at any offset that shows a section.
pub type Position = Int where -2 * max_size <= it <= 2 * max_size

pub type Side = top | bottom

// A lower rank yields first. It's the section's priority, and then how far out the section is.
pub type Rank = (Int, Int)

// A header or footer, and the stretch of the document that it may be moved along.
pub data Band { section: Size, start: Position, limit: Position, height: Size, rank: Rank }
  where 0 < height and height < limit - start <= max_size

pub Band is Extent {
  fn start(self) -> Int { @start }
  fn limit(self) -> Int { @limit }
}

// A band in a pile. It's drawn at position, and only its last `visible` units show.
pub data Placed { band: Band, position: Int, visible: Size }

// The bands that are stacked against an edge.
pub data Pile {
  placed: List<Placed> = [],  // Outermost first.
  yielded: List<Band> = [],   // Those that would be placed if their rank were high enough.
  line: Int,                  // Where ordinary content resumes.

  // The placed bands' full heights. Counting just what's visible would let a band that has yielded
  // flash back into view as it slides away.
  reserved: Size = 0,

  is_blocked: Bool = false,  // Whether it ends at a band that there was no room for.

  lowest: ProofOnly<Band?>,  // The last band to be let in.
}

// An edge of the viewport, and the bands that might reach it, in order of start. Those that are too
// tall are kept apart, so that they have no effect on a pile.
pub data Edge { position: Position, bands: List<Band>, too_tall: List<Band> = [] }

// Returns none if there's nothing to pin, or no body to pin it over.
pub fn band_of(side: Side, id: Size, section: Section, depth: Size) -> Band? {
  (start, limit, height) = match side {
    :top => (Int(section.start), section.body_end(), section.header)
    :bottom => (-section.end, -section.body_start(), section.footer)
  }

  if height == 0 or start + height >= limit { return none }
  Band { section: id, start, limit, height, rank: (section.priority, -depth) }
}

// Whether the band couldn't be placed even if it had the whole cap to itself.
pub fn Band.is_too_tall(self, cap: Size) -> Bool { @height > cap }

// Lets in one band at a time, from the highest rank, and stops at the first that doesn't fit. A
// header goes in before a footer of the same rank.
pub fn arrange(top: Edge, bottom: Edge, cap: Size) -> (Pile, Pile) {
  proved require are_nested(top.bands) and are_nested(bottom.bands)
  claim is_sound(result.0, top) and is_sound(result.1, bottom)
  claim is_complete(result.0, top) and is_complete(result.1, bottom)
  claim is_stacked(result.0, top) and is_stacked(result.1, bottom)
  claim is_whole_or_pushed(result.0, top) and is_whole_or_pushed(result.1, bottom)
  claim is_ranked(result.0) and is_ranked(result.1)
  claim is_chain(result.0) and is_chain(result.1)
  claim result.0.reserved + result.1.reserved <= cap
  claim yields_to(result.0, result.0) and yields_to(result.0, result.1)
  claim yields_to(result.1, result.0) and yields_to(result.1, result.1)
  claim (result.0.yielded.is_empty() and result.1.yielded.is_empty())
    or is_short_of_room(result.0, top, result.1, cap)
    or is_short_of_room(result.1, bottom, result.0, cap)

  var headers = pile_up(top, none, cap), footers = pile_up(bottom, none, cap)
  while not headers.is_blocked and not footers.is_blocked {
    invariant is_sound(headers, top) and is_sound(footers, bottom)
    invariant is_chain(headers) and is_chain(footers)
    invariant headers.is_blocked or is_unhindered(headers, top)
    invariant footers.is_blocked or is_unhindered(footers, bottom)
    invariant not headers.is_blocked or is_short_of_room(headers, top, footers, cap)
    invariant not footers.is_blocked or is_short_of_room(footers, bottom, headers, cap)
    decreases left_out(headers, top.bands) + left_out(footers, bottom.bands)

    header = headers.yielded.max_by(band => band.rank)
    footer = footers.yielded.max_by(band => band.rank)
    if footer is some(next) and not (header is some(rival) and rival.rank >= next.rank) {
      footers = let_in(next, footers, bottom, room: cap - headers.reserved) else break
    } else if header is some(next) {
      headers = let_in(next, headers, top, room: cap - footers.reserved) else break
    } else {
      break
    }
  }

  (headers, footers)
}

// Returns the pile with next in it, or none if that would take more than room.
fn let_in(next: Band, pile: Pile, edge: Edge, room: Size) -> Pile? {
  proved require are_nested(edge.bands) and is_unhindered(pile, edge) and is_next(next, pile, edge)
  claim (result is none) == (pile.reserved + next.height > room)
  claim if result is some(taller) {
    is_sound(taller, edge)
      and taller.reserved <= room
      and is_split_at(taller, next.rank)
      and taller.lowest == next
  }

  claim if result is some(taller) {
    is_complete(taller, edge) and is_chain(taller) and is_stacked(taller, edge)
  }

  claim if result is some(taller) { is_whole_or_pushed(taller, edge) }
  claim if result is some(taller) {
    if taller.is_blocked {
      any band in edge.bands {
        band.start == taller.line
          and band.rank >= next.rank
          and taller.reserved + band.height > room
      }
    } else {
      is_unhindered(taller, edge)
    }
  }

  // It has to fit beside the bands that are there now, or it would cut short one's sliding away.
  if pile.reserved + next.height > room { return none }

  push = push_on(next, pile, edge, room)
  proof all_are_spaced(edge.bands, next)
  taller = pile_up(edge, next, room, push)

  // A pile that stops for lack of room ends just where that band starts, so it covers none of it.
  prove every at in 0..edge.bands.size {
    if stops_at(at, taller, edge, next, room, push) { edge.bands[at].start == taller.line }
  } by {
    only_an_arrival_blocks(at, next, pile, edge, room)
  }

  // A push always ends the pile, so nothing of a lower rank is let in after one.
  prove taller.is_blocked or push == 0
  taller
}

// A band that outranks next and needs its room pushes next out as it comes up, so that the pile
// ends just where that band starts. Returns how far next has been pushed.
//
// The band may be so short that next would cover all of it, so piling them up wouldn't find it.
fn push_on(next: Band, pile: Pile, edge: Edge, room: Size) -> Size {
  proved require are_nested(edge.bands) and is_next(next, pile, edge)
  claim result < next.height
  claim result == 0 or any at in 0..edge.bands.size {
    can_evict(at, next, edge, room) and overlap_of(at, next, edge) == result
  }

  claim every at, band in edge.bands {
    if band.start >= pile.line and can_evict(at, next, edge, room) {
      overlap_of(at, next, edge) <= result
    }
  }

  proof all_are_spaced(edge.bands, next)

  first = edge.bands.partition_point(band => band.start < pile.line)
  if not edge.bands[first..].any(band => band.rank > next.rank) { return 0 }

  heights = heights_around(edge.bands, next)
  for at in first..edge.bands.size {
    band = edge.bands[at]
    if band.rank <= next.rank { continue }

    overlap = edge.position + heights[at] - band.start
    if overlap < 0 or band.start >= next.limit { break }
    if overlap < next.height and heights[at] + band.height > room { return overlap }
  }

  0
}

// For each band, adds up those around it that rank with lowest or above.
fn heights_around(bands: [Band], lowest: Band) -> List<Int> {
  proved require are_nested(bands)
  claim result.size == bands.size
  claim every at, height in result {
    height == above(at, bands, lowest) and height <= 4 * max_size
  }

  var heights = List<Int>(), open = List<Band>(), total = 0
  for at, band in bands {
    invariant heights.size == at and total == open.sum(it => it.height) and total <= 8 * max_size
    invariant every i, height in heights {
      height == above(i, bands, lowest) and height <= 4 * max_size
    }

    invariant every it in open { bands[..at].has(it) and is_let_in(it, lowest) }
    invariant every j in 0..open.size {
      every i in 0..j { open[j].limit <= open[i].limit }
    }

    invariant every j in at..bands.size {
      height_past(bands[j].start, open, lowest) == height_past(bands[j].start, bands[..at], lowest)
    }

    while open.last() is some(last) and last.limit <= band.start {
      invariant total == open.sum(it => it.height) and total <= 8 * max_size
      invariant every it in open { bands[..at].has(it) and is_let_in(it, lowest) }
      invariant every j in 0..open.size {
        every i in 0..j { open[j].limit <= open[i].limit }
      }

      invariant every j in at..bands.size {
        height_past(bands[j].start, open, lowest)
          == height_past(bands[j].start, bands[..at], lowest)
      }

      total -= last.height
      _ = open.pop()
    }

    prove total == height_past(band.start, open, lowest)
    prove total == above(at, bands, lowest)

    // Nested bands don't overlap, so they can't add up to more than the document.
    proof fit_between(-2 * max_size, 0, at, bands, lowest)
    heights.push(total)
    if band.rank >= lowest.rank {
      open.push(band)
      total += band.height
    }
  }

  heights
}

// Places each band whose section is passing under the ones before it, if it ranks with lowest or
// above, until one doesn't fit in room. Lowest itself is moved back by push.
fn pile_up(edge: Edge, lowest: Band?, room: Size, push: Size = 0) -> Pile {
  require if lowest is some(last) { push < last.height }
  proved require are_nested(edge.bands) and can_push(edge, lowest, push)
  claim is_sound(result, edge) and result.reserved <= room
  claim if lowest is some(last) {
    is_split_at(result, last.rank)
  } else {
    result.placed.is_empty() and result.reserved == 0
  }

  claim is_stacked(result, edge)
  claim every it in result.placed { is_whole_or_leaving(it) or (push > 0 and lowest == it.band) }
  claim is_chain(result) and result.lowest == lowest
  claim if result.is_blocked {
    any at in 0..edge.bands.size { stops_at(at, result, edge, lowest, room, push) }
  } else {
    is_complete(result, edge)
      and every at in 0..edge.bands.size { is_settled(at, result, edge, lowest, push) }
  }

  proof all_are_spaced(edge.bands, lowest)

  var pile = Pile { line: edge.position, lowest: proof_only(lowest) }
  for at, band in edge.bands {
    invariant not pile.is_blocked and is_stacked(pile, edge) and pile.yielded.size <= at
    invariant pile.reserved == height_past(pile.line, edge.bands[..at], lowest)
    invariant pile.line == edge.position + pile.reserved - push_before(at, edge, lowest, push)
    invariant every i in 0..at {
      edge.bands[i].start <= slot(i, edge, lowest, push) and is_settled(i, pile, edge, lowest, push)
    }

    invariant every i in 0..at { isnt_missed(edge.bands[i], pile) }
    invariant every it in pile.yielded {
      edge.bands[..at].has(it) and it.start <= pile.line < it.limit
    }

    invariant every it in pile.placed {
      edge.bands[..at].has(it.band) and it.band.start <= pile.line < it.band.limit
    }

    proof fewer_are_past(
      min(band.start, pile.line),
      max(band.start, pile.line),
      edge.bands[..at],
      lowest,
    )
    prove above(at, edge.bands, lowest) == height_past(band.start, edge.bands[..at], lowest)

    if band.start > pile.line { break }
    if band.limit <= pile.line { continue }
    if not (lowest is some(last) and band.rank >= last.rank) {
      pile.yielded.push(band)
      continue
    }

    if pile.reserved + band.height > room {
      pile.is_blocked = true
      break
    }

    position = band.nearest_position(if lowest == band { pile.line - push } else { pile.line })
    proof fewer_are_past(pile.line, position + band.height, edge.bands[..at], lowest)
    pile.placed.push(Placed { band, position, visible: position + band.height - pile.line })
    pile.line = position + band.height
    pile.reserved += band.height

    // Whatever comes next is pushing this band out, and doesn't join the pile until it's gone.
    if pile.line == band.limit { break }
  }

  pile
}

// A band stays in its section, so the section's end pushes it back, under the one before it.
fn Band.nearest_position(self, wanted: Int) -> Int { wanted.clamp(@start, @limit - @height) }

// Returns the bands that have yielded, with those too tall that the pile has come to, outermost
// first.
pub fn all_yielded(pile: Pile, edge: Edge) -> List<Band> {
  proved require pile.yielded.size + edge.too_tall.size <= 1 << 48  // So one list can hold them.
  claim every band in result {
    pile.yielded.has(band) or (edge.too_tall.has(band) and is_passed_over(band, pile))
  }

  claim every band in pile.yielded { result.has(band) }
  claim every band in edge.too_tall { not is_passed_over(band, pile) or result.has(band) }

  // While a band slides away, the pile is still in those that end with it, and not yet in the next.
  position = if pile.placed.last() is some(last) and last.band.limit == pile.line {
    Int(last.band.start)
  } else {
    pile.line
  }

  var bands = pile.yielded + edge.too_tall.filter(band => band.start <= position < band.limit)
  bands.sort_by_int(band => band.start)
  bands
}

// Returns each height that a pile which ends at position could have, if nothing in it is sliding.
// They are tallest first, and the last is 0. A band that position cuts through counts only as far
// as position.
pub fn heights_above(position: Position, bands: [Band], cap: Size) -> List<Size> {
  claim every height in result { height <= cap }
  claim every j in 0..result.size {
    every i in 0..j { result[j] <= result[i] }
  }

  claim every lowest: Band? {
    height_over(position, bands, lowest) > cap
      or any height in result { height == height_over(position, bands, lowest) }
  }

  around = bands.filter(band => band.start < position < band.limit).sorted_by(band => band.rank)
  var heights: List<Size> = [0], total = 0
  for at, band in reverse around {
    invariant total == around[at..].sum(it => part_above(position, it))
    invariant heights.is_sorted() and every height in heights { height <= total }
    invariant every first in at..=around.size {
      any height in heights {
        height == around[first..].sum(it => part_above(position, it))
      }
    }

    proof more_are_taller(position, around, at)
    total += min(band.height, position - band.start)
    if total > cap { break }
    heights.push(total)
  }

  prove every first in 0..=around.size {
    sum = around[first..].sum(it => part_above(position, it))
    sum > cap or any height in heights { height == sum }
  }

  prove every lowest: Band? {
    height_over(position, bands, lowest) > cap
      or any height in heights { height == height_over(position, bands, lowest) }
  } by {
    last_few_are_over(position, bands, around, lowest)
  }

  heights.reversed()
}

// Returns each position of an edge at which a pile could just have reached a band, or just be done
// with one. From one of these to the next, a pile has the same bands.
pub fn turning_points(bands: [Band], cap: Size) -> List<Int> {
  // For each band that's still open, its limit, and the best ranked of it and those around it.
  // Keeping only as many as the cap could hold stops the work growing as the square of the depth.
  var open = List<(Position, List<Band>)>(), points = List<Int>()
  for band in bands {
    while open.last() is some((limit, _)) and limit <= band.start { _ = open.pop() }

    var around = if open.last() is some((_, best)) { copy best } else { List<Band>() }
    heights = heights_above(band.start, around, cap)
    for height in heights { points.extend([band.start - height, band.limit - height]) }

    around.push(band)
    around.sort_by(it => it.rank)
    open.push((band.limit, copy around.last_items(heights.size + 1)))
  }

  points
}

// The bands are in order of start, and each is past or inside any that comes before it.
pub spec fn are_nested(bands: [Band]) -> Bool {
  every j in 0..bands.size {
    every i in 0..j { precedes(bands[i], bands[j]) }
  }
}

pub spec fn those_that_fit(bands: [Band], cap: Size) -> [Band] {
  claim if are_nested(bands) { are_nested(result) }

  bands.filter(band => band.height <= cap)
}

// The band is around the one that's sliding away, or else around the pile's line.
pub spec fn is_passed_over(band: Band, pile: Pile) -> Bool {
  if pile.placed.last() is some(last) and last.band.limit == pile.line {
    return band.start <= last.band.start < band.limit
  }

  band.start <= pile.line < band.limit
}

// The bands would be nested if they were sorted.
pub spec fn can_nest(bands: [Band]) -> Bool {
  every j in 0..bands.size {
    every i in 0..j { precedes(bands[i], bands[j]) or precedes(bands[j], bands[i]) }
  }
}

pub spec fn precedes(a: Band, b: Band) -> Bool {
  a.limit <= b.start or (a.start + a.height <= b.start and b.limit <= a.limit and a.rank != b.rank)
}

// Each placed band is in its own section, and ends between the edge and the pile's line.
pub spec fn is_sound(pile: Pile, edge: Edge) -> Bool {
  0 <= pile.line - edge.position <= pile.reserved
    and pile.yielded.size <= edge.bands.size
    and (every band in pile.yielded { edge.bands.has(band) })
    and every placed in pile.placed {
      edge.bands.has(placed.band)
        and placed.band.start <= placed.position <= placed.band.limit - placed.band.height
        and edge.position < placed.position + placed.band.height <= pile.line
    }
}

// Each band that the pile's line cuts through is placed or has yielded.
pub spec fn is_complete(pile: Pile, edge: Edge) -> Bool {
  every band in edge.bands { isnt_missed(band, pile) }
}

spec fn isnt_missed(band: Band, pile: Pile) -> Bool {
  not (band.start < pile.line < band.limit)
    or pile.yielded.has(band)
    or any placed in pile.placed { placed.band == band }
}

// Each band that's placed or has yielded is at the pile's line, and none is over before another
// starts.
pub spec fn is_chain(pile: Pile) -> Bool {
  (every it in pile.placed { it.band.start <= pile.line <= it.band.limit })
    and every band in pile.yielded {
      band.start <= pile.line <= band.limit
        and every other in pile.yielded { other.start < band.limit }
    }
}

// The placed bands run from the edge to the line with no gaps, each inside the one before.
pub spec fn is_stacked(pile: Pile, edge: Edge) -> Bool {
  pile.reserved == pile.placed.sum(placed => placed.band.height)
    and pile.line == line_after(pile.placed.size, pile, edge)
    and every at, placed in pile.placed {
      0 < placed.visible <= placed.band.height
        and line_after(at + 1, pile, edge) == line_after(at, pile, edge) + placed.visible
        and (at == 0
          or (pile.placed[at - 1].band.start < placed.band.start < pile.placed[at - 1].band.limit))
    }
}

spec fn line_after(count: Int, pile: Pile, edge: Edge) -> Int {
  placed = pile.placed.get(count - 1) else return edge.position
  placed.position + placed.band.height
}

// A placed band is cut short only by its own limit, or by one of no lower rank at the pile's line.
pub spec fn is_whole_or_pushed(pile: Pile, edge: Edge) -> Bool {
  every placed in pile.placed {
    is_whole_or_leaving(placed)
      or any band in edge.bands { band.start == pile.line and band.rank >= placed.band.rank }
  }
}

spec fn is_whole_or_leaving(placed: Placed) -> Bool {
  placed.visible == placed.band.height or placed.position + placed.band.height == placed.band.limit
}

// A band that has yielded or is touching the pile wouldn't fit, and none that has yielded outranks
// it.
pub spec fn is_short_of_room(pile: Pile, edge: Edge, other: Pile, cap: Size) -> Bool {
  any band in edge.bands {
    (pile.yielded.has(band) or band.start == pile.line)
      and pile.reserved + other.reserved + band.height > cap
      and (every it in pile.yielded { it.rank <= band.rank })
      and every it in other.yielded { it.rank <= band.rank }
  }
}

// What's placed is just what ranks with the pile's lowest band or above.
pub spec fn is_ranked(pile: Pile) -> Bool {
  (every band in pile.yielded { not is_let_in(band, pile.lowest) })
    and every placed in pile.placed { is_let_in(placed.band, pile.lowest) }
}

// Adds up the bands around position that rank with lowest or above, as far as position.
pub spec fn height_over(position: Int, bands: [Band], lowest: Band?) -> Int {
  bands.filter(band => is_over(band, position, lowest)).sum(band => part_above(position, band))
}

spec fn is_over(band: Band, position: Int, lowest: Band?) -> Bool {
  band.start < position < band.limit and is_let_in(band, lowest)
}

spec fn part_above(position: Int, band: Band) -> Int { min(band.height, position - band.start) }

// Nothing that has yielded in one pile has a higher priority than something placed in the other.
pub spec fn yields_to(one: Pile, other: Pile) -> Bool {
  every band in one.yielded {
    every placed in other.placed { band.rank.0 <= placed.band.rank.0 }
  }
}

spec fn is_split_at(pile: Pile, rank: Rank) -> Bool {
  (every band in pile.yielded { band.rank < rank })
    and every placed in pile.placed { placed.band.rank >= rank }
}

// Counts the bands whose rank hasn't been let in yet, which is why `arrange` ends.
spec fn left_out(pile: Pile, bands: [Band]) -> Int {
  bands.count(band => any other in pile.yielded { band.rank <= other.rank })
}
