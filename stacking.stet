// Stacks headers and footers against the edges of the viewport, and decides which of them yield.
//
// A footer is a header in a document that's upside down. So positions on the bottom side are
// negated, and the same code serves both.

import ./sections { Section }

// The range has room for an edge of the largest viewport, at any offset that shows a section.
pub type Position = Int where -(1 << 57) <= it <= 1 << 57

pub type Side = top | bottom

// A lower rank yields first. It's the section's priority, and then how far out the section is.
pub type Rank = (Int, Int)

// A header or footer, and the stretch of the document that it may be moved along.
pub data Band { section: Size, start: Position, limit: Position, height: Size, rank: Rank }
  where 0 < height and height < limit - start <= 1 << 56

// A band in a pile. It's drawn at position, and only its last `visible` units show.
pub data Placed { band: Band, position: Int, visible: Size }

// The bands that are stacked against an edge.
pub data Pile {
  placed: List<Placed> = [],  // Outermost first.
  yielded: List<Band> = [],   // Those that would be placed if their rank were high enough.
  line: Int,                  // Where ordinary content resumes.

  // The placed bands' full heights. Counting just what's visible would let a band that has yielded
  // flash back into view as it slides away.
  reserved: Size = 0,

  is_blocked: Bool = false,  // Whether it ends at a band that there was no room for.
}

// An edge of the viewport, and the bands that might reach it, in order of start.
pub data Edge { position: Position, bands: List<Band> }

// Returns none if there's nothing to pin, or no body to pin it over.
pub fn band_of(side: Side, id: Size, section: Section, depth: Size) -> Band? {
  (start, limit, height) = match side {
    :top => (Int(section.start), section.body_end(), section.header)
    :bottom => (-section.end, -section.body_start(), section.footer)
  }

  if height == 0 or start + height >= limit { return none }
  Band { section: id, start, limit, height, rank: (section.priority, -depth) }
}

// Lets in one band at a time, from the highest rank, and stops at the first that doesn't fit. A
// header goes in before a footer of the same rank.
pub fn arrange(top: Edge, bottom: Edge, cap: Size) -> (Pile, Pile) {
  proved require are_nested(top.bands) and are_nested(bottom.bands)
  claim is_sound(result.0, top) and is_sound(result.1, bottom)
  claim result.0.reserved + result.1.reserved <= cap
  claim yields_to(result.0, result.0) and yields_to(result.0, result.1)
  claim yields_to(result.1, result.0) and yields_to(result.1, result.1)

  var headers = pile_up(top, none, cap), footers = pile_up(bottom, none, cap)
  while not headers.is_blocked and not footers.is_blocked {
    invariant is_sound(headers, top) and is_sound(footers, bottom)
    decreases left_out(headers, top.bands) + left_out(footers, bottom.bands)

    header = headers.yielded.max_by(band => band.rank)
    footer = footers.yielded.max_by(band => band.rank)
    if footer is some(next) and not (header is some(rival) and rival.rank >= next.rank) {
      footers = let_in(next, footers, bottom, room: cap - headers.reserved) else break
    } else if header is some(next) {
      headers = let_in(next, headers, top, room: cap - footers.reserved) else break
    } else {
      break
    }
  }

  (headers, footers)
}

// Returns the pile with next in it, or none if that would take more than room.
fn let_in(next: Band, pile: Pile, edge: Edge, room: Size) -> Pile? {
  proved require are_nested(edge.bands)
  claim if result is some(taller) {
    is_sound(taller, edge) and taller.reserved <= room and is_split_at(taller, next.rank)
  }

  // It has to fit beside the bands that are there now, or it would cut short one's sliding away.
  if pile.reserved + next.height > room { return none }
  pile_up(edge, next, room, push: push_on(next, pile, edge, room))
}

// A band that outranks next and needs its room pushes next out as it comes up, so that the pile
// ends just where that band starts. Returns how far next has been pushed.
//
// The band may be so short that next would cover all of it, so piling them up wouldn't find it.
fn push_on(next: Band, pile: Pile, edge: Edge, room: Size) -> Size {
  proved require are_nested(edge.bands)
  claim result < next.height

  for band in edge.bands[edge.bands.partition_point(band => band.start < pile.line)..] {
    if band.rank <= next.rank { continue }

    above = height_around(band.start, edge.bands, next.rank)
    overlap = edge.position + above - band.start
    if overlap < 0 or band.start >= next.limit { break }
    if overlap < next.height and above + band.height > room { return overlap }
  }

  0
}

// Adds up the bands around row that have at least this rank.
fn height_around(row: Int, bands: [Band], rank: Rank) -> Int {
  proved require are_nested(bands)
  claim 0 <= result <= 1 << 59

  var total = 0
  for at, band in bands {
    // Nested bands don't overlap, so they can't add up to more than the document.
    invariant 0 <= total <= 1 << 59
    invariant every i in at..bands.size {
      bands[i].start >= row or total <= bands[i].start + (1 << 57)
    }

    if band.rank >= rank and band.start < row < band.limit { total += band.height }
  }

  total
}

// Places each band whose section is passing under the ones before it, if it ranks with lowest or
// above, until one doesn't fit in room. Lowest itself is moved back by push.
fn pile_up(edge: Edge, lowest: Band?, room: Size, push: Size = 0) -> Pile {
  require if lowest is some(last) { push < last.height }
  claim is_sound(result, edge) and result.reserved <= room
  claim if lowest is some(last) {
    is_split_at(result, last.rank)
  } else {
    result.placed.is_empty() and result.reserved == 0
  }

  var pile = Pile { line: edge.position }
  for band in edge.bands {
    if band.start > pile.line { break }
    if band.limit <= pile.line { continue }
    if not (lowest is some(last) and band.rank >= last.rank) {
      pile.yielded.push(band)
      continue
    }

    if pile.reserved + band.height > room {
      pile.is_blocked = true
      break
    }

    position = band.nearest_position(if lowest == band { pile.line - push } else { pile.line })
    pile.placed.push(Placed { band, position, visible: position + band.height - pile.line })
    pile.line = position + band.height
    pile.reserved += band.height

    // Whatever comes next is pushing this band out, and doesn't join the pile until it's gone.
    if pile.line == band.limit { break }
  }

  pile
}

// A band stays in its section, so the section's end pushes it back, under the one before it.
fn Band.nearest_position(self, wanted: Int) -> Int { wanted.clamp(@start, @limit - @height) }

// Returns each height that a pile which ends at row could have, if nothing in it is sliding. They
// are tallest first, and the last is 0. A band that row cuts through counts only as far as row.
pub fn heights_above(row: Position, bands: [Band], cap: Size) -> List<Size> {
  around = bands.filter(band => band.start < row < band.limit).sorted_by(band => band.rank)
  var heights: List<Size> = [0], total = 0
  for band in reverse around {
    total += min(band.height, row - band.start)
    if total > cap { break }
    heights.push(total)
  }

  heights.reversed()
}

// Returns each position of an edge at which a pile could just have reached a band, or just be done
// with one. From one of these to the next, a pile has the same bands.
pub fn turning_points(bands: [Band], cap: Size) -> List<Int> {
  // For each band that's still open, its limit, and the best ranked of it and those around it.
  // Keeping only as many as the cap could hold stops the work growing as the square of the depth.
  var open = List<(Position, List<Band>)>(), points = List<Int>()
  for band in bands {
    while open.last() is some((limit, _)) and limit <= band.start { _ = open.pop() }

    var around = if open.last() is some((_, best)) { copy best } else { List<Band>() }
    heights = heights_above(band.start, around, cap)
    for height in heights { points.extend([band.start - height, band.limit - height]) }

    around.push(band)
    around.sort_by(it => it.rank)
    open.push((band.limit, copy around.last_items(heights.size + 1)))
  }

  points
}

// The bands are in order of start, and each is past or inside any that comes before it.
pub spec fn are_nested(bands: [Band]) -> Bool {
  every j in 0..bands.size {
    every i in 0..j { precedes(bands[i], bands[j]) }
  }
}

// The bands would be nested if they were sorted.
pub spec fn can_nest(bands: [Band]) -> Bool {
  every j in 0..bands.size {
    every i in 0..j { precedes(bands[i], bands[j]) or precedes(bands[j], bands[i]) }
  }
}

pub spec fn precedes(a: Band, b: Band) -> Bool {
  a.limit <= b.start or (a.start + a.height <= b.start and b.limit <= a.limit and a.rank != b.rank)
}

// Each placed band is in its own section, and ends between the edge and the pile's line.
pub spec fn is_sound(pile: Pile, edge: Edge) -> Bool {
  0 <= pile.line - edge.position <= pile.reserved
    and (every band in pile.yielded { edge.bands.has(band) })
    and every placed in pile.placed {
      edge.bands.has(placed.band)
        and placed.band.start <= placed.position <= placed.band.limit - placed.band.height
        and edge.position < placed.position + placed.band.height <= pile.line
    }
}

// Nothing that has yielded in one pile has a higher priority than something placed in the other.
pub spec fn yields_to(one: Pile, other: Pile) -> Bool {
  every band in one.yielded {
    every placed in other.placed { band.rank.0 <= placed.band.rank.0 }
  }
}

spec fn is_split_at(pile: Pile, rank: Rank) -> Bool {
  (every band in pile.yielded { band.rank < rank })
    and every placed in pile.placed { placed.band.rank >= rank }
}

// Counts the bands whose rank hasn't been let in yet, which is why `arrange` ends.
spec fn left_out(pile: Pile, bands: [Band]) -> Int {
  bands.count(band => any other in pile.yielded { band.rank <= other.rank })
}
