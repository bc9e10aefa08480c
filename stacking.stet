// Stacks headers against the top of the viewport, and decides which of them yield.

import ./sections { Section }

// A lower rank yields first. It's the section's priority, and then how far out the section is.
pub type Rank = (Int, Int)

// A header, and the stretch of the document that it may be moved along.
pub data Band { section: Size, start: Int, limit: Int, height: Size, rank: Rank }

// A band in a pile. It's drawn at position, and only its last `visible` units show.
pub data Placed { band: Band, position: Int, visible: Size }

// The bands that are stacked against an edge.
pub data Pile {
  placed: List<Placed> = [],  // Outermost first.
  yielded: List<Band> = [],   // Those that would be placed if their rank were high enough.
  line: Int,                  // Where ordinary content resumes.

  // The placed bands' full heights. Counting just what's visible would let a band that has yielded
  // flash back into view as it slides away.
  reserved: Int = 0,
}

// Returns none if there's nothing to pin, or no body to pin it over.
pub fn band_of(id: Size, section: Section, depth: Size) -> Band? {
  if section.header == 0 or section.body_start() >= section.body_end() { return none }
  rank = (section.priority, -depth)
  Band {
    section: id,
    start: section.start,
    limit: section.body_end(),
    height: section.header,
    rank,
  }
}

// Lets in one rank at a time, from the highest, and stops at the first that doesn't fit.
pub fn arrange(bands: [Band], edge: Int, cap: Size) -> Pile {
  var pile = pile_up(bands, edge, none)
  while pile.yielded.max_by(band => band.rank) is some(next) {
    // It has to fit beside the bands that are there now, or it would cut short one's sliding away.
    if pile.reserved + next.height > cap { break }

    // It also has to fit beside the ones that the taller pile reaches.
    taller = pile_up(bands, edge, next.rank)
    if taller.reserved > cap { break }
    pile = taller
  }

  pile
}

// Places each band whose section is passing under the ones before it, if its rank is at least
// lowest. The bands are in order of start.
fn pile_up(bands: [Band], edge: Int, lowest: Rank?) -> Pile {
  var pile = Pile { line: edge }
  for band in bands {
    if band.start > pile.line { break }
    if band.limit <= pile.line { continue }
    if not (lowest is some(rank) and band.rank >= rank) {
      pile.yielded.push(band)
      continue
    }

    // The end of its section pushes a band back, under the one before it.
    position = min(pile.line, band.limit - band.height)
    pile.placed.push(Placed { band, position, visible: position + band.height - pile.line })
    pile.line = position + band.height
    pile.reserved += band.height

    // Whatever comes next is pushing this band out, and doesn't join the pile until it's gone.
    if pile.line == band.limit { break }
  }

  pile
}
