// Stacks headers against the top of the viewport.

import ./sections { Section }

// A header, and the stretch of the document that it may be moved along.
pub data Band { section: Size, start: Int, limit: Int, height: Size }

// A band in a pile. It's drawn at position, and only its last `visible` units show.
pub data Placed { band: Band, position: Int, visible: Size }

// The bands that are stacked against an edge, outermost first. Ordinary content resumes at line.
pub data Pile { placed: List<Placed>, line: Int }

// Returns none if there's nothing to pin, or no body to pin it over.
pub fn band_of(id: Size, section: Section) -> Band? {
  if section.header == 0 or section.body_start() >= section.body_end() { return none }
  Band { section: id, start: section.start, limit: section.body_end(), height: section.header }
}

// Pins each band whose section is passing under the ones before it. They're in order of start.
pub fn pile_up(bands: [Band], edge: Int) -> Pile {
  var pile = Pile { placed: [], line: edge }
  for band in bands {
    if band.start > pile.line { break }
    if band.limit <= pile.line { continue }

    // The end of its section pushes a band back, under the one before it.
    position = min(pile.line, band.limit - band.height)
    pile.placed.push(Placed { band, position, visible: position + band.height - pile.line })
    pile.line = position + band.height

    // Whatever comes next is pushing this band out, and doesn't join the pile until it's gone.
    if pile.line == band.limit { break }
  }

  pile
}
