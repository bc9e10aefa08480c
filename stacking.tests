import ./sections { depths_of }
import ./tests/documents { Piece, Room, document, height_of }

// Which bands the pile has at a position of the edge, and whether one is waiting for room.
fn shape_at(position: Position, bands: [Band], room: Size) -> (List<Band>, List<Band>, Bool) {
  (pile, _) = arrange(Edge { position, bands }, Edge { position, bands: [] }, room)
  (pile.placed.map(placed => placed.band), pile.yielded, pile.is_blocked)
}

fn header_bands(sections: [Section]) -> List<Band> {
  depths = depths_of(sections)
  var bands = List<Band>()
  for id, section in sections {
    if band_of(:top, id, section, depths[id]) is some(band) { bands.push(band) }
  }

  bands.sorted_by(band => band.start)
}

// A jump relies on this, but only in cases that generated documents seldom reach.
test "a pile changes only at a turning point" (pieces: List<Piece>, cap: Room, taken: Room) {
  sections = document(pieces)
  bands = header_bands(sections)
  points = turning_points(bands, cap)
  room = max(0, cap - taken)  // The other edge may have taken some.
  for position in 0..=height_of(sections) {
    expect points.has(position)
      or shape_at(position, bands, room) == shape_at(position - 1, bands, room)
  }
}

test "a band that's too tall is listed just as one of the lowest rank would be" (
  pieces: List<Piece>,
  cap: Room,
) {
  sections = document(pieces, tallest: cap + 1)
  bands = header_bands(sections)
  demoted = bands.map(it => if it.height > cap { Band { ..it, rank: (-2, it.rank.1) } } else { it })
  fitting = bands.filter(band => band.height <= cap)
  too_tall = bands.filter(band => band.height > cap)
  for position in 0..=height_of(sections) {
    bare = Edge { position, bands: [] }
    edge = Edge { position, bands: fitting, too_tall }
    (pile, _) = arrange(edge, bare, cap)
    (expected, _) = arrange(Edge { position, bands: demoted }, bare, cap)
    expect all_yielded(pile, edge).map(it => it.section) == expected.yielded.map(it => it.section)
  }
}
