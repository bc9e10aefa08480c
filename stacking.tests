import ./sections { depths_of }
import ./tests/documents { Room, Step, document, height_of }

// Which bands the pile has at a position of the edge, and whether one is waiting for room.
fn shape_at(position: Position, bands: [Band], room: Size) -> (List<Band>, List<Band>, Bool) {
  (pile, _) = arrange(Edge { position, bands }, Edge { position, bands: [] }, room)
  (pile.placed.map(placed => placed.band), pile.yielded, pile.is_blocked)
}

// A jump relies on this, but only in cases that generated documents seldom reach.
test "a pile changes only at a turning point" (steps: List<Step>, cap: Room, taken: Room) {
  sections = document(steps)
  depths = depths_of(sections)
  var bands = List<Band>()
  for id, section in sections {
    if band_of(:top, id, section, depths[id]) is some(band) { bands.push(band) }
  }

  bands.sort_by(band => band.start)
  points = turning_points(bands, cap)
  room = max(0, cap - taken)  // The other edge may have taken some.
  for position in 0..=height_of(sections) {
    expect points.has(position)
      or shape_at(position, bands, room) == shape_at(position - 1, bands, room)
  }
}
