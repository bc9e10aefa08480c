import sticky { Outline, Viewport }
import ./documents { Piece, Room, document, height_of }
import ./helpers { renumbered }

test "the order of the sections changes only their numbers" (pieces: List<Piece>, cap: Room) {
  sections = document(pieces)
  given = Outline.new(sections)
  reversed = Outline.new(sections.reversed())
  numbers = List<Size>.filled_by(sections.size, id => id).reversed()
  viewport = Viewport { height: 15, cap }
  for offset in -15..=height_of(sections) {
    one = given.layout(offset, viewport)
    other = reversed.layout(offset, viewport)
    expect renumbered(one.headers, numbers) == other.headers
    expect renumbered(one.footers, numbers) == other.footers
  }

  for row in 0..=height_of(sections) {
    expect given.offset_for(row, viewport) == reversed.offset_for(row, viewport)
  }
}
