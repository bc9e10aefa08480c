import sticky { Outline, Pin, Stack, Viewport }
import ./documents { Piece, Room, document, height_of }

// Names each section by its position in the reversed list.
fn renumbered(stack: Stack, count: Size) -> Stack {
  Stack {
    pins: stack.pins.map(pin => Pin { ..pin, section: count - 1 - pin.section }),
    height: stack.height,
    yielded: stack.yielded.map(id => Size(count - 1 - id)),
  }
}

test "the order of the sections changes only their numbers" (pieces: List<Piece>, cap: Room) {
  sections = document(pieces)
  given = Outline.new(sections)
  reversed = Outline.new(sections.reversed())
  viewport = Viewport { height: 15, cap }
  for offset in -15..=height_of(sections) {
    one = given.layout(offset, viewport)
    other = reversed.layout(offset, viewport)
    expect renumbered(one.headers, sections.size) == other.headers
    expect renumbered(one.footers, sections.size) == other.footers
  }

  for row in 0..=height_of(sections) {
    expect given.offset_for(row, viewport) == reversed.offset_for(row, viewport)
  }
}
