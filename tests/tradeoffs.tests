// Shows the rules in README.md that can look like faults, but are what the owner chose.

import sticky { Outline, Section, Stack, Viewport }
import ./documents { Piece, Room, document, height_of, is_inside }
import ./examples { two_parts }
import ./helpers { pinned, tops }

test "a returning header covers an inner one whose section ends with the one that left" {
  // A class, its last method, and that method's last block. Two of their headers fit.
  outline = Outline.new(List<Section>.filled_by(3, depth => {
    Section { start: 100 * depth, end: 1000, header: 20, priority: depth }
  }))

  (offset, shown): (Int, List<(Size, Size)>) =
    each((979, [(1, 20), (2, 1)]), (980, [(0, 20)]), (999, [(0, 1)]))

  pins = outline.layout(offset, Viewport(400, 10)).headers.pins
  expect pins.map(pin => (pin.section, pin.visible)) == shown
}

test "a header flashes into view between two footers that outrank it" {
  outline = Outline.new([
    Section { start: 0, end: 20, header: 1, footer: 1 },
    Section { start: 1, end: 19, header: 1 },
    Section { start: 20, end: 40, header: 1, footer: 1 },
  ])

  offset = each(5..15)
  expect pinned(outline.layout(offset, Viewport(10, 20)).headers)
    == if offset == 11 { [0, 1][..] } else { [0][..] }
}

// Returns the pinned headers, with their tops, and the pinned footers.
fn pins_at(offset: Int, priorities: [Int]) -> (List<(Size, Int)>, List<Size>) {
  outline = Outline.new([
    Section { start: 0, end: 2000, header: 20, priority: priorities[0] },
    Section { start: 100, end: 600, header: 20, priority: priorities[1] },
    Section { start: 965, end: 1500, header: 20, footer: 20, priority: priorities[2] },
  ])

  layout = outline.layout(offset, Viewport { height: 400, cap: 40 })
  (tops(layout.headers), pinned(layout.footers))
}

test "an arriving footer brings back a header that has slid away, in place of the outer one" {
  inner_first = [0, 1, 1]
  expect pins_at(each(580..=585), inner_first) == ([(0, 0)], [])
  for offset in 586..=599 {
    expect pins_at(offset, inner_first) == ([(1, 580 - offset)], [2])
  }

  expect pins_at(600, inner_first) == ([(0, 0)], [2])
}

test "a footer brings back a header only if they both outrank the outer header" {
  (inner, footer) = (each(-1..=2), each(-1..=2))
  expect (pins_at(586, [0, inner, footer]).0 == [(1, -6)]) == (inner > 0 and footer > 0)
}

test "no header comes back after sliding away, if none outranks a section around it" (
  pieces: List<Piece>,
  cap: Room,
  spare: Room,
) {
  drawn = document(pieces)
  sections = drawn.map(section => {
    around = drawn.filter(outer => is_inside(section, outer)) + [section]
    Section { ..section, priority: around.map(it => it.priority).min() else section.priority }
  })

  outline = Outline.new(sections)
  var gone = Set<Size>()
  for offset in 0..=height_of(sections) {
    stack = outline.layout(offset, Viewport { height: cap + spare, cap }).headers
    expect not pinned(stack).any(id => gone.has(id))
    for id, section in sections {
      is_over = section.end - section.footer <= offset + stack.height
      if is_over and not pinned(stack).has(id) { gone.add(id) }
    }
  }
}

// Folds the second section and unfolds it, twice over, and returns each offset that's kept.
fn round_trips(is_place_reused: Bool) -> List<Int> {
  var outline = Outline.new(two_parts())
  viewport = Viewport(400, 25, step: 50)
  var place = outline.place_at(1000, viewport), offsets = List<Int>()
  for _ in 0..4 {
    if outline.is_folded(1) { outline.change(unfold: [1]) } else { outline.change(fold: [1]) }
    offset = outline.offset_keeping(place)
    offsets.push(offset)
    if not is_place_reused { place = outline.place_at(offset, viewport) }
  }

  offsets
}

test "with a step, the view creeps up unless I keep one place" {
  expect round_trips(is_place_reused: false) == [500, 950, 450, 900]
  expect round_trips(is_place_reused: true) == [500, 1000, 500, 1000]
}

test "with a cap of 100%, a jump can leave the row just below the viewport" {
  outline = Outline.new([
    Section { start: 100, end: 900, header: 30 },
    Section { start: 200, end: 500, header: 20, priority: 1 },
  ])

  // The first of these rows would show at an offset of 200. No offset shows the second.
  row = each(200, 700)
  expect outline.offset_for(row, Viewport(30, 100)) == row - 30
}

test "a jump that can't be exact doesn't look for the smallest gap" {
  outline = Outline.new([
    Section { start: 0, end: 12, header: 4 },
    Section { start: 6, end: 12, header: 4, footer: 1, priority: 3 },
  ])

  viewport = Viewport { height: 10, cap: 4 }
  expect outline.offset_for(5, viewport) == 2
  expect outline.layout(2, viewport).headers == Stack { yielded: [0] }  // That leaves a gap of 3,
  expect outline.layout(0, viewport).headers.height == 4                // and this would leave 1.
}

test "a priority belongs to a section, so two at one depth can rank differently" {
  outline = Outline.new([
    Section { start: 0, end: 900, header: 20 },
    Section { start: 100, end: 400, header: 20, priority: 1 },
    Section { start: 400, end: 700, header: 20, priority: -1 },
  ])

  expect pinned(outline.layout(250, Viewport(200, 10)).headers) == [1]
  expect pinned(outline.layout(550, Viewport(200, 10)).headers) == [0]
}

test "a section with no header or footer counts toward depth in a tie" {
  sections = [
    Section { start: 0, end: 300, header: 30 },
    Section { start: 300, end: 900, header: 0, footer: 30 },
  ]

  viewport = Viewport { height: 400, cap: 40 }
  level = Outline.new(sections).layout(100, viewport)
  expect tops(level.headers) == [(0, 0)] and level.footers == Stack { yielded: [1] }

  wrapper = Section { start: 0, end: 300, header: 0 }
  wrapped = Outline.new(sections + [wrapper]).layout(100, viewport)
  expect wrapped.headers == Stack { yielded: [0] } and tops(wrapped.footers) == [(1, 370)]
}
