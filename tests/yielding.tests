import sticky { Outline, Section, Stack, Viewport }
import ./documents { Side, stack_at }
import ./helpers { pinned, tops }

// Three sections, each inside the one before.
fn nest(priorities: [Int], heights: [Size] = [20, 20, 20]) -> Outline {
  Outline.new(List<Section>.filled_by(3, id => Section {
    start: 100 * id,
    end: 1000 - 100 * id,
    header: heights[id],
    priority: priorities[id],
  }))
}

fn headers(outline: Outline, offset: Int, cap: Size) -> Stack {
  outline.layout(offset, Viewport { height: 200, cap }).headers
}

test "the cap is a share of the viewport, rounded down" {
  expect Viewport(599, 25).cap == 149
  expect Viewport(600, 0).cap == 0
  expect Viewport(1 << 56, 100).cap == 1 << 56
}

test "at equal priority, the innermost yields first" {
  outline = nest([0, 0, 0])
  expect pinned(headers(outline, 500, cap: 60)) == [0, 1, 2]
  expect pinned(headers(outline, 500, cap: 59)) == [0, 1]
  expect pinned(headers(outline, 500, cap: 20)) == [0]
  expect headers(outline, 500, cap: 0) == Stack { yielded: [0, 1, 2] }
}

test "a header is listed as having yielded as soon as it touches a full stack" {
  expect headers(nest([0, 0, 0]), 79, cap: 20).yielded == []
  expect headers(nest([0, 0, 0]), 80, cap: 20).yielded == [1]
}

test "the lowest priority yields first, and the rest close up" {
  stack = headers(nest([Int.max_value(), Int.min_value(), 0]), 500, cap: 50)
  expect tops(stack) == [(0, 0), (2, 20)]
  expect stack.yielded == [1] and stack.height == 40
}

test "a short header doesn't stay in place of a taller one that outranks it" {
  expect pinned(headers(nest([3, 2, 1], heights: [20, 40, 5]), 500, cap: 50)) == [0]
  expect pinned(headers(nest([1, 2, 1], heights: [20, 50, 5]), 500, cap: 50)) == [1]
}

test "a short header stays in place of one that outranks it but could never fit" {
  expect pinned(headers(nest([1, 2, 1], heights: [20, 60, 5]), 500, cap: 50)) == [0, 2]
}

test "a header that has yielded doesn't flash back as its section ends" {
  expect pinned(headers(nest([0, 0, 0]), each(730..770), cap: 50)) == [0, 1]
}

test "a header slides all the way out before the one that yielded to it returns" {
  outline = nest([0, 1, 2])
  expect headers(outline, 779, cap: 40).pins.map(pin => (pin.section, pin.visible))
    == [(1, 20), (2, 1)]
  expect pinned(headers(outline, 780, cap: 40)) == [0, 1]
}

test "a header that has yielded doesn't flash back between two adjacent sections" {
  outline = Outline.new([
    Section { start: 0, end: 900, header: 20 },
    Section { start: 100, end: 300, header: 20, priority: 1 },
    Section { start: 300, end: 500, header: 20, priority: 1 },
  ])

  offset = each(250..350)
  expect pinned(headers(outline, offset, cap: 20)) == [if offset < 300 { 1 } else { 2 }]
}

test "an arriving header pushes out the one that yields to it" {
  outline = nest([1, 0, 2])
  hidden = each(0..20)
  stack = headers(outline, 160 + hidden, cap: 40)
  expect stack.pins.map(pin => (pin.section, pin.top, pin.visible))
    == [(0, 0, 20), (1, 20 - hidden, 20 - hidden)]
  expect pinned(headers(outline, 180, cap: 40)) == [0, 2]
}

test "a tall header pushes out several, lowest priority first" {
  outline = nest([0, 1, 2], heights: [20, 20, 40])
  expect tops(headers(outline, 165, cap: 40)) == [(0, -5), (1, 15)]
  expect tops(headers(outline, 185, cap: 40)) == [(1, -5)]
  expect pinned(headers(outline, 200, cap: 40)) == [2]
}

test "a header that's being pushed out doesn't snap back over a short section" {
  outline = Outline.new([
    Section { start: 0, end: 900, header: 60 },
    Section { start: 200, end: 230, header: 20, priority: 1 },
  ])

  hidden = each(0..60)
  expect headers(outline, 140 + hidden, cap: 70).pins.map(pin => (pin.section, pin.visible))
    == [(0, 60 - hidden)]
}

test "a header being pushed out doesn't snap back over a short section inside one that fits" {
  outline = Outline.new([
    Section { start: 0, end: 900, header: 60 },
    Section { start: 200, end: 230, header: 10, priority: 1 },
    Section { start: 210, end: 230, header: 10, priority: 1 },
  ])

  hidden = each(0..60)
  expect headers(outline, 140 + hidden, cap: 70).pins.map(pin => (pin.section, pin.visible))
    == [(0, 60 - hidden), (1, 10)]
}

test "a header that covers very many short sections doesn't take their square" {
  count = 200_000
  short = List<Section>.filled_by(count, id => {
    Section { start: 3 * count + 2 * id, end: 3 * count + 2 * id + 2, header: 1, priority: 1 }
  })

  outline = Outline.new(short + [Section { start: 0, end: 9 * count, header: 2 * count }])
  stack = outline.layout(3 * count - 1, Viewport(8 * count, 50)).headers
  expect tops(stack) == [(count, 0), (count - 1, 2 * count)]
}

test "covering very many short sections doesn't take their square, at any edge, depth or rank" {
  side = each(Side.all)
  depth = each(1, 4)
  priority = each(-1, 1)

  // The short sections come in nests of this depth, and the tall header could cover them all.
  count = 200_000
  width = depth + 1
  tall = count / depth * width
  short = List<Section>.filled_by(count, id => {
    start = 2 * tall + id / depth * width
    Section { start: start + id % depth, end: start + width, header: 1, priority }
  })

  sections = short + [Section { start: 0, end: 9 * tall, header: tall }]
  stack = stack_at(sections, side, 2 * tall - width, Viewport(4 * tall, 50))
  last_nest = List<(Size, Int)>.filled_by(depth, at => (count - depth + at, tall + at))
  expect tops(stack) == [(count, 0)] + last_nest
}
