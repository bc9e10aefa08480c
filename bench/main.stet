// Times the package on a long outline, with and without folds, and on a deep one, and times the
// calls that cost most.

import random
import sticky { Outline, Section, Viewport }

const viewport = Viewport(1080, 40)
const notched = Viewport(1080, 40, step: 40)

// Adds a section with ten parts on each of its levels, and returns where it ends.
// allow(may-not-terminate): levels falls by one with each call, and main starts it at 6.
fn add_tree(edit sections: List<Section>, start: Size, levels: Size) -> Size {
  var end = start + 60
  if levels > 0 {
    for _ in 0..10 { end = add_tree(edit sections, end, levels - 1) }
  }

  sections.push(Section { start, end: end + 20, header: 20, footer: 20 })
  end + 20
}

// Inner sections outrank outer ones, so every level that fits moves the ones already there.
fn chain(depth: Size) -> List<Section> {
  List<Section>.filled_by(depth, id => {
    Section { start: 60 * id, end: 60 * (2 * depth - id), header: 20, footer: 20, priority: id }
  })
}

fn measure(name: Str, take sections: List<Section>, calls: Size) {
  height = sections.map(section => section.end).max() else 0
  started = Clock.monotonic()
  outline = Outline.new(sections)
  built = Clock.monotonic()

  var pins = 0
  for call in 0..calls {
    pins += outline.layout(height * call / calls, viewport).headers.pins.size
  }

  laid_out = Clock.monotonic()

  var gaps = 0
  for call in 0..calls {
    row = height * call / calls
    gaps += row - outline.offset_for(row, viewport)
  }

  jumped = Clock.monotonic()
  Console.print(
    "{name}: {outline.sections.size.with_commas()} sections, built in {built - started}"
  )
  Console.print("  layout {(laid_out - built) / calls}, with {pins / calls} headers on average")
  Console.print("  offset_for {(jumped - laid_out) / calls}, {gaps / calls} down on average")
}

// Prints how long a call takes, on average over rows or positions that are spread up to end.
fn measure_call(name: Str, end: Int, call: fn(Size) -> Int) {
  calls = 100_000
  started = Clock.monotonic()
  var total = 0
  for at in 0..calls { total += call(end * at / calls) }
  micros = (Clock.monotonic() - started).float_seconds() * 1e6 / F64(calls)
  Console.print("  {name} {micros.to_fixed(2)}us, giving {total / calls} on average")
}

// Folds some sections in one change, and times each call on what's left.
fn measure_folds(name: Str, sections: [Section], is_chosen: fn(Section) -> Bool) {
  height = sections.map(section => section.end).max() else 0
  ids = List<Size>.filled_by(sections.size, id => id).filter(id => is_chosen(sections[id]))
  started = Clock.monotonic()
  var outline = Outline.new(sections)
  built = Clock.monotonic()
  outline.change(fold: ids)
  time = Clock.monotonic() - built
  Console.print("{name}: built in {built - started}, folded {ids.size.with_commas()} in {time}")

  left = outline.position_of(height)
  measure_call("layout", left, offset => outline.layout(offset, viewport).headers.pins.size)
  measure_call("offset_for", height, row => outline.offset_for(row, viewport))
  measure_call("in steps", height, row => outline.offset_for(row, notched))
  measure_call("position_of", height, row => outline.position_of(row))
  measure_call("row_at", left, position => outline.row_at(position))
  measure_call("hiding", height, row => outline.hiding(row).size)
  measure_call("keeping", left, at => outline.offset_keeping(outline.place_at(at, viewport)))
}

fn is_leaf(section: Section) -> Bool { section.end - section.start == 80 }

fn measure_jump(name: Str, take sections: List<Section>, row: Size, view: Viewport) {
  outline = Outline.new(sections)
  started = Clock.monotonic()
  offset = outline.offset_for(row, view)
  time = Clock.monotonic() - started
  pins = outline.layout(offset, view).headers.pins.size
  Console.print("{name}: offset_for {time}, with {pins} headers")
}

// Footers take half of the cap, so a jump tries many stacks that are too tall before one that fits.
fn measure_crowded(depth: Size) {
  sections = chain(depth).map(section => Section { ..section, priority: 0 })
  measure_jump("crowded, {depth} deep", sections, 60 * depth, Viewport(20 * depth, 100))
}

// Sections end a unit apart, and all yield to a header that can't fit beside the outermost. No
// stack ends at that one's last row, so a jump there tries every offset at which a sliding header
// might. With more units to a pixel, there are more of those.
fn measure_sliding(depth: Size, units_per_pixel: Size) {
  header = 20 * units_per_pixel
  view = Viewport(1080 * units_per_pixel, 40)
  end = header * (depth + 50)
  var sections = List<Section>.filled_by(depth, id => {
    Section { start: header * id, end: end + depth - id, header }
  })

  sections[0].priority = 2
  sections.push(Section { start: header * depth, end, header: view.cap, priority: 1 })
  measure_jump("sliding, {depth} deep, {units_per_pixel} to a pixel", sections, end, view)
}

// Inner sections come first, so no offset is at rest for the row after the innermost. The first
// stack that a jump tries comes down to that row, but it has to try all the others too.
fn measure_restless(depth: Size, view: Viewport) {
  sections = chain(depth).map(section => Section { ..section, footer: 0 })
  measure_jump("nothing at rest, {depth} deep", sections, 60 * (depth + 1), view)
}

// A header has room only between two footers. It covers the row at every stop from the exact offset
// back to the first footer, so a jump tries them all.
fn measure_going_back(stops: Size) {
  size = 2 * stops
  sections = [
    Section { start: 0, end: 20 * size, header: size },
    Section { start: 2 * size, end: 6 * size + 1, header: 0, footer: size, priority: 1 },
    Section { start: 7 * size, end: 10 * size, header: 0, footer: size, priority: 1 },
  ]

  view = Viewport { height: 4 * size, cap: size, step: 2 }
  measure_jump("going back {stops.with_commas()} stops", sections, 3 * size + 1, view)
}

// Adds a section in thirds: its header, and two parts of the same kind. Its first part outranks it,
// and it outranks its second.
// allow(may-not-terminate): size falls to a third with each call.
fn add_thirds(edit sections: List<Section>, start: Size, size: Size) {
  third = size / 3
  if third > 0 { add_thirds(edit sections, start + third, third) }
  sections.push(Section {
    start,
    end: start + size,
    header: max(third, 1),
    priority: -sections.size,
  })

  if third > 0 { add_thirds(edit sections, start + 2 * third, third) }
}

// Each header that's let in covers those before it, so a layout lets in every section in turn.
fn measure_covering(levels: Size) {
  size = 2 * 3.pow(levels)
  var sections = List<Section>()
  add_thirds(edit sections, 0, size)
  outline = Outline.new(sections)
  started = Clock.monotonic()
  pins = outline.layout(size / 2 - 1, Viewport(size, 100)).headers.pins.size
  time = Clock.monotonic() - started
  count = outline.sections.size.with_commas()
  Console.print("covering, {count} sections: layout {time}, with {pins} headers")
}

fn main() {
  var long = List<Section>()
  _ = add_tree(edit long, 0, levels: 6)
  measure("long", long, calls: 100_000)
  measure_folds("some leaves", long, section => is_leaf(section) and section.start % 7 == 0)
  measure_folds("every leaf", long, is_leaf)
  measure_folds("everything", long, _ => true)

  var rng = random.new(1)
  rng.shuffle(edit long)
  measure_folds("shuffled", long, section => is_leaf(section) and section.start % 7 == 0)
  measure_folds("shuffled, every leaf", long, is_leaf)
  measure("deep", chain(1000), calls: 1000)
  measure("very deep", chain(100_000), calls: 20)
  measure_crowded(100)
  measure_crowded(1000)
  measure_sliding(1000, units_per_pixel: 1)
  measure_sliding(1000, units_per_pixel: 64)
  measure_restless(1000, viewport)
  measure_restless(1000, Viewport(10_000, 100))
  measure_going_back(500)
  measure_going_back(1_000_000)
  measure_covering(8)
  measure_covering(14)
}
