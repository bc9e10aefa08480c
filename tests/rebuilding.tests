// A place outlives the outline that it was noted in, as when an editor rebuilds that.

import sticky { Outline, Place, Section, Viewport }
import ./examples { two_parts }
import ./helpers { folded_outline }

const whole = two_parts()[0]
const first = two_parts()[1]
const second = two_parts()[2]

fn place_at(offset: Int) -> Place {
  Outline.new(two_parts()).place_at(offset, Viewport { height: 400, cap: 100 })
}

test "a section that has taken a pinned one's number isn't my anchor" {
  expect folded_outline([whole, second, first], [1]).offset_keeping(place_at(300)) == 300
  expect folded_outline([whole, second, first], [2]).offset_keeping(place_at(300)) == 70
}

test "an outline with fewer sections takes my place" {
  expect Outline.new([whole]).offset_keeping(place_at(300)) == 300
  expect Outline.new([]).offset_keeping(place_at(1000)) == 1000
}

test "an outline with more sections takes my place" {
  sections = [whole, first, second, Section { start: 2000, end: 2500, header: 20 }]
  expect Outline.new(sections).offset_keeping(place_at(1000)) == 1000
  expect folded_outline(sections, [1]).offset_keeping(place_at(1000)) == 520
}

test "a pinned header is my anchor only if its extent, header and footer are the same" {
  // At 555 the first part's header is sliding away, 25 below the top, with row 600 just below it.
  (rebuilt, offset): (Section, Int) = each(
    (first, 70),
    (Section { ..first, priority: 1 }, 70),
    (Section { ..first, start: 90 }, 65),
    (Section { ..first, end: 590 }, 85),
    (Section { ..first, header: 25 }, 80),
    (Section { ..first, footer: 10 }, 85),
  )

  expect folded_outline([whole, rebuilt, second], [1]).offset_keeping(place_at(555)) == offset
}

test "my place's row isn't adjusted when every section has moved down" {
  moved = two_parts().map(it => Section { ..it, start: it.start + 100, end: it.end + 100 })
  expect Outline.new(moved).offset_keeping(place_at(1000)) == 1000
}

test "a place keeps its step in another outline, and is jumped to if that one hides its row" {
  place = Outline.new(two_parts()).place_at(1000, Viewport { height: 400, cap: 100, step: 40 })
  var outline = Outline.new([Section { start: 900, end: 1500, header: 20 }])
  expect outline.offset_keeping(place) == 1000

  outline.change(fold: [0])
  expect outline.offset_keeping(place) == 880
  expect outline.offset_keeping(place, max_offset: 890) == 890
}
