// Compares each offset with the next, when space is short.

import sticky { Pin, Viewport }
import ./documents { Piece, Room, Side, View, document, scroll_through }
import ./helpers { pinned }

fn View.pin_of(self, id: Size) -> Pin? { @stack.pins.first_where(pin => pin.section == id) }

fn View.lists(self, id: Size) -> Bool { pinned(@stack).has(id) or @stack.yielded.has(id) }

// Every header stays still or moves with the content. It leaves by sliding out, and comes in at its
// own place.
fn expect_smooth(before: View, after: View) {
  for pin in before.stack.pins {
    if after.pin_of(pin.section) is some(moved) {
      expect pin.top - 1 <= moved.top <= pin.top
      expect pin.visible - 1 <= moved.visible <= pin.visible
    } else {
      expect pin.visible == 1
    }
  }

  for pin in after.stack.pins {
    if before.pin_of(pin.section) is none {
      section = after.sections[pin.section]
      expect after.offset + pin.top == section.start and pin.visible == section.header
    }
  }
}

// A header returns only when the section that it yielded to is over, and has slid all the way out.
fn expect_room_was_freed(before: View, after: View, returned: Size) {
  position = before.offset + before.stack.height
  leaving = before.stack.pins.filter(pin => pin.visible == 1).map(pin => pin.section)
  expect (leaving + before.stack.yielded).any(id => {
    section = before.sections[id]
    section.end - section.footer <= position + 1
      and section.priority >= before.sections[returned].priority
      and not after.lists(id)
  })
}

// A header shows in full, even if it has only just returned, unless something is pushing it.
fn expect_whole_or_pushed(view: View) {
  position = view.offset + view.stack.height
  for pin in view.stack.pins {
    section = view.sections[pin.section]
    expect pin.visible == section.header
      or view.offset + pin.top + section.header == section.end - section.footer
      or view.sections.any(
        it => it.start == position and it.header > 0 and it.priority > section.priority
      )
  }
}

test "only a return or the other edge makes a stack jump" (
  pieces: List<Piece>,
  cap: Room,
  spare: Room,
) {
  for side in Side.all {
    views = scroll_through(document(pieces), side, Viewport { height: cap + spare, cap })
    for at in 1..views.size {
      (before, after) = (views[at - 1], views[at])
      expect_whole_or_pushed(after)
      if before.opposite != after.opposite { continue }

      returned = before.stack.yielded.filter(id => after.pin_of(id) is not none)
      for id in returned { expect_room_was_freed(before, after, id) }
      if returned.is_empty() { expect_smooth(before, after) }
    }
  }
}
