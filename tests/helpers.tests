// Helpers that several files of tests share, for reading a stack and for folding.

import random
import sticky { Outline, Pin, Section, Stack, Viewport }

pub fn pinned(stack: Stack) -> List<Size> { stack.pins.map(pin => pin.section) }

// Returns each pin's section, and where it's drawn.
pub fn tops(stack: Stack) -> List<(Size, Int)> { stack.pins.map(pin => (pin.section, pin.top)) }

// Whether a header that has left its own place is drawn over the position, or anywhere below it.
pub fn is_behind(outline: Outline, position: Int, headers: Stack, offset: Int) -> Bool {
  headers.pins.any(pin => {
    section = outline.sections[pin.section]
    offset + pin.top != outline.position_of(section.start)
      and position < offset + pin.top + section.header
  })
}

// Calls section i by numbers[i].
pub fn renumbered(stack: Stack, numbers: [Size]) -> Stack {
  Stack {
    pins: stack.pins.map(pin => Pin { ..pin, section: numbers[pin.section] }),
    height: stack.height,
    yielded: stack.yielded.map(id => numbers[id]),
  }
}

// Folds about one section in two, four or eight, since a fold near the top hides all the rest.
pub fn some_folded(sections: [Section], choice: u64) -> List<Bool> {
  var rng = random.new(choice)
  odds = 2 << rng.below(3)
  sections.map(_ => rng.below(odds) == 0)
}

pub fn numbers_of(folded: [Bool]) -> List<Size> {
  List<Size>.filled_by(folded.size, id => id).filter(id => folded[id])
}

pub fn folded_outline(sections: [Section], ids: [Size]) -> Outline {
  var outline = Outline.new(sections)
  outline.change(fold: ids)
  outline
}

// Notes the place at an offset, folds some sections, and returns the offset that keeps that place.
pub fn after_folding(
  sections: [Section],
  ids: [Size],
  offset: Int,
  viewport: Viewport,
  max_offset: Int? = none,
) -> Int {
  place = Outline.new(sections).place_at(offset, viewport)
  folded_outline(sections, ids).offset_keeping(place, max_offset)
}
