// A slow and plain model of folding, which works a row at a time, and helpers for tests that fold.

import random
import sticky { Outline, Section }
import ./documents { height_of, is_inside }

// Folds about one section in two, four or eight, since a fold near the top hides all the rest.
pub fn some_folded(sections: [Section], choice: u64) -> List<Bool> {
  var rng = random.new(choice)
  odds = 2 << rng.below(3)
  sections.map(_ => rng.below(odds) == 0)
}

// Returns the folded sections with row in their bodies, outermost first.
pub fn hiders(sections: [Section], folded: [Bool], row: Int) -> List<Size> {
  ids = List<Size>.filled_by(sections.size, id => id).filter(id => {
    section = sections[id]
    folded[id] and section.start + section.header <= row < section.end - section.footer
  })

  ids.sorted_by(id => -ids.count(other => other != id and is_inside(sections[other], sections[id])))
}

// These go a little beyond the last section.
pub fn rows_that_show(sections: [Section], folded: [Bool]) -> List<Size> {
  List<Size>
    .filled_by(height_of(sections) + 3, row => row)
    .filter(row => hiders(sections, folded, row).is_empty())
}

pub fn positions_of_rows(sections: [Section], folded: [Bool]) -> List<Int> {
  showing = rows_that_show(sections, folded)
  List<Int>.filled_by(height_of(sections) + 3, row => {
    place = if hiders(sections, folded, row).first() is some(id) { sections[id].start } else { row }
    showing.count(it => it < place)
  })
}

// Returns the sections that a user would have had to give by hand, and the number that each had.
pub fn cut_by_hand(sections: [Section], folded: [Bool]) -> (List<Section>, List<Size>) {
  showing = rows_that_show(sections, folded)
  numbers = List<Size>.filled_by(sections.size, id => id).filter(id => {
    not numbers_of(folded).any(outer => outer != id and is_inside(sections[id], sections[outer]))
  })

  left = numbers.map(id => Section {
    ..sections[id],
    start: showing.count(row => row < sections[id].start),
    end: showing.count(row => row < sections[id].end),
  })

  (left, numbers)
}

pub fn numbers_of(folded: [Bool]) -> List<Size> {
  List<Size>.filled_by(folded.size, id => id).filter(id => folded[id])
}

pub fn folded_outline(sections: [Section], ids: [Size]) -> Outline {
  var outline = Outline.new(sections)
  outline.change(fold: ids)
  outline
}

// The sections A to D of the examples.
pub fn chapter(priorities: [Int] = [0, 0, 0, 0]) -> List<Section> {
  [
    Section { start: 0, end: 2000, header: 30, footer: 25, priority: priorities[0] },
    Section { start: 100, end: 600, header: 20, priority: priorities[1] },
    Section { start: 200, end: 500, header: 10, priority: priorities[2] },
    Section { start: 600, end: 1975, header: 20, priority: priorities[3] },
  ]
}
