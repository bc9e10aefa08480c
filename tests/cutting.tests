// A slow and plain model of folding, which works a row at a time.

import sticky { Outline, Section, Viewport }
import ./documents { height_of, is_inside }
import ./helpers { is_behind, numbers_of }

// Returns the folded sections with row in their bodies, outermost first.
pub fn hiders(sections: [Section], folded: [Bool], row: Int) -> List<Size> {
  ids = List<Size>.filled_by(sections.size, id => id).filter(id => {
    section = sections[id]
    folded[id] and section.start + section.header <= row < section.end - section.footer
  })

  ids.sorted_by(id => -ids.count(other => other != id and is_inside(sections[other], sections[id])))
}

// These go a little beyond the last section.
pub fn rows_that_show(sections: [Section], folded: [Bool]) -> List<Size> {
  List<Size>
    .filled_by(height_of(sections) + 3, row => row)
    .filter(row => hiders(sections, folded, row).is_empty())
}

pub fn positions_of_rows(sections: [Section], folded: [Bool]) -> List<Int> {
  showing = rows_that_show(sections, folded)
  List<Int>.filled_by(height_of(sections) + 3, row => {
    place = if hiders(sections, folded, row).first() is some(id) { sections[id].start } else { row }
    showing.count(it => it < place)
  })
}

// Returns the sections that a user would have had to give by hand, and the number that each had.
pub fn cut_by_hand(sections: [Section], folded: [Bool]) -> (List<Section>, List<Size>) {
  showing = rows_that_show(sections, folded)
  numbers = List<Size>.filled_by(sections.size, id => id).filter(id => {
    not numbers_of(folded).any(outer => outer != id and is_inside(sections[id], sections[outer]))
  })

  left = numbers.map(id => Section {
    ..sections[id],
    start: showing.count(row => row < sections[id].start),
    end: showing.count(row => row < sections[id].end),
  })

  (left, numbers)
}

// A document that was cut by hand, with no folds for the package to know of.
pub data Plain { outline: Outline, numbers: List<Size>, rows: List<Size>, positions: List<Int> }

pub fn Plain.new(outline: Outline) -> Plain {
  sections = outline.sections
  folded = List<Bool>.filled_by(sections.size, id => outline.is_folded(id))
  (left, numbers) = cut_by_hand(sections, folded)
  Plain {
    outline: Outline.new(left),
    numbers,
    rows: rows_that_show(sections, folded),
    positions: positions_of_rows(sections, folded),
  }
}

pub fn Plain.is_in_sight(self, position: Int, offset: Int, view: Viewport) -> Bool {
  offset <= position
    and not is_behind(@outline, position, @outline.layout(offset, view).headers, offset)
}

// A row may be beyond this document, if it's from another.
pub fn Plain.position_of(self, row: Int) -> Int {
  last = @positions.size - 1
  if row <= last { @positions[row] } else { @positions[last] + row - last }
}

pub fn Plain.is_hidden(self, row: Int) -> Bool { row < @positions.size and not @rows.has(row) }
