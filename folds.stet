// Works out what's left showing when the bodies of some sections are cut out.
//
// A row is a place in the whole document, and a position is a place in what's left.

import ./index { Index }
import ./sections { Section, nesting_order }
import ./stacking { Band }

// Which sections are folded. The rest is worked out from that alone, so the order in which they
// were folded can't matter.
pub type Folds { pub readonly folded: List<Bool>, cuts: List<Cut>, bodies: Index }

// A folded section that no other hides, and the position of whatever follows its header.
data Cut { section: Section, position: Size }

pub fn Folds.all_open(count: Size) -> Folds {
  Folds { folded: List.filled(count, false), cuts: [], bodies: Index([]) }
}

// Section number i is folded if folded[i] is true.
pub fn Folds.new(sections: [Section], take folded: List<Bool>) -> Folds {
  require folded.size == sections.size

  var ids = List<Size>()
  for id, is_folded in folded {
    if is_folded and sections[id].body_start() < sections[id].body_end() { ids.push(id) }
  }

  ids.sort_by(id => nesting_order(sections[id]))

  var cuts = List<Cut>()
  for id in ids {
    section = sections[id]
    if cuts.last() is some(last) and section.start < last.section.body_end() { continue }

    cuts.push(Cut { section, position: section.body_start() - (cuts.last()?.total() else 0) })
  }

  Folds { folded, cuts, bodies: Index(ids.map(id => body_of(id, sections[id]))) }
}

// A hidden row has the position where the outermost folded section that hides it starts.
pub fn Folds.position_of(self, row: Int) -> Int {
  cut = @last_cut_from(row) else return row
  if row < cut.section.body_end() { cut.position - cut.section.header } else { row - cut.total() }
}

pub fn Folds.row_at(self, position: Int) -> Int {
  require position <= @position_of(Int.max_value())

  // Several cuts may share a position, and the row that shows there is after them all.
  count = @cuts.partition_point(cut => cut.position <= position)
  if count == 0 { position } else { position + @cuts[count - 1].total() }
}

pub fn Folds.is_hidden(self, row: Int) -> Bool {
  @last_cut_from(row) is some(cut) and row < cut.section.body_end()
}

// Returns the folded sections that have row in their bodies, outermost first.
pub fn Folds.hiding(self, row: Int, sections: [Section]) -> List<Size> {
  if row < 0 { return [] }  // No section is there, and there may be no Int before it.

  var ids = @bodies.touching(row, row - 1).map(band => band.section)
  ids.sort_by(id => nesting_order(sections[id]))
  ids
}

// Returns what's left of a section, in positions. One that's hidden is left empty.
pub fn Folds.cut_out(self, section: Section) -> Section {
  (start, end) = (@showing_before(section.start), @showing_before(section.end))
  if start == end {
    return Section { ..section, start, end, header: 0, footer: 0 }
  }

  Section { ..section, start, end }
}

// Counts the rows before this one that show.
fn Folds.showing_before(self, row: Size) -> Size {
  cut = @last_cut_from(row) else return row
  max(cut.position, row - cut.total())
}

// Returns the last cut whose body starts at or before row.
fn Folds.last_cut_from(self, row: Int) -> Cut? {
  @cuts.get(@cuts.partition_point(cut => cut.section.body_start() <= row) - 1)
}

// How many rows this cut and those before it take out.
fn Cut.total(self) -> Int { @section.body_end() - @position }

// A band has to be more than one row long, so this starts a row before the body does.
fn body_of(id: Size, section: Section) -> Band {
  Band {
    section: id,
    start: section.body_start() - 1,
    limit: section.body_end(),
    height: 1,
    rank: (0, 0),
  }
}
