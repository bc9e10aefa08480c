// Works out what's left showing when the bodies of some sections are cut out.
//
// A row is a place in the whole document, and a position is a place in what's left.

part proofs/folds

import ./index { Extent, Index }
import ./sections { Section, comes_first, do_nest, encloses, has_body, max_size, nesting_order }

// Which sections are folded. The rest is worked out from that alone, so the order in which they
// were folded can't matter.
pub type Folds {
  pub readonly sections: ProofOnly<List<Section>>,
  pub readonly folded: List<Bool>,
  cuts: List<Cut>,
  bodies: Index<Body>,
}
  claim @folded.size == @sections.size and do_nest(@sections)
  claim are_in_order(@cuts) and are_cuts_of(@cuts, @sections, @folded)
  claim are_bodies_of(@bodies.items, @sections, @folded)

// A folded section that no other hides, and the position of whatever follows its header.
data Cut { section: Section, position: Size }

// The rows that a folded section hides.
data Body { section: Size, start: Int, end: Int }

Body is Extent {
  fn start(self) -> Int { @start }
  fn limit(self) -> Int { @end }
}

pub fn Folds.all_open(sections: [Section]) -> Folds {
  proved require do_nest(sections)
  claim result.sections == sections and every is_folded in result.folded { not is_folded }

  folded = List.filled(sections.size, false)
  Folds { sections: proof_only(sections), folded, cuts: [], bodies: Index([]) }
}

// Section number i is folded if folded[i] is true.
pub fn Folds.new(sections: [Section], take folded: List<Bool>) -> Folds {
  require folded.size == sections.size
  proved require do_nest(sections)
  claim result.sections == sections and result.folded == old folded

  ids = hiders_in_order(sections, folded)
  cuts = cuts_of(ids, sections)
  bodies = Index(ids.map(id => {
    Body { section: id, start: sections[id].body_start(), end: sections[id].body_end() }
  }))

  Folds { sections: proof_only(sections), folded, cuts, bodies }
}

// Returns the folded sections that have a body, outermost first.
fn hiders_in_order(sections: [Section], folded: [Bool]) -> List<Size> {
  require folded.size == sections.size
  claim every id in result { id < sections.size and folded[id] and has_body(sections[id]) }
  claim every id, section in sections {
    if folded[id] and has_body(section) { result.has(id) }
  }

  claim are_outermost_first(result, sections)

  var ids = List<Size>()
  for id, is_folded in folded {
    if is_folded and sections[id].body_start() < sections[id].body_end() { ids.push(id) }
  }

  ids.sort_by(id => nesting_order(sections[id]))
  ids
}

// Makes a cut for each of these sections that isn't inside another of them.
fn cuts_of(ids: [Size], sections: [Section]) -> List<Cut> {
  proved require every id in ids { id < sections.size and has_body(sections[id]) }
  proved require do_nest(sections) and are_outermost_first(ids, sections)
  claim are_in_order(result)
  claim every cut in result {
    any id in ids { cut.section == sections[id] }
  }

  claim every id in ids {
    any cut in result { cut.holds(sections[id]) }
  }

  var cuts = List<Cut>()
  for at, id in ids {
    invariant are_in_order(cuts)
    invariant every cut in cuts {
      any i in 0..at { cut.section == sections[ids[i]] }
    }

    // A section that was skipped is inside one that has a cut.
    invariant every i in 0..at {
      any cut in cuts { cut.holds(sections[ids[i]]) }
    }

    section = sections[id]
    if cuts.last() is some(last) and section.start < last.section.body_end() { continue }

    cuts.push(Cut { section, position: section.body_start() - (cuts.last()?.total() else 0) })
  }

  cuts
}

// A hidden row has the position where the outermost folded section that hides it starts.
pub fn Folds.position_of(self, row: Int) -> Int {
  claim is_position_of(result, row, @sections, @folded)
  claim min(row, 0) <= result <= row and result >= row - max_size

  cut = @last_cut_from(row) else return row
  proof header_shows(self, cut)
  if row < cut.section.body_end() { cut.position - cut.section.header } else { row - cut.total() }
}

pub fn Folds.row_at(self, position: Int) -> Int {
  proved require position <= @position_of(Int.max_value())
  claim not is_hidden(result, @sections, @folded)
  claim rows_before(result, @sections, @folded) == position

  // Several cuts may share a position, and the row that shows there is after them all.
  count = @cuts.partition_point(cut => cut.position <= position)
  row = if count == 0 { position } else { position + @cuts[count - 1].total() }
  proof cuts_count_rows(@cuts, count, row, @sections, @folded)
  row
}

pub fn Folds.is_hidden(self, row: Int) -> Bool {
  claim result == is_hidden(row, @sections, @folded)

  @last_cut_from(row) is some(cut) and row < cut.section.body_end()
}

// Returns the folded sections that have row in their bodies, outermost first.
pub fn Folds.hiding(self, row: Int, sections: [Section]) -> List<Size> {
  proved require sections == @sections
  claim every id in result { hides(id, row, sections, @folded) }
  claim every id in 0..sections.size {
    if hides(id, row, sections, @folded) { result.has(id) }
  }

  claim every j in 0..result.size {
    every i in 0..j {
      result[i] == result[j] or encloses(sections[result[i]], sections[result[j]])
    }
  }

  var ids = @bodies.touching(row, row).map(body => body.section)
  ids.sort_by(id => nesting_order(sections[id]))
  proof hiders_enclose(ids, row, sections, @folded)
  ids
}

// Returns what's left of a section, in positions. One that's hidden is left empty.
pub fn Folds.cut_out(self, section: Section) -> Section {
  proved require @sections.has(section)
  claim is_left_of(result, section, @sections, @folded)
  claim result.start == result.end or result.header == section.header

  (start, end) = (@showing_before(section.start), @showing_before(section.end))
  proof ends_show_unless_hidden(section, @sections, @folded)
  if start == end {
    return Section { ..section, start, end, header: 0, footer: 0 }
  }

  Section { ..section, start, end }
}

// Counts the rows before this one that show.
fn Folds.showing_before(self, row: Size) -> Size {
  claim result == rows_before(row, @sections, @folded)

  cut = @last_cut_from(row) else return row
  max(cut.position, row - cut.total())
}

// Returns the last cut whose body starts at or before row.
fn Folds.last_cut_from(self, row: Int) -> Cut? {
  claim tells_of(result, row, @sections, @folded)
  claim if result is some(cut) { @cuts.has(cut) and cut.section.body_start() <= row }
  claim if row >= max_size { result == @cuts.last() }

  count = @cuts.partition_point(cut => cut.section.body_start() <= row)
  proof cuts_count_rows(@cuts, count, row, @sections, @folded)
  @cuts.get(count - 1)
}

// How many rows this cut and those before it take out.
fn Cut.total(self) -> Int { @section.body_end() - @position }

// Section number id is folded, and has row in its body.
pub spec fn hides(id: Int, row: Int, sections: [Section], folded: [Bool]) -> Bool {
  folded.get(id) == true
    and sections.get(id) is some(section)
    and section.start + section.header <= row < section.end - section.footer
}

pub spec fn is_hidden(row: Int, sections: [Section], folded: [Bool]) -> Bool {
  any id in 0..sections.size { hides(id, row, sections, folded) }
}

// Counts the rows that show from the top of the document to this one, a row at a time.
pub spec fn rows_before(row: Int, sections: [Section], folded: [Bool]) -> Int {
  claim min(row, 0) <= result <= row

  if row <= 0 { return row }
  rows_before(row - 1, sections, folded) + if is_hidden(row - 1, sections, folded) { 0 } else { 1 }
}

pub spec fn is_position_of(position: Int, row: Int, sections: [Section], folded: [Bool]) -> Bool {
  if not is_hidden(row, sections, folded) { return position == rows_before(row, sections, folded) }

  any id, outermost in sections {
    hides(id, row, sections, folded)
      and position == rows_before(outermost.start, sections, folded)
      and every other, section in sections {
        if hides(other, row, sections, folded) { outermost.start <= section.start }
      }
  }
}

// Each part of the section keeps just its rows that show.
pub spec fn is_left_of(
  left: Section,
  section: Section,
  sections: [Section],
  folded: [Bool],
) -> Bool {
  left.start == rows_before(section.start, sections, folded)
    and left.start + left.header == rows_before(section.start + section.header, sections, folded)
    and left.end - left.footer == rows_before(section.end - section.footer, sections, folded)
    and left.end == rows_before(section.end, sections, folded)
    and left.priority == section.priority
}

// The document is what's left of the sections when the folded bodies are cut out.
pub spec fn is_cut_out(document: [Section], sections: [Section], folded: [Bool]) -> Bool {
  document.size == sections.size
    and every id, section in sections { is_left_of(document[id], section, sections, folded) }
}
