// Says how an outline's bands come from its sections, and shows that folding keeps those in order.

part of sticky

spec fn is_index_of(index: Index<Band>, side: Side, sections: [Section]) -> Bool {
  are_from(index.items, side, sections)
    and has_every_band(index.items, side, sections)
    and are_nested(index.items)
}

spec fn has_every_band(bands: [Band], side: Side, sections: [Section]) -> Bool {
  every id, section in sections {
    if (side == :top and has_header(section)) or (side == :bottom and has_footer(section)) {
      any band in bands { band.section == id }
    }
  }
}

spec fn is_from(band: Band, side: Side, sections: [Section]) -> Bool {
  section = sections.get(band.section) else return false
  band.rank.0 == section.priority and match side {
    :top => band.height == section.header
      and band.start == section.start
      and band.limit == section.end - section.footer
    :bottom => band.height == section.footer
      and band.start == -section.end
      and band.limit == -(section.start + section.header)
  }
}

spec fn are_from(bands: [Band], side: Side, sections: [Section]) -> Bool {
  every band in bands { is_from(band, side, sections) }
}

// Cutting keeps rows in order, so what was apart is still apart, and what was inside still is.
proof fn what_is_left_nests(shown: [Section], sections: [Section], folded: [Bool]) {
  require do_nest(sections), is_cut_out(shown, sections, folded)
  claim do_nest(shown)

  prove every first in 0..=max_size {
    every last in first..=max_size {
      rows_before(first, sections, folded) <= rows_before(last, sections, folded)
    }
  }
}

// A row that's beyond any that a section can have is still beyond them all after cutting.
proof fn sections_end_by(outline: Outline, row: Int) {
  claim if row >= max_size {
    outline.shows_row(row) and every section in outline.shown {
      section.end <= rows_before(row, outline.sections, outline.folds.folded)
    }
  }
}
