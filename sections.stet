// The sections that a user describes, and how they nest.

// No section or viewport is larger than this, since their sizes are of type Size.
pub const max_size = 1 << 56

// A section covers the document from start up to, but not including, end. Its header is the first
// part of that, its footer is the last, and its body is what lies between them.
pub data Section {
  start: Size,
  end: Size,
  header: Size,       // The header's height, or 0 if there's none.
  footer: Size = 0,   // The footer's height, or 0 if there's none.
  priority: Int = 0,  // When space is short, lower numbers yield first.
}

// Each number is a section's position in the list that was given.
pub type Problem =
  | too_short(Size)      // It ends before it starts, or has no room for its header and footer.
  | overlap(Size, Size)  // They overlap, and neither lies wholly in the other's body.

Problem is Shown {
  fn text(self) -> Text {
    match self {
      :too_short(id) => "section {id} ends too soon to hold its header and footer"
      :overlap(a, b) => "sections {a} and {b} overlap, but neither is inside the other's body"
    }
  }
}

pub fn Section.body_start(self) -> Int { @start + @header }

pub fn Section.body_end(self) -> Int { @end - @footer }

// Returns how many sections are around each one. Sections that don't nest are refused, since a row
// would then be pinned twice, or under the header of a section that it isn't part of.
pub fn depths_of(sections: [Section]) -> List<Size> fails Problem {
  claim if succeeds { do_nest(sections) and are_depths(result, sections) }
  claim if fails :too_short(id) { is_too_short(id, sections) }
  claim if fails :overlap(a, b) { do_clash(a, b, sections) }

  if sections.find_where(it => it.body_start() > it.body_end()) is some(id) { fail :too_short(id) }

  var depths = List<Size>.filled(sections.size, 0), around = List<Size>()
  ids = outermost_first(sections)
  for at, id in ids {
    invariant every depth, open in around {
      ids[..at].has(open) and depths[open] == depth and sections[open].start < sections[open].end
    }

    invariant every inner in 0..around.size {
      every outer in 0..inner { encloses(sections[around[outer]], sections[around[inner]]) }
    }

    // A section that's no longer open is over before any of the rest start.
    invariant every done in 0..at {
      sections[ids[done]].start == sections[ids[done]].end
        or around.get(depths[ids[done]]) == ids[done]
        or every rest in at..ids.size { sections[ids[done]].end <= sections[ids[rest]].start }
    }

    invariant every second in 0..at {
      every first in 0..second { are_ranked(ids[first], ids[second], sections, depths) }
    }

    section = sections[id]
    if section.start == section.end { continue }  // It covers nothing, so it overlaps nothing.

    spec before = around
    while around.last() is some(last) and sections[last].end <= section.start {
      invariant around.size <= before.size and around == before[..around.size]
      invariant every i in around.size..before.size { sections[before[i]].end <= section.start }

      _ = around.pop()
    }

    if around.last() is some(parent) and not is_in_body(section, sections[parent]) {
      fail :overlap(parent, id)
    }

    depths[id] = around.size
    around.push(id)
  }

  depths
}

fn is_in_body(inner: Section, outer: Section) -> Bool {
  outer.body_start() <= inner.start and inner.end <= outer.body_end()
}

// Sorts a section before those that are inside it or after it. Of two sections with the same
// extent, only one with no header or footer can hold the other.
pub fn nesting_order(section: Section) -> (Int, Int, Int) {
  (section.start, -section.end, section.header + section.footer)
}

fn outermost_first(sections: [Section]) -> List<Size> {
  claim every id in result { id < sections.size }
  claim every id in 0..sections.size { result.has(id) }
  claim every j in 0..result.size {
    every i in 0..j {
      result[i] != result[j] and comes_first(sections[result[i]], sections[result[j]])
    }
  }

  var ids = List<Size>.filled_by(sections.size, id => id)
  ids.sort_by(id => nesting_order(sections[id]))
  ids
}

// Each section has room for its header and footer, and any two are apart or one is in the other.
pub spec fn do_nest(sections: [Section]) -> Bool {
  (every section in sections { has_room(section) }) and every i, a in sections {
    every j, b in sections { i == j or are_compatible(a, b) }
  }
}

pub spec fn is_too_short(id: Int, sections: [Section]) -> Bool {
  sections.get(id) is some(section) and not has_room(section)
}

pub spec fn do_clash(i: Int, j: Int, sections: [Section]) -> Bool {
  i != j and sections.get(i) is some(a) and sections.get(j) is some(b) and not are_compatible(a, b)
}

// A section is deeper than any that's around it.
pub spec fn are_depths(depths: [Size], sections: [Section]) -> Bool {
  depths.size == sections.size and every i in 0..sections.size {
    every j in 0..sections.size {
      i == j or are_ranked(i, j, sections, depths) or are_ranked(j, i, sections, depths)
    }
  }
}

spec fn are_ranked(outer: Int, inner: Int, sections: [Section], depths: [Size]) -> Bool {
  a = sections.get(outer) else return false
  b = sections.get(inner) else return false
  are_apart(a, b) or (encloses(a, b) and (depths.get(outer) else 0) < (depths.get(inner) else 0))
}

spec fn has_room(section: Section) -> Bool {
  section.header + section.footer <= section.end - section.start
}

pub spec fn has_body(section: Section) -> Bool {
  section.header + section.footer < section.end - section.start
}

spec fn are_compatible(a: Section, b: Section) -> Bool {
  are_apart(a, b) or encloses(a, b) or encloses(b, a)
}

spec fn are_apart(a: Section, b: Section) -> Bool { max(a.start, b.start) >= min(a.end, b.end) }

pub spec fn encloses(outer: Section, inner: Section) -> Bool {
  outer.start + outer.header <= inner.start and inner.end + outer.footer <= outer.end
}

pub spec fn comes_first(a: Section, b: Section) -> Bool {
  (a.start, -a.end, a.header + a.footer) <= (b.start, -b.end, b.header + b.footer)
}
