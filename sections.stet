// The sections that a user describes, and how they nest.

// A section covers the document from start up to, but not including, end. Its header is the first
// part of that, its footer is the last, and its body is what lies between them.
pub data Section {
  start: Size,
  end: Size,
  header: Size,       // The header's height, or 0 if there's none.
  footer: Size = 0,   // The footer's height, or 0 if there's none.
  priority: Int = 0,  // When space is short, lower numbers yield first.
}

// Each number is a section's position in the list that was given.
pub type Problem =
  | too_short(Size)      // It ends before it starts, or has no room for its header and footer.
  | overlap(Size, Size)  // They overlap, and neither lies wholly in the other's body.

Problem is Shown {
  fn text(self) -> Text {
    match self {
      :too_short(id) => "section {id} ends too soon to hold its header and footer"
      :overlap(a, b) => "sections {a} and {b} overlap, but neither is inside the other's body"
    }
  }
}

pub fn Section.body_start(self) -> Int { @start + @header }

pub fn Section.body_end(self) -> Int { @end - @footer }

// Returns how many sections are around each one. Sections that don't nest are refused, since a row
// would then be pinned twice, or under the header of a section that it isn't part of.
pub fn depths_of(sections: [Section]) -> List<Size> fails Problem {
  if sections.find_where(it => it.body_start() > it.body_end()) is some(id) { fail :too_short(id) }

  var depths = List<Size>.filled(sections.size, 0), around = List<Size>()
  for id in outermost_first(sections) {
    section = sections[id]
    if section.start == section.end { continue }  // It covers nothing, so it overlaps nothing.

    while around.last() is some(last) and sections[last].end <= section.start { _ = around.pop() }
    if around.last() is some(parent) and not is_in_body(section, sections[parent]) {
      fail :overlap(parent, id)
    }

    depths[id] = around.size
    around.push(id)
  }

  depths
}

fn is_in_body(inner: Section, outer: Section) -> Bool {
  outer.body_start() <= inner.start and inner.end <= outer.body_end()
}

// Of two sections with the same extent, only one with no header or footer can hold the other.
fn outermost_first(sections: [Section]) -> List<Size> {
  var ids = List<Size>.filled_by(sections.size, id => id)
  ids.sort_by(id => {
    section = sections[id]
    (section.start, -section.end, section.header + section.footer)
  })

  ids
}
