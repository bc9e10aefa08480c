// Builds documents for the tests that take generated input.

import sticky { Section }

pub type Height = Int where 0 <= it <= 4
pub type Priority = Int where -1 <= it <= 1

pub type Step = open(Height, Height, Priority) | text(Height) | close

// Writes a document from the top down, as an author would, so any steps make a valid one.
pub fn document(steps: [Step]) -> List<Section> {
  var sections = List<Section>(), open = List<Size>(), row = 0
  for step in steps + List<Step>.filled(steps.size, :close) {
    match step {
      :open(header, footer, priority) => {
        open.push(sections.size)
        sections.push(Section { start: row, end: row, header, footer, priority })
        row += header
      }
      :text(height) => row += height
      :close => if open.pop() is some(id) {
        row += sections[id].footer
        sections[id].end = row
      }
    }
  }

  sections
}

pub fn height_of(sections: [Section]) -> Size { sections.map(section => section.end).max() else 0 }

pub fn has_body(section: Section) -> Bool {
  section.end - section.start > section.header + section.footer
}

pub fn is_inside(inner: Section, outer: Section) -> Bool {
  outer.start + outer.header <= inner.start and inner.end <= outer.end - outer.footer
}
