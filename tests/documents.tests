// Builds documents for the tests that take generated input.

import sticky { Layout, Outline, Pin, Section, Stack, Viewport }
import ./helpers { pinned }

pub type Height = Int where 0 <= it <= 4
pub type Priority = Int where -1 <= it <= 1
pub type Room = Int where 0 <= it <= 12

// Sections are listed in order of this key, and from the top down where it's the same.
pub type SortKey = Int where 0 <= it <= 7

pub type Piece = open(Height, Height, Priority, SortKey) | text(Height) | close

// Writes a document from the top down, as an author would, so any pieces make a valid one. Then it
// shuffles the sections. A header or footer of 4 gets the height `tallest` instead.
pub fn document(pieces: [Piece], tallest: Size = 4) -> List<Section> {
  var sections = List<Section>(), keys = List<SortKey>(), open = List<Size>(), row = 0
  for piece in pieces + List<Piece>.filled(pieces.size, :close) {
    match piece {
      :open(top, bottom, priority, key) => {
        header = if top == 4 { tallest } else { top }
        footer = if bottom == 4 { tallest } else { bottom }
        keys.push(key)
        open.push(sections.size)
        sections.push(Section { start: row, end: row, header, footer, priority })
        row += header
      }
      :text(height) => row += height
      :close => if open.pop() is some(id) {
        row += sections[id].footer
        sections[id].end = row
      }
    }
  }

  ids = List<Size>.filled_by(sections.size, id => id)
  ids.sorted_by(id => keys[id]).map(id => sections[id])
}

pub fn height_of(sections: [Section]) -> Size { sections.map(section => section.end).max() else 0 }

pub fn has_body(section: Section) -> Bool {
  section.end - section.start > section.header + section.footer
}

pub fn is_inside(inner: Section, outer: Section) -> Bool {
  outer.start + outer.header <= inner.start and inner.end <= outer.end - outer.footer
}

// Gives each section a higher priority than those around it.
pub fn ranked_by_depth(sections: [Section]) -> List<Section> {
  sections.map(inner => {
    Section { ..inner, priority: sections.count(outer => is_inside(inner, outer)) }
  })
}

// One edge of the viewport, turned so that it's the top. A rule about headers can then be tried on
// footers too, while the two share a cap.
pub data View { sections: List<Section>, offset: Int, stack: Stack, opposite: Claimants }

// The sections that want room at an edge.
pub data Claimants { pinned: List<Size>, yielded: List<Size>, touching: List<Section> }

fn claimants(stack: Stack, take touching: List<Section>) -> Claimants {
  Claimants { pinned: pinned(stack), yielded: stack.yielded, touching }
}

fn top_view(outline: Outline, offset: Int, viewport: Viewport) -> View {
  Layout { headers, footers } = outline.layout(offset, viewport)
  touching = outline.sections.filter(it => it.end == offset + viewport.height - footers.height)
  View {
    sections: outline.sections,
    offset,
    stack: headers,
    opposite: claimants(footers, touching),
  }
}

fn upside_down(sections: [Section]) -> List<Section> {
  total = height_of(sections)
  sections.map(it => {
    Section {
      ..it,
      start: total - it.end,
      end: total - it.start,
      header: it.footer,
      footer: it.header,
    }
  })
}

// Turns the document upside down, and has offset count from what's then its top.
fn bottom_view(outline: Outline, offset: Int, viewport: Viewport) -> View {
  total = height_of(outline.sections)
  sections = upside_down(outline.sections)
  upright_offset = total - offset - viewport.height
  Layout { headers, footers } = outline.layout(upright_offset, viewport)
  touching = outline.sections.filter(it => it.start == upright_offset + headers.height)
  pins = footers.pins.map(pin => {
    Pin { ..pin, top: viewport.height - pin.top - sections[pin.section].header }
  })

  View {
    sections,
    offset,
    stack: Stack { ..footers, pins },
    opposite: claimants(headers, touching),
  }
}

pub type Side = top | bottom

// Returns what one edge shows at each offset, from just before the document to just after it.
pub fn scroll_through(sections: [Section], side: Side, viewport: Viewport) -> List<View> {
  outline = Outline.new(sections)
  List<View>.filled_by(height_of(sections) + 2, at => match side {
    :top => top_view(outline, at - 1, viewport)
    :bottom => bottom_view(outline, at - 1, viewport)
  })
}

// Returns the headers at an offset. For the bottom side, they're laid out as the footers of a
// document that's upside down.
pub fn stack_at(sections: [Section], side: Side, offset: Int, viewport: Viewport) -> Stack {
  match side {
    :top => top_view(Outline.new(sections), offset, viewport).stack
    :bottom => bottom_view(Outline.new(upside_down(sections)), offset, viewport).stack
  }
}
