// Works out which headers and footers of nested sections are pinned at a scroll offset.
//
// Positions and heights are whole numbers in any one unit, such as pixels or lines of text, and
// grow downward from the top of the document.

pub module

import ./sections { depths_of }

pub type Section = sections.Section
pub type Problem = sections.Problem

// A document's sections, checked and ready for any viewport and offset.
pub type Outline { pub readonly sections: List<Section> }

// The sections may be in any order, since their extents say how they nest.
pub fn Outline.new(take sections: List<Section>) -> Outline fails Problem {
  _ = depths_of(sections)
  Outline { sections }
}
