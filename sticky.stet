// Works out which headers and footers of nested sections are pinned at a scroll offset.
//
// Rows, positions and heights are whole numbers in any one unit, such as pixels or lines of text,
// and grow downward from the top of the document. A row is a place in the whole document, and a
// position is a place in what folding has left showing. An offset is a position. Only a fold
// hides a row. A pin that's drawn over one covers it, and the row is then behind that pin.
//
// This file has the public types, and `Outline.new`. The other public calls are at the top of these
// parts, each of which ends with the spec functions that its claims use:
//
//   outline/layout.stet         layout
//   outline/jumping.stet        offset_for
//   outline/folding.stet        change, is_folded, position_of, row_at, hiding
//   outline/keeping_place.stet  place_at, offset_keeping

pub module

part outline/folding, outline/jumping, outline/keeping_place, outline/layout, outline/stops
part laws, proofs/layout, proofs/sticky

must only panic explicitly

import ./folds { Folds, hides, is_cut_out, is_hidden, is_position_of, rows_before, rows_between }
import ./index { Index }
import ./sections {
  are_depths, depths_of, do_clash, do_nest, encloses, has_body, is_too_short, max_size,
}
import ./stacking {
  Band, Edge, Pile, Position, Side, all_yielded, are_nested, arrange, band_of, can_nest,
  height_over, heights_above, is_chain, is_complete, is_passed_over, is_ranked, is_sound,
  is_stacked, is_whole_or_pushed, whole_pile_adds_up, same_height_over, those_that_fit,
  turning_points,
}

pub type Section = sections.Section
pub type Problem = sections.Problem

// These may be negative, so that a bouncing view's row, or a -1, gets an answer and not a panic.
pub type Row = Int where it <= max_size
pub type SectionNumber = Int where it <= max_size

// No section has this number.
pub data UnknownSection { section: SectionNumber }

UnknownSection is Shown {
  fn text(self) -> Text { "there's no section {@section}" }
}

pub type Percent = Int where 0 <= it <= 100
pub type Step = Int where it >= 1

// The cap is how much of the height may be covered by what's pinned. The view can stop only at 0,
// a multiple of the step, or the greatest offset that it allows.
pub data Viewport { height: Size, cap: Size, step: Step = 1 } where cap <= height

// Caps what's pinned at a share of the height, rounded down.
pub fn Viewport.new(height: Size, percent: Percent, step: Step = 1) -> Viewport {
  claim result.height == height and result.step == step
  claim 100 * result.cap <= height * percent < 100 * (result.cap + 1)

  Viewport { height, cap: height * percent / 100, step }
}

// A header or footer to draw over the scrolled content.
pub data Pin {
  section: Size,   // The section's number, which is where it is in the list that was given.
  top: Int,        // Where to draw it, measured from the top of the viewport.
  visible: Size,   // Less than its height while it slides under an outer pin or off the viewport.
  is_stuck: Bool,  // False while it's still at its own place in the document.
}

// What's pinned to one edge of the viewport.
pub data Stack {
  pins: List<Pin> = [],  // Outermost first. Draw them in reverse, so that outer ones cover inner.
  height: Size = 0,  // How much of the viewport the pins cover.
  yielded: List<Size> = [],  // The sections that would have a pin here if there were room.
}

pub data Layout { headers: Stack = Stack {}, footers: Stack = Stack {} }

// Where the reader was before a change: the headers that were pinned, and the row just below them.
pub type Place {
  pub readonly viewport: Viewport,
  pub readonly headers: Stack,
  pub readonly row: Int,

  // How many sections the outline had. This is only for callers to read. Nothing here depends on
  // it, since any outline takes any place.
  pub readonly section_count: Size,

  // Each pin's section, since its number may mean another in an outline that has been rebuilt.
  pub readonly pinned: List<Section>,
}
  claim @row >= 0
    and @headers.height <= @viewport.cap
    and every pin in @headers.pins { -max_size <= pin.top <= @viewport.cap }
  claim @pinned.size == @headers.pins.size
  claim every pin in @headers.pins { pin.section < @section_count }  // For callers only.

// A document's sections, checked and ready for any viewport and offset.
pub type Outline {
  pub readonly sections: List<Section>,  // As they were given, whatever is folded.
  folds: Folds,

  // The sections with the folded bodies cut out. The indexes are built from these.
  shown: ProofOnly<List<Section>>,
  headers: Index<Band>,
  footers: Index<Band>,
}
  claim every band in @headers.items { is_from(band, :top, @shown) }
  claim every band in @footers.items { is_from(band, :bottom, @shown) }
  claim do_nest(@sections) and do_nest(@shown)
  claim @folds.sections == @sections and is_cut_out(@shown, @sections, @folds.folded)
  claim every id, section in @shown {
    section.start == section.end or section.header == @sections[id].header
  }
  claim has_every_band(@headers.items, :top, @shown)
  claim has_every_band(@footers.items, :bottom, @shown)
  claim are_nested(@headers.items) and are_nested(@footers.items)
  claim indexes_of(@shown) == (@headers, @footers)

// The sections may be in any order, since their extents say how they nest.
pub fn Outline.new(take sections: List<Section>) -> Outline fails Problem {
  claim terminates
  claim succeeds == do_nest(old sections)
  claim if succeeds { result.sections == old sections }
  claim if succeeds {
    result.shown == old sections and not result.folds.folded.has(true)
  }

  claim if fails :too_short(id) { is_too_short(id, old sections) }
  claim if fails :overlap(a, b) { do_clash(a, b, old sections) }

  (headers, footers) = indexes_of(sections)
  folds = Folds.all_open(sections)
  Outline { shown: proof_only(sections), sections, folds, headers, footers }
}

// Returns the index of the headers, and that of the footers.
fn indexes_of(sections: [Section]) -> (Index<Band>, Index<Band>) fails Problem {
  claim succeeds == do_nest(sections)
  claim if fails :too_short(id) { is_too_short(id, sections) }
  claim if fails :overlap(a, b) { do_clash(a, b, sections) }
  claim if succeeds {
    is_index_of(result.0, :top, sections) and is_index_of(result.1, :bottom, sections)
  }

  depths = depths_of(sections)
  (Index(bands_on(:top, sections, depths)), Index(bands_on(:bottom, sections, depths)))
}

fn bands_on(side: Side, sections: [Section], depths: [Size]) -> List<Band> {
  require depths.size == sections.size
  claim every band in result { is_from(band, side, sections) }
  claim has_every_band(result, side, sections)
  claim if are_depths(depths, sections) { can_nest(result) }

  var bands = List<Band>()
  for id, section in sections {
    invariant every band in bands { band.section < id and band.rank.1 == -depths[band.section] }

    if band_of(side, id, section, depths[id]) is some(band) { bands.push(band) }
  }

  bands
}
