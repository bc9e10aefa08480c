// Works out which headers and footers of nested sections are pinned at a scroll offset.
//
// Rows, positions and heights are whole numbers in any one unit, such as pixels or lines of text,
// and grow downward from the top of the document. A row is a place in the whole document, and a
// position is a place in what folding has left showing. An offset is a position.

pub module

part outline/jumping, outline/layout, outline/stops
part laws, proofs/sticky

must only panic explicitly

import ./folds { Folds, hides, is_cut_out, is_hidden, is_position_of, rows_before, rows_between }
import ./index { Index }
import ./sections { are_depths, depths_of, do_clash, do_nest, encloses, is_too_short }
import ./stacking {
  Band, Edge, Pile, Position, Side, all_yielded, are_nested, arrange, band_of, can_nest,
  height_over, heights_above, is_chain, is_complete, is_passed_over, is_ranked, is_sound,
  is_stacked, is_whole_or_pushed, rests_on_all_around, same_height_over, those_that_fit,
  turning_points,
}

// No section or viewport is larger than this, since their sizes are of type Size.
const max_size = 1 << 56

pub type Section = sections.Section
pub type Problem = sections.Problem

// These may be negative, so that a bouncing view's row, or a -1, gets an answer and not a panic.
pub type Row = Int where it <= max_size
pub type SectionNumber = Int where it <= max_size

// No section has this number.
pub data UnknownSection { section: SectionNumber }

UnknownSection is Shown {
  fn text(self) -> Text { "there's no section {@section}" }
}

pub type Percent = Int where 0 <= it <= 100
pub type Step = Int where it >= 1

// The cap is how much of the height may be covered by what's pinned. The view comes to rest only at
// a stop, which is 0, a multiple of the step, or the greatest offset that it allows.
pub data Viewport { height: Size, cap: Size, step: Step = 1 } where cap <= height

// Caps what's pinned at a share of the height, rounded down.
pub fn Viewport.new(height: Size, percent: Percent, step: Step = 1) -> Viewport {
  claim result.height == height and result.step == step
  claim 100 * result.cap <= height * percent < 100 * (result.cap + 1)

  Viewport { height, cap: height * percent / 100, step }
}

// A header or footer to draw over the scrolled content.
pub data Pin {
  section: Size,   // The section's number, which is where it is in the list that was given.
  top: Int,        // Where to draw it, measured from the top of the viewport.
  visible: Size,   // Less than its height while it slides under an outer pin or off the viewport.
  is_stuck: Bool,  // False while it's still at its own place in the document.
}

// What's pinned to one edge of the viewport.
pub data Stack {
  pins: List<Pin> = [],  // Outermost first. Draw them in reverse, so that outer ones cover inner.
  height: Size = 0,  // How much of the viewport the pins cover.
  yielded: List<Size> = [],  // The sections that would have a pin here if there were room.
}

pub data Layout { headers: Stack = Stack {}, footers: Stack = Stack {} }

// Where the reader was before a change: the headers that were pinned, and the row just below them.
pub type Place {
  pub readonly viewport: Viewport,
  pub readonly headers: Stack,
  pub readonly row: Int,
  pub readonly section_count: Size,  // Of the outline that it was noted in.

  // Each pin's section, since its number may mean another in an outline that has been rebuilt.
  pub readonly pinned: List<Section>,
}
  claim @row >= 0 and @headers.height <= @viewport.cap and every pin in @headers.pins {
    pin.section < @section_count and -max_size <= pin.top <= @viewport.cap
  }
  claim @pinned.size == @headers.pins.size

// A row to keep in sight, and how far it was below the top of the viewport.
data Anchor { row: Int, top: Int }

// A document's sections, checked and ready for any viewport and offset.
pub type Outline {
  pub readonly sections: List<Section>,  // As they were given, whatever is folded.
  folds: Folds,

  // The sections with the folded bodies cut out. The indexes are built from these.
  shown: ProofOnly<List<Section>>,
  headers: Index,
  footers: Index,
}
  claim every band in @headers.bands { is_from(band, :top, @shown) }
  claim every band in @footers.bands { is_from(band, :bottom, @shown) }
  claim do_nest(@sections) and do_nest(@shown)
  claim @folds.sections == @sections and is_cut_out(@shown, @sections, @folds.folded)
  claim every id, section in @shown {
    section.start == section.end or section.header == @sections[id].header
  }
  claim has_every_band(@headers.bands, :top, @shown)
  claim has_every_band(@footers.bands, :bottom, @shown)
  claim are_nested(@headers.bands) and are_nested(@footers.bands)
  claim indexes_of(@shown) == (@headers, @footers)

// The sections may be in any order, since their extents say how they nest.
pub fn Outline.new(take sections: List<Section>) -> Outline fails Problem {
  claim terminates
  claim succeeds == do_nest(old sections)
  claim if succeeds { result.sections == old sections }
  claim if succeeds {
    result.shown == old sections and not result.folds.folded.has(true)
  }

  claim if fails :too_short(id) { is_too_short(id, old sections) }
  claim if fails :overlap(a, b) { do_clash(a, b, old sections) }

  (headers, footers) = indexes_of(sections)
  folds = Folds.all_open(sections)
  Outline { shown: proof_only(sections), sections, folds, headers, footers }
}

// Folds and unfolds sections by number. One that's in both lists ends up folded. This takes about
// as long as building the outline, however many there are, so make one change and not many.
pub fn Outline.change(edit self, fold: [Int] = [], unfold: [Int] = []) fails UnknownSection {
  // The lists are of Ints, since a caller's list of Sizes wouldn't pass for one of SectionNumbers.
  require every id in fold { id <= max_size }
  require every id in unfold { id <= max_size }
  claim never panics
  claim terminates
  claim @sections == old @sections

  // A change with an unknown number is refused whole, and names it.
  claim fails == any id in fold + unfold { not @has_section(id) }
  claim if fails UnknownSection { section } {
    (fold + unfold).has(section) and not @has_section(section) and identical(self, old self)
  }

  claim if succeeds {
    every id, was_folded in old @folds.folded {
      @folds.folded[id] == (fold.has(id) or (was_folded and not unfold.has(id)))
    }
  }

  for id in fold { @check_number(id) }
  for id in unfold { @check_number(id) }

  var folded = @folds.folded
  for id in unfold { folded[id] = false }
  for at, id in fold {
    // The prover can do without this, but only by a long search.
    invariant every other, was_folded in @folds.folded {
      folded[other] == (fold[..at].has(other) or (was_folded and not unfold.has(other)))
    }

    folded[id] = true
  }

  if folded == @folds.folded { return }

  folds = Folds(@sections, folded)
  shown = @sections.map(section => folds.cut_out(section))
  proof what_is_left_nests(shown, @sections, folds.folded)
  (headers, footers) = indexes_of(shown) catch _ { panic("what's left of sections still nests") }
  @folds = folds
  @shown = proof_only(shown)
  @headers = headers
  @footers = footers
}

// A section that's hidden has a state too, which it's in when it shows again.
pub fn Outline.is_folded(self, section: SectionNumber) -> Bool fails UnknownSection {
  claim never panics
  claim terminates
  claim if @has_section(section) { succeeds and result == @folds.folded[section] } else { fails }
  claim if fails UnknownSection { section: named } { named == section }

  @check_number(section)
  @folds.folded[section]
}

fn Outline.check_number(self, section: SectionNumber) fails UnknownSection {
  if section < 0 or section >= @sections.size { fail UnknownSection { section } }
}

// Returns where a row is in what's left showing. For a hidden row, that's where the outermost
// folded section that hides it starts. The document's end gives the height of what's left.
pub fn Outline.position_of(self, row: Int) -> Int {
  claim never panics
  claim terminates
  claim is_position_of(result, row, @sections, @folds.folded)

  @folds.position_of(row)
}

// Returns the row that shows at a position.
pub fn Outline.row_at(self, position: Int) -> Int {
  require position <= @position_of(Int.max_value())  // Or the row wouldn't fit in an Int.
  claim never panics
  claim terminates
  claim @shows_row(result) and rows_before(result, @sections, @folds.folded) == position

  @folds.row_at(position)
}

// Returns the folded sections that hide a row, outermost first. Unfolding just those shows it.
pub fn Outline.hiding(self, row: Int) -> List<Size> {
  claim never panics
  claim terminates
  claim every id in result { hides(id, row, @sections, @folds.folded) }
  claim every id in 0..@sections.size {
    if hides(id, row, @sections, @folds.folded) { result.has(id) }
  }

  claim every j in 0..result.size {
    every i in 0..j {
      result[i] == result[j] or encloses(@sections[result[i]], @sections[result[j]])
    }
  }

  @folds.hiding(row, @sections)
}

// Notes where the reader is. Call it before a change, and pass the result to `offset_keeping`
// after. A negative offset counts as 0.
pub fn Outline.place_at(self, offset: Int, viewport: Viewport) -> Place {
  claim never panics
  claim terminates
  claim result.viewport == viewport and result.section_count == @sections.size

  spec position = min(max(offset, 0), @position_of(Int.max_value()))
  claim result.headers == @layout(position, viewport).headers
  claim every at, pin in result.headers.pins { result.pinned[at] == @sections[pin.section] }
  claim @shows_row(result.row) and @position_of(result.row) == position + result.headers.height

  start = offset.clamp(0, @position_of(Int.max_value()))  // There's no row beyond that.
  headers = @layout(start, viewport).headers
  Place {
    viewport,
    row: @folds.row_at(start + headers.height),
    pinned: headers.pins.map(pin => @sections[pin.section]),
    headers,
    section_count: @sections.size,
  }
}

// Returns the offset to use after a change, given the place before it. That keeps the anchor at
// the same height in the viewport, as nearly as 0 and max_offset allow. If the anchor would be out
// of sight there, it's the offset of a jump to the anchor. Like a jump, it goes back to a stop of
// the place's viewport.
//
// The place may come from any outline, but its rows aren't adjusted for edits to the text.
pub fn Outline.offset_keeping(self, place: Place, max_offset: Int? = none) -> Int {
  claim never panics
  claim terminates

  spec kept = @anchor_of(place)
  spec target = @position_of(kept.row)
  spec limit = max_offset else Int.max_value()

  // The anchor, or the folded section that stands for it, is never left out of sight at the top.
  claim 0 <= result <= max(limit, 0) and is_stop(result, place.viewport, max_offset)
  claim @is_in_sight(target, result, place.viewport)

  // Nor is it behind a footer, unless the step is large for the viewport, or the view is at its
  // end.
  claim @is_above_footers(target, result, place.viewport)
    or place.viewport.step > place.viewport.height - 2 * place.viewport.cap
    or result == max(limit, 0)

  // It keeps its height if it can, as nearly as the stops allow, and otherwise it's jumped to.
  spec steady = max(min(target - kept.top, limit), 0)
  claim if @shows_row(kept.row) and @is_in_sight(target, steady, place.viewport) {
    @is_last_stop(result, target, steady, place.viewport, max_offset)
      and (result == steady or not is_stop(steady, place.viewport, max_offset))
  } else {
    kept.row <= max_size and result == @offset_for(kept.row, place.viewport, max_offset)
  }

  anchor = @anchor_of(place)
  position = @position_of(anchor.row)
  proof sections_end_by(self, anchor.row)
  offset = (position - anchor.top).clamp(0, max(max_offset else Int.max_value(), 0))
  is_lost = @folds.is_hidden(anchor.row)
    or position < offset
    or @hides(position, @layout(offset, place.viewport).headers, offset)

  if is_lost { return @offset_for(anchor.row, place.viewport, max_offset) }
  @back_to_stop(position, offset, place.viewport, max_offset)
}

// The anchor is a pinned header that's now folded and still shows, or else the row below them all.
// A folded section is never pinned, so one that's folded now wasn't before. The place may be from
// another outline, so a pin counts only if its section here is the same, apart from its priority.
fn Outline.anchor_of(self, place: Place) -> Anchor {
  claim if any at, pin in place.headers.pins { @shows_folded(pin.section, place.pinned[at]) } {
    any at, pin in place.headers.pins {
      @shows_folded(pin.section, place.pinned[at])
        and result.row == place.pinned[at].start
        and result.top == pin.top
    }
  } else {
    result.row == place.row and result.top == place.headers.height
  }

  for at, pin in place.headers.pins {
    section = @sections.get(pin.section) else continue
    is_same = Section { ..section, priority: 0 } == Section { ..place.pinned[at], priority: 0 }
    if is_same and @folds.folded[pin.section] and not @folds.is_hidden(section.start) {
      return Anchor { row: section.start, top: pin.top }
    }
  }

  Anchor { row: place.row, top: place.headers.height }
}

// Returns the index of the headers, and that of the footers.
fn indexes_of(sections: [Section]) -> (Index, Index) fails Problem {
  claim succeeds == do_nest(sections)
  claim if fails :too_short(id) { is_too_short(id, sections) }
  claim if fails :overlap(a, b) { do_clash(a, b, sections) }
  claim if succeeds {
    is_index_of(result.0, :top, sections) and is_index_of(result.1, :bottom, sections)
  }

  depths = depths_of(sections)
  (Index(bands_on(:top, sections, depths)), Index(bands_on(:bottom, sections, depths)))
}

fn bands_on(side: Side, sections: [Section], depths: [Size]) -> List<Band> {
  require depths.size == sections.size
  claim every band in result { is_from(band, side, sections) }
  claim has_every_band(result, side, sections)
  claim if are_depths(depths, sections) { can_nest(result) }

  var bands = List<Band>()
  for id, section in sections {
    invariant every band in bands { band.section < id and band.rank.1 == -depths[band.section] }

    if band_of(side, id, section, depths[id]) is some(band) { bands.push(band) }
  }

  bands
}

spec fn is_index_of(index: Index, side: Side, sections: [Section]) -> Bool {
  are_from(index.bands, side, sections)
    and has_every_band(index.bands, side, sections)
    and are_nested(index.bands)
}

spec fn Outline.has_section(self, id: Int) -> Bool { 0 <= id < @sections.size }

spec fn Outline.shows_row(self, row: Int) -> Bool { not is_hidden(row, @sections, @folds.folded) }

// The section has the extent, header and footer that were noted. It's folded, and its first row
// isn't hidden.
spec fn Outline.shows_folded(self, id: Int, noted: Section) -> Bool {
  @sections.get(id) is some(section)
    and (section.start, section.end) == (noted.start, noted.end)
    and (section.header, section.footer) == (noted.header, noted.footer)
    and @folds.folded.get(id) == true
    and @shows_row(section.start)
}

spec fn has_every_band(bands: [Band], side: Side, sections: [Section]) -> Bool {
  every id, section in sections {
    if (side == :top and has_header(section)) or (side == :bottom and has_footer(section)) {
      any band in bands { band.section == id }
    }
  }
}

spec fn is_from(band: Band, side: Side, sections: [Section]) -> Bool {
  section = sections.get(band.section) else return false
  band.rank.0 == section.priority and match side {
    :top => band.height == section.header
      and band.start == section.start
      and band.limit == section.end - section.footer
    :bottom => band.height == section.footer
      and band.start == -section.end
      and band.limit == -(section.start + section.header)
  }
}
