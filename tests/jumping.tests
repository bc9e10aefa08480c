import sticky { Outline, Section, Stack, Viewport }
import ./documents { Piece, Room, document, height_of, ranked_by_depth }
import ./helpers { is_behind }

const viewport = Viewport { height: 200, cap: 50 }

// A chapter with a single part.
fn one_part(part_priority: Int = 0) -> Outline {
  Outline.new([
    Section { start: 100, end: 900, header: 30 },
    Section { start: 200, end: 500, header: 20, priority: part_priority },
  ])
}

test "a row lands just below the headers of its own sections" {
  expect one_part().offset_for(50, viewport) == 50
  expect one_part().offset_for(150, viewport) == 120
  expect one_part().offset_for(400, viewport) == 350
  expect one_part().offset_for(500, viewport) == 470
  expect one_part().offset_for(1 << 56, viewport) == 1 << 56
}

test "a row in a header lands with that header below its parent's" {
  expect one_part().offset_for(each(200..=220), viewport) == 170
}

test "a row in a header that isn't pinned lands like any other, below the rest of that header" {
  expect one_part().offset_for(210, Viewport { height: 200, cap: 30 }) == 180
  expect Outline.new([Section { start: 100, end: 120, header: 20 }]).offset_for(110, viewport)
    == 110
}

test "a header that yields leaves no gap above a row that's jumped to" {
  short = Viewport { height: 200, cap: 30 }
  expect one_part().offset_for(400, short) == 370
  expect one_part(part_priority: 1).offset_for(400, short) == 380
}

test "of two exact offsets, a jump takes the one that shows more above the row" {
  // At 200 the part's header is at the top, and has pushed out the chapter's.
  expect one_part(part_priority: 1).offset_for(200, Viewport { height: 200, cap: 30 }) == 170
}

test "a row that a returning header would cover stops short of it" {
  expect one_part(part_priority: 1).offset_for(510, Viewport { height: 200, cap: 30 }) == 499
}

test "a jump goes no further than the view can scroll" {
  expect one_part().offset_for(890, viewport, max_offset: 700) == 700
  expect one_part().offset_for(400, viewport, max_offset: 700) == 350
  expect one_part().offset_for(150, viewport, max_offset: 0) == 0
}

test "a document that's shorter than the viewport stays at its top" {
  sections = [Section { start: 0, end: 150, header: 30 }]
  max_offset = height_of(sections) - viewport.height
  expect Outline.new(sections).offset_for(100, viewport, max_offset) == 0
}

// Whether the stack comes down to row without covering it, with nothing in it sliding or over. The
// outline has no folds, so a row is its own position.
fn is_at_rest(outline: Outline, row: Int, stack: Stack, offset: Int) -> Bool {
  row <= offset + stack.height
    and not is_behind(outline, row, stack, offset)
    and stack.pins.all(pin => {
      section = outline.sections[pin.section]
      pin.visible == section.header and row < section.end - section.footer
    })
}

// Jumps to every row, and compares each result with a search of all the offsets up to max_offset.
fn expect_best_offsets(sections: [Section], view: Viewport, max_offset: Int = 1 << 56) {
  outline = Outline.new(sections)
  stacks = List<Stack>.filled_by(height_of(sections) + 2, at => outline.layout(at, view).headers)
  for row in 0..=height_of(sections) {
    found = outline.offset_for(row, view, max_offset)
    last = max_offset.clamp(0, row)
    expect 0 <= found <= last and not is_behind(outline, row, stacks[found], found)

    for offset in 0..=last {
      if is_at_rest(outline, row, stacks[offset], offset) {
        expect found <= offset and is_at_rest(outline, row, stacks[found], found)
      }
    }

    if row <= found + stacks[found].height { continue }

    // There's a gap, so one more step has to cover the row, and no offset may do better.
    expect found == last or is_behind(outline, row, stacks[found + 1], found + 1)
    for offset in 0..=last {
      expect offset + stacks[offset].height < row or is_behind(outline, row, stacks[offset], offset)
    }
  }
}

test "a row lands exactly if any offset lets it" (pieces: List<Piece>, cap: Room, spare: Room) {
  expect_best_offsets(document(pieces), Viewport { height: cap + spare, cap })
}

test "a row among headers that are too tall lands exactly if any offset lets it" (
  pieces: List<Piece>,
  cap: Room,
  spare: Room,
) {
  expect_best_offsets(document(pieces, tallest: cap + 1), Viewport { height: cap + spare, cap })
}

test "when inner sections come first, a row lands exactly if any offset lets it" (
  pieces: List<Piece>,
  cap: Room,
  spare: Room,
) {
  expect_best_offsets(ranked_by_depth(document(pieces)), Viewport { height: cap + spare, cap })
}

test "a row lands exactly if any offset within a limit lets it" (
  pieces: List<Piece>,
  cap: Room,
  limit: u8,
) {
  sections = document(pieces)
  expect_best_offsets(sections, Viewport { height: 12, cap }, limit % (height_of(sections) + 1))
}

test "any number will do as a jump's limit" (pieces: List<Piece>, cap: Room, max_offset: Int) {
  expect_best_offsets(document(pieces), Viewport { height: 12, cap }, max_offset)
}

// Generated documents seldom reach the next six cases.
test "a row lands below a header that's about to slide, though a footer then takes its room" {
  sections = [
    Section { start: 0, end: 11, header: 1, footer: 4 },
    Section { start: 1, end: 6, header: 3, footer: 1, priority: 2 },
    Section { start: 11, end: 21, header: 2, footer: 4, priority: 3 },
  ]

  expect Outline.new(sections).offset_for(5, Viewport { height: 11, cap: 5 }) == 2
  expect_best_offsets(sections, Viewport { height: 11, cap: 5 }, max_offset: each(0..=5))
}

test "a row lands below a sliding header that has room only between two footers" {
  sections = [
    Section { start: 0, end: 26, header: 2, footer: 2 },
    Section { start: 2, end: 13, header: 4, footer: 4, priority: 2 },
    Section { start: 15, end: 24, header: 0, footer: 1, priority: 1 },
    Section { start: 15, end: 23, header: 0, footer: 4, priority: 3 },
  ]

  expect Outline.new(sections).offset_for(9, Viewport { height: 10, cap: 7 }) == 5
  expect_best_offsets(sections, Viewport { height: 10, cap: 7 }, max_offset: each(2..=9))
}

test "a row lands in a header that has room only once it's being pushed" {
  sections = [
    Section { start: 18, end: 29, header: 4, priority: 1 },
    Section { start: 22, end: 29, header: 1, footer: 1, priority: 3 },
    Section { start: 29, end: 52, header: 1, footer: 4, priority: 3 },
  ]

  expect Outline.new(sections).offset_for(21, Viewport { height: 11, cap: 4 }, 20) == 19
  expect_best_offsets(sections, Viewport { height: 11, cap: 4 }, max_offset: each(17..=21))
}

test "a row lands at the limit of scrolling, if a sliding header ends at it there" {
  sections = [
    Section { start: 0, end: 30, header: 4, footer: 3, priority: 1 },
    Section { start: 9, end: 14, header: 2, footer: 2, priority: 3 },
    Section { start: 15, end: 24, header: 0, footer: 4, priority: 3 },
  ]

  expect Outline.new(sections).offset_for(12, Viewport(6, 100), max_offset: 10) == 10
  expect_best_offsets(sections, Viewport(6, 100), max_offset: each(6..=12))
}

test "a row lands below a sliding header that has room only once an earlier section is over" {
  sections = [
    Section { start: 0, end: 45, header: 4, priority: 1 },
    Section { start: 4, end: 37, header: 2, footer: 4, priority: 2 },
    Section { start: 6, end: 30, header: 2, footer: 4, priority: 2 },
    Section { start: 8, end: 26, header: 1, footer: 3, priority: 2 },
    Section { start: 37, end: 45, header: 2, footer: 3, priority: 2 },
  ]

  expect_best_offsets(sections, Viewport { height: 8, cap: 7 })
}

test "a row lands below a sliding header, though a footer that's too tall outranks the rest" {
  sections = [
    Section { start: 0, end: 85, header: 8, footer: 8, priority: 3 },
    Section { start: 8, end: 77, header: 1, footer: 1, priority: 1 },
    Section { start: 19, end: 76, header: 8, footer: 2, priority: 3 },
    Section { start: 31, end: 74, header: 0, footer: 3, priority: 1 },
    Section { start: 31, end: 38, header: 3, footer: 2, priority: 2 },
    Section { start: 38, end: 71, header: 3, footer: 3, priority: 3 },
    Section { start: 41, end: 68, header: 3, footer: 8, priority: 2 },
  ]

  expect Outline.new(sections).offset_for(36, Viewport { height: 10, cap: 7 }) == 33
  expect_best_offsets(sections, Viewport { height: 10, cap: 7 })
}

test "a jump to where very many sections end together doesn't take their square" {
  depth = 30_000
  end = 20 * depth + 100
  nested = List<Section>.filled_by(depth, id => Section { start: 20 * id, end, header: 20 })

  // This outranks them all, but it's too tall to pin, so two of them stay above their last row.
  tall = Section { start: 20 * depth, end: end - 1, header: 60, priority: 1 }
  expect Outline.new(nested + [tall]).offset_for(end - 1, viewport) == end - 41
}

test "a jump to where very many yield to one that fits only alone doesn't take their square" {
  depth = 30_000
  end = 20 * depth + 100
  nested = List<Section>.filled_by(depth, id => Section { start: 20 + 20 * id, end, header: 20 })
  outer = Section { start: 0, end: end + 100, header: 20, priority: 2 }

  // A header returns as the blocker ends, so no stack ends at the row, and every search is tried.
  blocker = Section { start: 20 + 20 * depth, end: end - 1, header: 40, priority: 1 }
  expect Outline.new(nested + [outer, blocker]).offset_for(end - 1, viewport) == end - 22
}

test "with room to spare, every row lands exactly" (pieces: List<Piece>) {
  sections = document(pieces)
  outline = Outline.new(sections)
  roomy = Viewport { height: 10_000, cap: 10_000 }
  for row in 0..=height_of(sections) {
    found = outline.offset_for(row, roomy)
    stack = outline.layout(found, roomy).headers
    expect 0 <= found <= row <= found + stack.height and not is_behind(outline, row, stack, found)
  }
}
