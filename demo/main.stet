// Scrolls a small window over a menu, a line at a time, and prints some of the views side by side.
// Then it jumps to a line, and folds a section.

import sticky { Outline, Section, Viewport }

const menu = """
  MENU
   Soups
    leek
    miso
   Mains
    Fish
     cod
     hake
     sole
    (with chips)
    Pies
     game
     pork
   Puddings
    fool
    tart
    trifle
  Open till ten
  """

// Here the unit is a line, so each header is 1 high. Inner sections have a higher priority.
fn menu_outline() -> Outline {
  Outline.new([
    Section { start: 0, end: 18, header: 1, footer: 1 },
    Section { start: 1, end: 4, header: 1, priority: 1 },
    Section { start: 4, end: 13, header: 1, priority: 1 },
    Section { start: 5, end: 10, header: 1, footer: 1, priority: 2 },
    Section { start: 10, end: 13, header: 1, priority: 2 },
    Section { start: 13, end: 17, header: 1, priority: 1 },
  ])
}

// Draws the scrolled lines, and then the pins over them, innermost first. A pin is marked with *.
fn draw(lines: [Str], outline: Outline, offset: Int, viewport: Viewport) -> List<Text> {
  var view = List<Text>.filled_by(viewport.height, top => "  {lines[outline.row_at(offset + top)]}")
  layout = outline.layout(offset, viewport)
  for pin in reverse layout.headers.pins {
    view[pin.top] = "* {lines[outline.sections[pin.section].start]}"
  }

  for pin in reverse layout.footers.pins {
    view[pin.top] = "* {lines[outline.sections[pin.section].end - 1]}"
  }

  view
}

fn print_side_by_side(views: [List<Text>]) {
  for row in 0..views[0].size {
    Console.print(views.map(view => view[row].pad_end(17)).join("|").trim_end())
  }
}

fn main() {
  lines = menu.lines()
  var outline = menu_outline()
  for percent in [100, 34] {
    viewport = Viewport(6, percent)
    Console.print("With up to {viewport.cap} of 6 lines pinned, at offsets 2, 4, 6, 8 and 12:")
    print_side_by_side([2, 4, 6, 8, 12].map(offset => draw(lines, outline, offset, viewport)))
    Console.print("")
  }

  viewport = Viewport(6, 50)
  pork = 12
  offset = outline.offset_for(pork, viewport, max_offset: lines.size - viewport.height)
  Console.print("Jumping to the pork pie scrolls to offset {offset}:")
  before = draw(lines, outline, offset, viewport)
  print_side_by_side([before])
  Console.print("")

  mains = 2
  place = outline.place_at(offset, viewport)
  outline.change(fold: [mains])
  next =
    outline.offset_keeping(place, max_offset: outline.position_of(lines.size) - viewport.height)
  Console.print("Folding the mains there scrolls to offset {next}, so their header doesn't move:")
  print_side_by_side([before, draw(lines, outline, next, viewport)])
}
