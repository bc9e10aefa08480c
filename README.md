# sticky

Works out which headers and footers of nested sections are pinned at a scroll offset, how they stack and push each other out, and which yield when space is short. It also finds the offset that brings a row just below the stack. It draws nothing, so it suits a terminal, a canvas or any other view.

Add it with `stet add PATH/TO/THIS/FOLDER ui/sticky`, and then:

```stet
import ui/sticky { Outline, Section, Viewport }

fn main() {
  outline = Outline.new([
    Section { start: 0, end: 2000, header: 30, footer: 25 },  // A chapter,
    Section { start: 100, end: 600, header: 20 },             // and its two parts.
    Section { start: 600, end: 1975, header: 20 },
  ])

  viewport = Viewport(400, 25)  // It's 400 high, and pins may cover 25% of that.
  layout = outline.layout(555, viewport)

  // Draw the innermost first, so that a header which is leaving slides under its parent's.
  for pin in reverse layout.headers.pins { Console.print("header {pin.section} at {pin.top}") }
  for pin in reverse layout.footers.pins { Console.print("footer {pin.section} at {pin.top}") }
  Console.print("to show row 900, scroll to {outline.offset_for(900, viewport)}")
}
```
```text
header 1 at 25
header 0 at 0
footer 0 at 375
to show row 900, scroll to 850
```

demo/main.stet is a whole program, which scrolls a menu in a window of six lines.

## The calls
Positions and heights are whole numbers in one unit of your choice, such as lines, pixels or 64ths of a pixel. A *row* is a position in the document, and the *offset* is the row at the top of the viewport.

| Call | What it does |
|-|-|
| `Section { start, end, header, footer, priority }` | Covers the rows from `start` up to, but not including, `end`. The first `header` of them are its header, the last `footer` are its footer, and the rest are its body. `footer` and `priority` default to 0. |
| `Outline.new(sections)` | Takes sections in any order, and finds how they nest. It fails with `:too_short(i)` if one can't hold its header and footer, or `:overlap(i, j)` if two overlap and neither is inside the other's body. Sections are always named by their positions in this list. |
| `Viewport(height, percent)` | Caps headers and footers together at a share of the height, rounded down. For an exact cap, write `Viewport { height, cap }`. |
| `outline.layout(offset, viewport)` | Returns two stacks, `headers` and `footers`. Each has its `pins`, outermost first, the `height` that they cover, and the sections that `yielded`. A pin has its `section`, its `top` in the viewport, how much of it is `visible`, and `is_stuck`, which is false while it's still at its own place. |
| `outline.offset_for(row, viewport, max_offset)` | Returns the offset that puts `row` just below the headers. For a row in a header, that header has just joined the stack. `max_offset` is optional, and says how far your view can scroll. |

When space is short, the lowest `priority` yields first. Among equals the innermost does, and then a footer before a header. So by default the outer sections stay. To keep the inner ones, use each section's depth as its priority.

A layout looks only at the sections near the viewport's edges. bench/main.stet measured about 2 µs for each call on a million sections nested 7 deep, and 0.25 s to build that outline. The cost grows with depth: at 1,000 deep, a layout took 0.07 ms and a jump 1 ms.

## What's proved
For every outline, viewport and offset:
- A pinned header or footer never leaves its own section.
- The two stacks together never exceed the cap, and no pin reaches past its stack into the content.
- Nothing is listed as having yielded while something of a lower priority is pinned, at either edge.
- `offset_for` never puts the row above the viewport, or behind a header that has left its own place. It leaves a gap above the row only if scrolling one unit further would hide it or pass `max_offset`.
- `layout` and `offset_for` always return, and never panic.

A layout can't depend on the way that the reader scrolled, since `layout` only reads the outline and its arguments, which the compiler enforces.

## What's only tested
The proofs say what's never pinned, and not what is. These are tested, mostly at every offset of generated documents:
- Every section that the reader is inside has a pin or is listed as having yielded, and it yields only for lack of room.
- With room to spare, headers are where CSS's `position: sticky` would put them, and footers mirror them.
- Pins follow each other with no gaps, slide as described, and break ties as described.
- `offset_for` is never negative, and is exact whenever a stack with nothing sliding can end at the row.
- `Outline.new` accepts just the sections that nest, and `Viewport` works out its share correctly.
