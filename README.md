# sticky

Someone who is deep in a long document wants to see which sections they're inside. This package works out which sections' headers to pin to the top of the view, and which footers to the bottom, at any scroll offset. It stacks them, slides each away as its section ends, and chooses which ones yield when space is short. It can also jump to a row, and fold sections without losing the reader's place.

It draws nothing, so it suits a terminal, a canvas or any other view.

## Getting started
Add the package with `stet add PATH/TO/THIS/FOLDER ui/sticky`. Describe your sections once, and then ask for a layout whenever the view scrolls:

```stet
import ui/sticky { Outline, Section, Viewport }

fn main() {
  outline = Outline.new([
    Section { start: 0, end: 2000, header: 30, footer: 25 },  // A chapter,
    Section { start: 100, end: 600, header: 20 },             // and its two parts.
    Section { start: 600, end: 1975, header: 20 },
  ])

  viewport = Viewport(400, 25)  // It's 400 high, and pins may cover 25% of that.
  layout = outline.layout(555, viewport)

  // Draw the innermost first, so that a header which is leaving slides under its parent's.
  for pin in reverse layout.headers.pins { Console.print("header {pin.section} at {pin.top}") }
  for pin in reverse layout.footers.pins { Console.print("footer {pin.section} at {pin.top}") }
  Console.print("to show row 900, scroll to {outline.offset_for(900, viewport)}")
}
```
```text
header 1 at 25
header 0 at 0
footer 0 at 375
to show row 900, scroll to 850
```

Here the first part is nearly over, so its header has slid 5 under the chapter's. The jump stops 50 short of row 900, which leaves room for two headers.

All sizes are whole numbers in one unit of your choice, such as lines or pixels. A *row* is a place in the document, and the *offset* is how far the view has scrolled. The *cap* is how much of the viewport the pins may cover.

| Call | What it does |
|-|-|
| `Section { start, end, header, footer, priority }` | A section runs from `start` up to, but not including, `end`. Its first `header` rows are its header, its last `footer` rows are its footer, and the rest are its body. `footer` and `priority` default to 0. |
| `Outline.new(sections)` | This takes sections in any order, finds how they nest, and numbers them by their place in the list. It fails with `:too_short(i)` if one can't hold its header and footer, or `:overlap(i, j)` if two overlap and neither is inside the other's body. |
| `Viewport(height, percent)` | This caps headers and footers together at a share of the height, rounded down. For an exact cap, write `Viewport { height, cap }`. |
| `outline.layout(offset, viewport)` | This returns two stacks, `headers` and `footers`. Each has its `pins`, outermost first, the `height` that they cover, and the sections that `yielded`. |
| `outline.offset_for(row, viewport, max_offset)` | This returns the offset that puts `row` just below the headers. `max_offset` is optional, and says how far your view can scroll. |

A pin has its `section`, its `top` in the viewport, how much of it is `visible`, and `is_stuck`, which is false while it's still at its own place.

demo/main.stet is a whole program, which scrolls and folds a menu in a window of six lines.

## What's proved, and what's only tested
These rules are proved for every outline, viewport and offset:
- `Outline.new` accepts your sections just when they nest.
- A pinned header or footer never leaves its own section, and the two stacks together never exceed the cap.
- If the content just below the headers is in a section's body, that section's header is pinned or listed as having yielded, and never both. Footers follow the same rule upside down.
- What's taller than the cap is never pinned. Among the rest, nothing yields while something of a lower priority is pinned.
- A jump never leaves its row, or the folded section that stands for it, above the viewport, or behind a header that has left its own place. The same goes for the row that's kept in sight when you fold or unfold.
- With sections folded, a layout is that of a document whose folded bodies were cut out by hand.
- Layouts, jumps and the calls for folding always return, and never panic, within the [limits on numbers](#limits-on-numbers) and while memory lasts.

A layout can't depend on which way the reader scrolled, since `layout` only reads the outline and its arguments, which the compiler enforces.

These are only tested:
- Pins move smoothly from one offset to the next, and with room to spare they're where CSS's `position: sticky` would put them.
- Ties between equal priorities are broken as this page describes.
- A jump finds an offset with no gap above the row whenever there is one. That's proved only if some offset is [at rest](#jumps).
- Calls stay fast on very large documents.

The [last section](#the-proofs-and-tests-in-full) has the rest of both lists.

## When space is short
The lowest `priority` yields first. Among equals the innermost does, and then a footer before a header. So by default the outer sections stay. A priority belongs to a section, and not to a depth. To keep the inner ones, use each section's depth as its priority.

A header or footer that doesn't fit beside those that outrank it keeps out what ranks below it too. The exception is one that's *too tall*, which means that its own height is more than the whole cap. It's never pinned, and scrolls by like ordinary content. It's listed in `yielded`, and everything else, including a jump, goes on as if it had never asked for a place. Its section's other end can still be pinned, and still stops short of it.

## Folding
A folded section keeps its header and footer. Its body, with every section in it, is *hidden* and takes no room. A folded or hidden section is never pinned or listed as having yielded. Sections keep their numbers, and `outline.sections` keeps the extents that you gave.

A row is still a place in the whole document, and a *position* is a place in what's left showing. Offsets are positions, and so is `max_offset`, but a jump takes a row.

Here a click folds a pinned header, which stays under the pointer:

```stet
import ui/sticky { Outline, Section, Viewport }

fn main() {
  rows = 2000
  var outline = Outline.new([
    Section { start: 0, end: rows, header: 30, footer: 25 },
    Section { start: 100, end: 600, header: 20 },
    Section { start: 600, end: 1975, header: 20 },
  ])

  viewport = Viewport(400, 25)
  var offset = 300

  // The reader clicks 35 below the top. An outer pin covers an inner one, so take the first.
  click = 35
  pins = outline.layout(offset, viewport).headers.pins
  pin = pins.first_where(it => click < it.top + outline.sections[it.section].header) else return

  place = outline.place_at(offset, viewport)  // This has to come before the change.
  outline.change(fold: [pin.section])
  height = outline.position_of(rows)
  offset = outline.offset_keeping(place, max_offset: height - viewport.height)

  Console.print("folded section {pin.section}, whose header was pinned at {pin.top}")
  Console.print("the document is now {height} high, so scroll to {offset}")
  Console.print("its first row, {outline.row_at(offset + pin.top)}, is still at {pin.top}")
}
```
```text
folded section 1, whose header was pinned at 30
the document is now 1520 high, so scroll to 70
its first row, 100, is still at 30
```

| Call | What it does |
|-|-|
| `outline.change(fold: numbers, unfold: numbers)` | This folds and unfolds sections, even hidden ones. Either list can be left out. If a number is unknown, it fails with `UnknownSection { section }` and changes nothing. |
| `outline.is_folded(section)` | This says whether that section itself is folded, even while it's hidden. It fails in the same way. |
| `outline.position_of(row)` | This returns a row's position. For a hidden row, that's where the outermost folded section that hides it starts, and a jump to it goes there. |
| `outline.row_at(position)` | This returns the row that shows there. |
| `outline.hiding(row)` | This returns the folded sections that hide a row, outermost first. So a search shows its match with `outline.change(unfold: outline.hiding(row))`. |
| `outline.place_at(offset, viewport)` | This notes where the reader is, before a change. |
| `outline.offset_keeping(place, max_offset)` | This returns the offset to use after the change. `max_offset` is optional, and is the limit after the change. |

`offset_keeping` keeps an *anchor* in sight:
1. If the change folded a section whose header was pinned, and didn't hide it, the anchor is that header's first row, where it was drawn. Otherwise it's the row that was just below the headers.
2. The anchor stays at the same height in the viewport, as nearly as 0 and `max_offset` allow.
3. But if it's now hidden, or would be above the viewport or behind a header that has left its own place, the offset is that of a jump to it.

## Scrolling in steps
If your view moves in whole steps, such as 40 pixels for each notch of a wheel, give its viewport a `step`, which is otherwise 1. The *stops* are 0, the multiples of the step, and `max_offset` if you pass one, so that the reader can reach the end. `offset_for` and `offset_keeping` always return a stop.

```stet
import ui/sticky { Outline, Section, Viewport }

fn main() {
  outline = Outline.new([Section { start: 0, end: 2000, header: 30 }])
  wheel = Viewport(400, 25, step: 40)

  Console.print("exactly, row 900 is at offset {outline.offset_for(900, Viewport(400, 25))}")
  Console.print("in steps, it's at {outline.offset_for(900, wheel)}")
  Console.print("row 1900 is at {outline.offset_for(1900, wheel, max_offset: 1610)}, the end")
}
```
```text
exactly, row 900 is at offset 870
in steps, it's at 840
row 1900 is at 1610, the end
```

The *exact* offset is the one that a step of 1 gives. If it's a stop, it stands. Otherwise you get the last stop before it at which the row, or the anchor, isn't behind a header that has left its own place. That isn't always the nearest stop, so don't round an offset yourself.

**Keep one place until the reader scrolls, or the view will creep.** A kept place goes back to a stop, so a new place before each change can lose a little each time. In the outline under [Folding](#folding), with a step of 50 at offset 1000, folding and unfolding section 1 over and over then gives 500, 950, 450 and 900. Reusing the first place gives 500, 1000, 500 and 1000.

**A step of up to `height - 2 * cap` is safe.** It never leaves the row or the anchor behind a footer or below the viewport, unless `max_offset` stops the view short. That's 200 for the viewport above. With a cap of half the height or more, no step is sure to be safe, and at 100% the pins may fill the viewport.

## Fine points
### Yielding
- A section with no header or footer still counts toward depth in a tie, and depths are compared even between unrelated sections. So wrapping a section in another, as you might just to fold it, can make its header yield to a footer that used to yield to it.
- A header that has yielded returns as soon as it fits. If several sections end together, it can replace an inner one that hasn't slid away.
- Headers and footers share one cap. So a footer can make a header yield, and that header can flash back between one section's footer and the next's.
- An arriving footer can also bring back a header that has slid away, if they both outrank an outer header. Take 0..2000, and in it 100..600 and 965..1500, each with a header of 20 and its depth as its priority, and give the last a footer of 20. With `Viewport(400, 10)`, the header of 100..600 is gone at offset 580, but from 586 to 599 it's back in place of the outer one.

### Jumps
- Several offsets may put a row just below the headers. One is *at rest* for the row if the stack comes down to the row without covering it, every pinned header shows in full, and the row comes before the end of each pinned section's body. If any offset from 0 to `max_offset` is at rest, the exact offset is the least of those. Only if none is may a jump end under a header that's sliding, or whose section is over.
- A returning header covers some rows at once, so no offset puts those just below the stack. A jump to one stops just before the header returns. That leaves a gap, which needn't be the smallest that any offset leaves.
- A jump takes no account of footers. Only a [safe step](#scrolling-in-steps) keeps its row clear of them.
- After a jump to a row in a header, that header is at its own place. If it hasn't joined the stack, as when it's folded or has yielded, its earlier rows can be out of sight. Jump to the section's `start` to see it from its top.

### Changes and places
- A section that one change both folds and unfolds ends up folded. Folding what's folded, or unfolding what isn't, does nothing.
- Any outline takes any place, so you can rebuild your outline and keep a place in the new one. A header that was pinned can then be the anchor only if the section of that number has the same extent, header and footer as before, whatever its priority. **Rows aren't adjusted for edits to the text,** so the anchor is whatever now has its old row number.
- A folded section with no header has no first row to keep. If it's just below the stack, unfolding it scrolls past its body. To show the body instead, jump to the section's `start`.
- `offset_keeping` uses the step of the viewport that `place_at` was given.

### Limits on numbers
`layout` and `place_at` take any offset, even between stops or beyond either end of the document, as when a view bounces. A negative number counts as 0 if it's the offset of a place, a row that you jump to, or `max_offset`. A negative section number is unknown. `position_of` and `row_at` go on beyond both ends, so long as the row fits in an Int.

An argument that breaks one of these limits won't compile, or panics, so check numbers from outside first:
- Every extent and height must be from 0 to 2^56. `Size.of(n)` returns none for any other.
- A row that you jump to, and a section's number, can't be more than 2^56. Check them with `Row.of(n)` and `SectionNumber.of(n)`.
- A step must be 1 or more. Check it with `Step.of(n)`.
- A viewport's cap can't be more than its height, nor its percent outside 0 to 100.

## Speed
A layout looks only at the sections near the viewport's edges. These times are from bench/main.stet, and vary from run to run.

On a million sections nested 7 deep, a layout or a jump took 2 to 6 µs, with or without folds. Keeping a place took two layouts' time, and a conversion or `hiding` took under 1 µs. Building that outline took about 0.4 s, or twice that with its sections shuffled. **A change can take up to about three times as long as building the outline,** even if it folds few sections, so fold many in one change.

The package isn't meant for stacks of hundreds of pins, or ones that cover thousands of sections or millions of stops. These are its slow cases:

| Case | Why it's slow | Times |
|-|-|-|
| Sections nest very deeply. | A layout goes over them for each pin. | At 1,000 deep with 10 headers pinned, a layout took 0.14 ms and a jump 1.6 ms. |
| A stack covers many sections with different priorities. | A layout may try each in turn. | 500 sections took 0.4 ms, and 33,000 took 1.2 s. |
| Many headers and footers are pinned. | A jump may try a layout for each header. | 50 of each took 6 ms, and 500 of each took 5 s. |
| No offset is at rest for the row. | A jump tries every height that the stack could have. | At 1,000 deep, it took 4 ms with 21 headers pinned, and 2 s with 500. |
| The row is in a header or at a body's end, and no stack at rest comes down to it. | A jump may try each nearby offset at which a stack could change. A finer unit has more of those, so it makes these jumps slower. | At 1,000 deep, it took 12 ms in pixels, and 0.35 s in 64ths of a pixel. |
| A header covers the row at many stops. | A jump or a kept place takes a layout for each stop that it tries. That's usually one, and none with a step of 1. | 500 stops took 0.06 ms, and a million took 0.1 s. |

## The proofs and tests in full
This adds to the [lists above](#whats-proved-and-whats-only-tested). With folds, read the rules for layouts and jumps as being about the document with the folded bodies cut out. The proofs take Stet's own library, such as its sorts, on trust.

It's proved that a failure of `Outline.new` names sections that really are at fault, and that `Viewport` works out its share correctly and keeps its step.

These are proved of layouts, for headers, and upside down for footers:
- A layout is the same whatever the step.
- The pins run outermost first from the edge to the stack's `height`, with no gaps, and `is_stuck` says whether each has left its own place.
- A pin shows in full unless something is pushing it out. That's either the end of its section's body, or an arriving header or footer that has at least its priority and isn't too tall.
- A section with a header and a body is pinned or listed if the stack ends below its start and above the end of its body. No other is, unless the stack ends exactly at one of those two places.
- Apart from what's too tall, a header or footer yields only for lack of room. Either it doesn't fit beside the pins, counted at their full heights, or another of at least its priority doesn't. That other has yielded too or is touching a stack, and isn't too tall.

These are proved of jumps and kept places:
- The offset is a stop, and is between 0 and `max_offset`, or is 0 if that's negative. It goes back from the exact offset as [Scrolling in steps](#scrolling-in-steps) says, and the steps that are called safe there are safe.
- If any offset that's allowed is at rest for the row, a jump's exact offset is the least of those. Otherwise it leaves a gap only if one more unit would cover the row or pass `max_offset`.
- For a place from any outline, `offset_keeping` follows the three rules under [Folding](#folding), with a pinned header as the anchor only if its section is the same.
- For a hidden row or anchor, all of this holds for the start of the outermost folded section that hides it.

These are proved of folding:
- A change is refused just when it has an unknown number. It then names one, and changes nothing. Otherwise it folds and unfolds just the sections that it names, and keeps every extent.
- A section that's folded, or inside a folded one, is never pinned or listed as having yielded.
- The position of a row that shows is the number of rows that show before it. It leads back to that row, and rows keep their order. A position always gives a row that shows. A hidden row has the position where the outermost folded section that hides it starts.
- `hiding` lists just the folded sections that have the row in their bodies, outermost first.

These are only tested, at every offset or row of generated documents:
- Only a higher priority pushes a header or footer out. It moves smoothly and slides all the way out, except when one that had yielded returns, or what wants room at the other edge changes. Apart from those changes, one returns only when a section of at least its priority is over.
- If no section has a higher priority than one around it, as by default, a header that has slid away doesn't come back as the reader scrolls on.
- Footers mirror headers.
- Where something is too tall, the other pins and every jump are those of a document that has ordinary content in its place.
- Those that yielded are listed outermost first, and none twice. Nor does `hiding` list a section twice.
- The order of the sections changes only their numbers.
- With folds, a jump picks the very same offset as in a document that was cut by hand.

Generated documents seldom need a jump's search for a sliding stack, so that's mostly tested by examples. test/readme.sh runs the examples on this page, and compares what they print.
