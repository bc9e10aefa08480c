# sticky

Works out which headers and footers of nested sections are pinned at a scroll offset, how they stack and push each other out, and which yield when space is short. It also finds the offset that brings a row just below the stack, and folds sections without losing the reader's place, even in a view that scrolls in whole steps. It draws nothing, so it suits a terminal, a canvas or any other view.

Add it with `stet add PATH/TO/THIS/FOLDER ui/sticky`, and then:

```stet
import ui/sticky { Outline, Section, Viewport }

fn main() {
  outline = Outline.new([
    Section { start: 0, end: 2000, header: 30, footer: 25 },  // A chapter,
    Section { start: 100, end: 600, header: 20 },             // and its two parts.
    Section { start: 600, end: 1975, header: 20 },
  ])

  viewport = Viewport(400, 25)  // It's 400 high, and pins may cover 25% of that.
  layout = outline.layout(555, viewport)

  // Draw the innermost first, so that a header which is leaving slides under its parent's.
  for pin in reverse layout.headers.pins { Console.print("header {pin.section} at {pin.top}") }
  for pin in reverse layout.footers.pins { Console.print("footer {pin.section} at {pin.top}") }
  Console.print("to show row 900, scroll to {outline.offset_for(900, viewport)}")
}
```
```text
header 1 at 25
header 0 at 0
footer 0 at 375
to show row 900, scroll to 850
```

demo/main.stet is a whole program, which scrolls and folds a menu in a window of six lines.

## The calls
Rows, positions and heights are whole numbers in one unit of your choice, such as lines, pixels or 64ths of a pixel. A *row* is a place in the whole document, and a *position* is a place in what folding has left showing. With nothing folded, they're the same. The *offset* is the position at the top of the viewport, and `max_offset` is a position too.

| Call | What it does |
|-|-|
| `Section { start, end, header, footer, priority }` | Covers the rows from `start` up to, but not including, `end`. The first `header` of them are its header, the last `footer` are its footer, and the rest are its body. `footer` and `priority` default to 0. |
| `Outline.new(sections)` | Takes sections in any order, and finds how they nest. It fails with `:too_short(i)` if one can't hold its header and footer, or `:overlap(i, j)` if two overlap and neither is inside the other's body. Sections are always numbered by where they are in this list. |
| `Viewport(height, percent, step)` | Caps headers and footers together at a share of the height, rounded down. For an exact cap, write `Viewport { height, cap, step }`. `step` defaults to 1, and is for [scrolling in steps](#scrolling-in-steps). |
| `outline.layout(offset, viewport)` | Returns two stacks, `headers` and `footers`. Each has its `pins`, outermost first, the `height` that they cover, and the sections that `yielded`. A pin has its `section`, its `top` in the viewport, how much of it is `visible`, and `is_stuck`, which is false while it's still at its own place. |
| `outline.offset_for(row, viewport, max_offset)` | Returns the offset that puts `row` just below the headers. For a row in a header, that header is still at its own place. It may have joined the stack. If it hasn't, as when it's folded or has yielded, its earlier rows can be out of sight, so jump to the section's `start` to see the header from its top. A row below 0, as `row_at` gives while a view bounces, counts as 0. A jump to a hidden row goes to the start of the outermost folded section that hides it. `max_offset` is optional, and says how far your view can scroll. If it's negative, as for a document that's shorter than the viewport, it counts as 0. |

Several offsets may put a row just below the headers. One is *at rest* for the row if the stack comes down to the row without hiding it, every pinned header shows in full, and the row comes before the end of each pinned section's body. If any offset from 0 to `max_offset` is at rest, a jump takes the least of those, which has the most above the row. Only if none is may it end under a header that's sliding, or whose section is over.

## Folding
A folded section keeps its header and footer. Its body, with every section in it, is hidden and takes no room. Layouts and jumps are those of the same document with the folded bodies cut out, so a folded or hidden section is never pinned or listed as having yielded. Sections keep their numbers, and `outline.sections` keeps the extents that you gave.

Here a click folds a pinned header, which stays under the pointer:

```stet
import ui/sticky { Outline, Section, Viewport }

fn main() {
  rows = 2000
  var outline = Outline.new([
    Section { start: 0, end: rows, header: 30, footer: 25 },
    Section { start: 100, end: 600, header: 20 },
    Section { start: 600, end: 1975, header: 20 },
  ])

  viewport = Viewport(400, 25)
  var offset = 300

  // The reader clicks 35 below the top. An outer pin covers an inner one, so take the first.
  click = 35
  pins = outline.layout(offset, viewport).headers.pins
  pin = pins.first_where(it => click < it.top + outline.sections[it.section].header) else return

  place = outline.place_at(offset, viewport)  // This has to come before the change.
  outline.change(fold: [pin.section])
  height = outline.position_of(rows)
  offset = outline.offset_keeping(place, max_offset: height - viewport.height)

  Console.print("folded section {pin.section}, whose header was pinned at {pin.top}")
  Console.print("the document is now {height} high, so scroll to {offset}")
  Console.print("its first row, {outline.row_at(offset + pin.top)}, is still at {pin.top}")
}
```
```text
folded section 1, whose header was pinned at 30
the document is now 1520 high, so scroll to 70
its first row, 100, is still at 30
```

| Call | What it does |
|-|-|
| `outline.change(fold: numbers, unfold: numbers)` | Folds and unfolds sections, even hidden ones. Either list can be left out, and a section that's in both ends up folded. If a number is unknown, as a negative one is, it fails with `UnknownSection { section }` and changes nothing. |
| `outline.is_folded(section)` | Says whether that section itself is folded, even while it's hidden. It fails in the same way. |
| `outline.position_of(row)` | Returns a row's position. For a hidden row, that's where the outermost folded section that hides it starts. Pass the document's full height to learn its height with the folds. |
| `outline.row_at(position)` | Returns the row that shows there. Both conversions go on beyond either end of the document, so long as the row fits in an Int. |
| `outline.hiding(row)` | Returns the folded sections that hide a row, outermost first. So a search shows its match with `outline.change(unfold: outline.hiding(row))`. |
| `outline.place_at(offset, viewport)` | Notes where the reader is, before a change. A negative offset counts as 0. |
| `outline.offset_keeping(place, max_offset)` | Returns the offset to use after the change. The place may come from any outline. `max_offset` is optional, and is the limit after the change. |

`offset_keeping` keeps an *anchor* in sight:
1. If the change folded a section whose header was pinned, and didn't hide it, the anchor is that header's first row, where it was drawn. Otherwise it's the row that was just below the headers.
2. The anchor stays at the same height in the viewport, as nearly as 0 and `max_offset` allow.
3. But if it's now hidden, or would be above the viewport or behind a header that has left its own place, the offset is that of a jump to it.

Any outline takes any place, so you can note one, rebuild your outline, and keep it in the new one. A header that was pinned can then be the anchor only if the new outline's section of that number has the same extent, header and footer as when you noted the place. Otherwise the anchor is the row that was just below the headers. **Rows aren't adjusted for edits to the text.** If you've added or removed rows above the anchor, it's whatever now has its old row number.

A folded section with no header has no first row to keep. If it's just below the stack, the anchor is a row after its body, so unfolding it scrolls past that body. To show the body instead, jump to the section's `start`.

## Scrolling in steps
If your view can't rest between steps, such as 40 pixels for each notch of a wheel, give its viewport a `step`. The *stops* are 0, the multiples of the step, and `max_offset` if you pass one, so that the reader can reach the end. They're positions, like any offset. `offset_for` and `offset_keeping` always return a stop.

```stet
import ui/sticky { Outline, Section, Viewport }

fn main() {
  outline = Outline.new([Section { start: 0, end: 2000, header: 30 }])
  wheel = Viewport(400, 25, step: 40)

  Console.print("exactly, row 900 is at offset {outline.offset_for(900, Viewport(400, 25))}")
  Console.print("in steps, it's at {outline.offset_for(900, wheel)}")
  Console.print("row 1900 is at {outline.offset_for(1900, wheel, max_offset: 1610)}, the end")
}
```
```text
exactly, row 900 is at offset 870
in steps, it's at 840
row 1900 is at 1610, the end
```

- The *exact* offset is the one that a step of 1 gives, and that the rules above describe. If it's a stop, it stands. Otherwise you get the last stop before it at which the row, or the anchor, isn't behind a header that has left its own place. So the row may sit lower in the viewport.
- That's usually the nearest stop. But a header that has yielded at the exact offset may cover the row just before it, so don't round an offset yourself.
- **Keep one place until the reader scrolls, or the view will creep.** A kept place goes back to a stop, and never on to a later one, which could hide the anchor. So a new place before each change can lose a little each time. In the outline under [Folding](#folding), with a step of 50 at offset 1000, folding and unfolding section 1 over and over then gives 500, 950, 450 and 900. Reusing the first place gives 500, 1000, 500 and 1000.
- **A step of up to `height - 2 * cap` is safe**: it never leaves the row or the anchor behind a footer or below the viewport, unless `max_offset` stops the view short. That's 200 for the viewport above. A larger step may, and with a cap of half the height or more, no step is sure to be safe.
- A layout doesn't depend on the step. `layout` and `place_at` take any offset, so a view may glide between stops. `offset_keeping` uses the step of the viewport that `place_at` was given.
- A step is a `Step`, which is a whole number of 1 or more. A viewport can't be made with less: the call doesn't compile, or it panics. Check a number from outside with `Step.of(n)`, which returns none for those.

## When space is short
The lowest `priority` yields first. Among equals the innermost does, and then a footer before a header. So by default the outer sections stay. A priority belongs to a section, so to rank depths, give every section at a depth the same one. To keep the inner ones, use each section's depth as its priority. A header or footer that doesn't fit beside those that outrank it keeps out what ranks below it too.

The one exception is a header or footer that's *too tall*, which means taller than the viewport's whole cap. It's never pinned, and scrolls by like ordinary content, whatever its priority. It's listed in `yielded` while the reader is inside its section, and everything else, including a jump, goes on as if it had never asked for a place. Its section's other end can still be pinned, and still stops short of it.

- Headers and footers share one cap. So a footer can make a header yield, and that header can flash back between one section's footer and the next's.
- Another cost of the shared cap is that an arriving footer can bring back a header that has slid away. Take 0..2000, and in it 100..600 and 965..1500, each with a header of 20 and its depth as its priority, and give the last a footer of 20. With `Viewport(400, 10)`, the header of 100..600 is gone at offset 580. From 586 to 599 it's back in place of the outer one, which has yielded to the footer. This happens when the inner header and the footer both outrank the outer header, as they do when priorities favor inner sections. It doesn't if no section has a higher priority than one around it, as by default.
- A header that has yielded returns as soon as it fits. If several sections end together, it can replace an inner one that hasn't slid away.
- A returning header covers some rows at once, so no offset puts those just below the stack. A jump to one leaves a gap above it, which needn't be the smallest that any offset leaves.
- With a cap of 100%, the pins may fill the viewport, and leave a row that you jump to out of sight. With a cap under 50% and a safe step, it's in sight unless `max_offset` stops the jump.

## Speed
A layout looks only at the sections near the viewport's edges. bench/main.stet measured about 2 µs for each call on a million sections nested 7 deep, and 0.25 s to build that outline. At 1,000 deep with 10 headers pinned, a layout took 0.13 ms and a jump 1.5 ms.

Folds don't slow those calls. With 140,000 of the million sections folded, or all of the innermost, layouts and jumps took no longer than with none, a conversion or `hiding` took under 1 µs, and keeping a place took two layouts' time. A change took up to one and a half times as long as building the outline, whether it folded few sections or all of them. So fold many in one change, and not one at a time.

A layout goes over those sections each time that it lets in a header or footer, which is usually once for each pin. If the stack covers many sections that all have different priorities, it may let in each of them in turn. That took 0.4 ms for 500 sections, and 1.6 s for 33,000.

A jump may try a layout for each header that could be pinned. With 50 headers and 50 footers pinned it took 6 ms, and with 500 of each it took 5 s. It tries them all if no offset is at rest, as at a section's end when inner sections come first. At 1,000 deep, that took 3 ms with 21 headers pinned, and 2 s with 500. A jump to a row in a header or at a body's end also tries one for each nearby change in either stack, if none of those comes down to the row. At 1,000 deep, that took 12 ms.

A step of 1 adds no time. With another, a jump or a kept place takes one more layout for each stop that it tries. That's usually one, and at most one for each step in the cap, and two more. In a small outline, going back past 500 stops took 0.1 ms, and past a million 0.14 s.

So the package isn't meant for stacks of hundreds of pins, or ones that cover thousands of sections or millions of stops.

## What's proved
For any list of sections, `Outline.new` accepts it just when they nest, and a failure names sections that really are at fault. `Viewport` works out its share correctly, and keeps its step.

The rules for layouts and jumps hold with folds too. Read them then as being about the document with the folded bodies cut out.

For every outline, viewport and offset, at both edges:
- The layout is the same whatever the step.
- A pinned header or footer never leaves its own section, and `is_stuck` says whether it has left its own place.
- The two stacks together never exceed the cap. In each, the pins run outermost first from the edge to the stack's `height`, with no gaps.
- A header or footer that's too tall is never pinned.
- A pin shows in full unless something is pushing it out. That's either the end of its section's body, or an arriving header or footer that has at least its priority and isn't too tall.
- If a section has a header and a body, and the reader is inside it, its header is pinned or listed as having yielded, and never both. The reader is inside if the stack ends below the section's start and above the end of its body. No other section is pinned or listed, unless the stack ends exactly at one of those two places. Footers follow the same rule upside down.
- Apart from what's too tall, nothing yields while something of a lower priority is pinned.
- Apart from what's too tall, a header or footer yields only for lack of room. Either it doesn't fit beside the pins, counted at their full heights, or another of at least its priority doesn't. That other has yielded too or is touching a stack, and is never one that's too tall.

For every jump by `offset_for`, with a row below 0 read as 0:
- The offset is between 0 and `max_offset`, or is 0 if that's negative. The row isn't above the viewport, or behind a header that has left its own place.
- The offset is a stop. If the exact offset is a stop, you get that. Otherwise you get the last stop before it at which no header hides the row.
- If any offset from 0 to `max_offset` is [at rest](#the-calls) for the row, the exact offset is the least of those. So a step of 1 then leaves no gap above the row.
- Otherwise a step of 1 leaves a gap only if scrolling one unit further would hide the row or pass `max_offset`. It needn't be the smallest gap that any offset leaves.
- The row is behind a footer or below the viewport only if the step is more than `height - 2 * cap`, or `max_offset` stopped the jump. With a step of 1, the first means a cap of half the viewport or more.

For folding:
- A change is refused just when it has an unknown number. It then names one, and changes nothing. Otherwise it folds and unfolds just the sections that it names, and keeps every extent.
- A layout equals that of a new outline in which the folded bodies were cut out by hand, and hidden sections left empty. So it can't depend on the order of changes. A section that's folded, or inside a folded one, is never pinned or listed as having yielded.
- The position of a row that shows is the number of rows that show before it. It leads back to that row, and rows keep their order. A position always gives a row that shows. A hidden row has the position where the outermost folded section that hides it starts.
- `hiding` lists just the folded sections that have the row in their bodies, outermost first.
- For a place from any outline, `offset_keeping` follows the three rules under [Folding](#folding), with a pinned header as the anchor only if its section is the same. It then goes back to a stop just as a jump does. Its offset is a stop between 0 and `max_offset`, or is 0 if that's negative.
- It never leaves the anchor above the viewport, or behind a header that has left its own place. It leaves it behind a footer or below the viewport only if the step is more than `height - 2 * cap`, or the offset is the greatest allowed. If the anchor is now hidden, this holds for the start of the outermost folded section that hides it.

`layout`, `offset_for` and the calls for folding always return, and never panic, unless memory runs out, or `row_at` is asked for a row that no Int can hold.

All of this is about arguments that fit their types. One that doesn't fit won't compile, or panics in your own code, so check these first:
- Every extent and height must be from 0 to 2^56. `Size.of(n)` returns none for any other.
- A row that you jump to, and a section's number, may be negative, but can't be more than 2^56. `Row.of(n)` and `SectionNumber.of(n)` return none for those that are.
- A viewport's cap can't be more than its height, nor its percent outside 0 to 100.

The proofs take Stet's own library, such as its sorts, on trust.

A layout can't depend on the way that the reader scrolled, since `layout` only reads the outline and its arguments, which the compiler enforces.

## What's only tested
No proof compares one offset with the next. These are tested with a step of 1, at every offset of generated documents, whose sections are shuffled:
- With room to spare, headers are where CSS's `position: sticky` would put them, and footers mirror them.
- Only a higher priority pushes a header or footer out. It moves smoothly and slides all the way out, except when one that had yielded returns, or what wants room at the other edge changes. Apart from those changes, one returns only when a section of at least its priority is over.
- If no section has a higher priority than one around it, a header that has slid away doesn't come back as the reader scrolls on.
- Where something is too tall, the other pins and every jump are exactly those of a document that has ordinary content in its place.
- Ties are broken as described. Those that yielded are listed outermost first, and none twice.
- The order of the sections changes only their numbers.
- A jump leaves no gap whenever any offset avoids one. That includes a row for which no offset is at rest, which the proof leaves out. Generated documents seldom need the search for a sliding stack, so it mostly rests on examples.

With folds, a jump is proved to keep its promises, but it's only tested that it picks the very same offset as in a document that was cut by hand. So is that `hiding` lists no section twice. Both are compared with a plain model, at every row of generated documents, after each of several changes.

No proof limits the time that a call takes. Tests with a time limit cover a long document, a header or footer that covers very many sections, very many that are too tall, a jump to where very many end together, and very many folds.

test/readme.sh runs the examples on this page, and compares what they print.
