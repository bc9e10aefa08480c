# Reviews

## 2027-01-07, of commit 7e56d1c
One bug, which spoils how a jump looks but hides no row. A section is written here as `start..end`, with no footer and a priority of 0 unless it says otherwise.

### What I tried
- I added the package to a separate program, and made about 500 million jumps in 12 million random documents, with and without `max_offset`. I compared each with a search of the offsets. None left a gap that another offset avoids, or passed over a taller stack at rest.
- In the same documents, tripling every size tripled the stacks, those that yielded were in order, and a change that did nothing kept the offset. In those with no footers, headers slid and returned as README.md says.
- I ran the project's tests with four more minutes of generated input, which covers folds, steps and both edges. They passed.
- I tried an empty outline, a viewport of 0, sizes of 2^56, the least and greatest offsets, the demo, and the gaps that README.md names. The benchmark's times are about as README.md gives them, or better.

### Bug: a jump can stop with the previous section's header half slid away, though a stack at rest would do
NOTES.md says: "If several offsets put a row just below the stack, a jump prefers the tallest stack in which nothing is sliding."

**Input.** With `Viewport(200, 25)`, call `offset_for(600, viewport)` on:

| Number | Extent | Header | Priority |
|-|-|-|-|
| 0 | 0..2000 | 20 | 2 |
| 1 | 100..1900 | 10 | 0 |
| 2 | 200..600 | 30 | 1 |
| 3 | 600..1000 | 35 | 1 |

**Right answer:** 580. There only header 0 is pinned, in full, and the stack ends just at row 600.

**What it did:** it gave 570. There header 2 is sliding away, with 10 of its 30 showing, just above the row. Row 600 isn't in that section.

It also happens on a jump to a section's start when each priority is the depth, as README.md suggests. Take 0..2000 with a header of 20, and in it 100..600 and 600..1000, each with a header of 30 and a priority of 1. With `Viewport(400, 10)`, a jump to row 600 gives 580, where the previous section's header is the only pin, with its top 10 cut off. At 600, the section's own header is at the top, in full, and nothing is sliding.

### For the owner to decide
I saw each of these, and none is counted as a bug. The first two aren't spelled out anywhere as a cost of the rules.
1. **With a step, folding and unfolding again and again walks the view up the document.** Take the outline of README.md's first example, `Viewport(400, 25, step: 50)` and offset 1000. Folding and unfolding section 1 gives 500, 950, 450, 900, 400, 850, 350 and 800. Each answer is as the ticket asks, but the reader loses a step with each round trip.
2. **A jump to a section's start can pin the section before it, in full.** Take 0..2000, 100..1500 in it, and 200..600 and 600..1000 in that, with headers of 20 and each priority its depth. With `Viewport(400, 10)`, a jump to row 600 gives 560, where the stack names 200..600. Nothing has begun to slide, but a reader could take that for the section that they're in. At 580 the stack names 600..1000.
3. **Some numbers out of range panic in the caller, and don't fail.** `offset_for(outline.row_at(-5), viewport)` does, though a view that bounces has such rows. So does `is_folded(-1)`, where a number that's too large gives `UnknownSection`. So does `Viewport { height: 90, cap: 100 }`, as when a window with a fixed cap shrinks. Their types rule them out, but README.md's "never panic" didn't mention that.
4. **A jump can leave its row out of sight with no warning,** as README.md says. In 0..2000 with a header and footer of 100, a jump to row 900 leaves it behind the footer with `Viewport(200, 100)`, and below the viewport with `Viewport(400, 25, step: 450)`.
5. **Unfolding a section with no header scrolls past it,** which the last ticket chose to keep. At offset 0, unfolding 0..500 gives 500, so the reader sees none of what they opened.
6. **A header can flash for a single offset between two footers,** and a jump that can't be exact can leave a larger gap than it needs to. The examples are in tests/tradeoffs.tests.
7. **A finer unit makes the slowest jumps slower,** which README.md doesn't say. The benchmark's "sliding" jump takes 10 ms at 1,000 deep. With its headers and viewport in 64ths of a pixel, and the ends still a unit apart, it took 0.28 s, and 3.8 s at 10,000 deep.

## 2027-01-07, a second review, of commit fbf6921
No new bug. The one above is still there, and its first input still gives 570. That review was mostly of jumps, so this one looked at folding, at the two edges together, and at real files.

### What I tried
- **Real files.** I made outlines of about 190 source files, some with closing braces as footers. I used lines and pixels, two caps, steps of one unit and of three lines, and priorities of 0 and by depth. None was refused.
- **Folding.** In those outlines I made 227,000 changes one after another: clicks on pins, searches, and folding or unfolding many at once. Each kept place, the layout there and 30 jumps matched a model that cuts out the lines by hand.
- **Both edges.** I looked at 66 million offsets of 300,000 random documents, with taller headers and more priorities than the tests have. Turning a document with no ties upside down swapped its stacks, and moving one to end at 2^56 changed nothing. What's too tall was listed just when NOTES.md says. No header vanished or snapped back unless one returned or the footers changed.
- **Ties and size.** I tried a million identical sections, a million empty ones, a million with a priority each, and nests 10,000 deep. Building or folding any of them took under 0.2 s, and no other call took over 32 ms. A jump in the benchmark's slowest "covering" document took 0.8 s.
- **As a user.** The package passes `stet release`, and so does a program that adds it and runs README.md's folding example. I didn't try it in a web page.

### For the owner to decide
I saw each of these, and none is counted as a bug.
1. **An arriving footer can bring back a header that has already slid away, and take out the outer one, though there's room for what was showing.** Take A, 0..2000, and in it B, 100..600, and C, 965..1500. Each has a header of 20 and its depth as its priority, and C has a footer of 20. Scroll down with `Viewport(400, 10)`:

   | Offset | Headers | Footers |
   |-|-|-|
   | 579 | A, and the last unit of B | none |
   | 580 to 585 | A | none |
   | 586 to 599 | B again, sliding away from 14 units to 1. A has yielded | C |
   | 600 | A | C |

   A's header and C's footer fit the cap together all the while. It isn't counted because these layouts would be right had the footer come before B was gone, and flashes from the shared cap are already accepted. But NOTES.md and README.md don't tell of this one. In 20,000 lines with braces, with priorities by depth and a cap of four lines of 20 pixels, a header came back after sliding away 42 times. With priorities of 0, none did.
2. **A section that pins nothing can still cost a header its pin.** Take 0..300 with a header of 30, and 300..900 with only a footer of 30. At offset 100 with `Viewport(400, 10)`, the header is pinned and the footer yields. Add a second 0..300 with no header, as one might just to fold it, and the footer is pinned and the header yields. That follows from "among equals the innermost yields", since depths are compared even between unrelated sections.
3. **A place from another outline gives a wrong offset with no warning, if the two have equally many sections.** README.md rules that out, but an editor that rebuilds its outline could easily do it. In README.md's first example, note the place at offset 300 and fold 600..1975, which gives 300. An outline that lists the last two sections the other way round, with the same one folded, gives 570 for that place.
4. **Jumps that pin the section before are common in real files.** This is the last review's bug and its second point. With priorities by depth, 463 of 22,529 jumps to a section's start ended under the header of a section that was over, with a cap of four lines. With ten lines, 85 did, and with priorities of 0, none.
