# Notes

## Open questions
There are none.

## What must always hold
1. A pinned header or footer never leaves its own section.
2. What's pinned never takes more of the viewport than the cap.
3. Among those that could fit, nothing yields while something of a lower priority stays.
4. Every section that I'm inside has its pin or is listed as having yielded, never both.
5. An offset looks the same, whichever way I scrolled to reach it.
6. A row that I jump to is just below the stack, as nearly as the stops allow, and never hidden behind it.
7. A header or footer that's taller than the cap never costs me another pin.
8. What I see depends on which sections are folded, never on the order of my changes. It's just what I'd see if their bodies had been cut out. So rules 1 to 7 hold with folds too.
9. Every row that shows has one position, which leads back to it, and rows keep their order.
10. Folding or unfolding never leaves my anchor, or the folded section that now stands for it, above the viewport or behind a header that has left its own place.
11. Every offset that I'm given is one that my view can stop at.
12. With a step of 1, every answer is the exact one, as if there were no steps.
13. The step never changes what's pinned at an offset.
14. If some offset that's allowed is at rest for my row, a jump with a step of 1 ends at the least of those.
15. No place stops my program or leaves its anchor behind a header that has left its own place, whichever outline it came from.

## Other rules
- A header or footer is too tall if its own height is more than the viewport's cap. It's never pinned, and scrolls by like ordinary content. The rest are pinned, slide and yield as if it had never asked for a place, and jumps follow those stacks.
- One that's too tall is listed as having yielded just when any other would be, and in the same order. So it's listed from when it touches the stack, and while an inner one that ends with it slides away.
- A section's header and footer are each judged by their own height.
- One that fits the cap alone, but not beside those that outrank it, keeps out what ranks below it.
- A priority belongs to a section, and not to a depth.
- Headers and footers share one cap. So a footer can make a header yield, and that header can flash back between one section's footer and the next's.
- A header that has yielded returns as soon as it fits, even if it then replaces an inner one that hasn't slid away.
- A header joins the stack as it touches it. One that's pushing another out joins once that one has gone.
- I'm inside the sections of the content that shows next to the stack, and not of the row that's hidden at the viewport's edge.
- A section with no body left showing pins nothing, and isn't listed as having yielded. That's one that's folded or hidden, or whose whole body is hidden by folds inside it.
- A header stops above its own section's footer, and a footer below its own header, even if that one is too tall.
- A header or footer takes its full height from the cap, even while it slides. So nothing returns to the room that it frees until it has slid all the way out.
- A header that yields to an arriving one is pushed out by it, however short the arriving section is, and so is a footer. Every other yield or return happens at once.
- A returning header covers some rows at once, so no offset puts those just below the stack. A jump to one stops just before the header returns.
- An offset is at rest for a row if the stack comes down to the row without hiding it, every pinned header shows in full, and the row comes before the end of each pinned section's body. If none that's allowed is at rest, a jump may end under a header that's sliding, or whose section is over.
- A jump that can't be exact needn't leave the smallest gap.
- A cap of 100% may fill the viewport, and leave a row that's jumped to out of sight.
- A jump takes no account of footers. They can cover the row only if the step is more than the viewport's height less twice its cap, or `max_offset` stopped the jump short.
- An offset may be beyond either end of the document, as it is when a view bounces.
- Stacks of hundreds of pins, or ones that cover thousands of sections or millions of stops, needn't be faster than README.md says they are.
- A change folds and unfolds sections by number. One with an unknown number is refused whole, and names it. A negative number is unknown, there and when I ask whether a section is folded. Folding what's folded, or unfolding what isn't, does nothing.
- A change unfolds before it folds, so a section that it names for both ends up folded.
- A folded section keeps its header and footer, its number and the extent that I gave. A hidden one keeps its own state, and can be folded or unfolded.
- A jump counts a row below 0 as 0. The conversions don't, so such a row is still its own position. A row that I jump to, and a section's number, can't be more than 2^56.
- Offsets are positions, and a jump takes a row. A hidden row has the position where the outermost folded section that hides it starts.
- Rows and positions go on beyond both ends of the document, as far as a row fits in an Int. An offset before a change that's beyond the last of those counts as the last.
- If two folded sections have the same extent and neither has a header or footer, each hides the other's rows, and they're listed in order of number.
- After a change, my anchor is the first row of the pinned header that it folded and didn't hide, or else the row that was just below the headers. It keeps its height in the viewport, as nearly as 0 and the greatest offset allow. If it's then hidden, above the viewport or behind a header that has left its own place, I jump to it. A negative offset counts as 0.
- A pinned header can be my anchor only if this outline's section of that number has the same extent, header and footer as when I noted the place. Its priority may differ. Rows aren't adjusted for edits to the text.
- A viewport's step is a whole number of 1 or more, and is 1 unless I give it. Anything less is refused by its type, as a percent over 100 is.
- The stops are 0, the multiples of the step, and the greatest offset if I give one. A negative one counts as 0.
- A jump or a kept place is first worked out exactly, as with a step of 1. If that's a stop, it stands. Otherwise it goes back to the last stop at which the row isn't behind a header that has left its own place. By rules 6 and 10, that may not be the nearest one.
- A layout, and the offset before a change, needn't be at a stop. The offset after a change is at one, even if the change did nothing.
