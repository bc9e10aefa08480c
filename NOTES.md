# Notes

## Open questions
There are none.

## What must always hold
1. A pinned header or footer never leaves its own section.
2. What's pinned never takes more of the viewport than the cap.
3. A header or footer that's taller than the cap never costs me another pin. Among the rest, nothing yields while something of a lower priority stays.
4. Every section that I'm inside has its pin or is listed as having yielded, never both.
5. An offset looks the same, whichever way I scrolled to reach it, and whatever my step.
6. A row that I jump to is just below the stack, as nearly as the stops allow, and never behind it. If some offset that's allowed is at rest for the row, a jump with a step of 1 ends at the least of those.
7. What I see depends on which sections are folded, never on the order of my changes. It's just what I'd see if their bodies had been cut out. So rules 1 to 6 hold with folds too.
8. Every row that shows has one position, which leads back to it, and rows keep their order.
9. Keeping my place never stops my program, whichever outline the place came from. Nor does it leave my anchor, or the folded section that now stands for it, above the viewport or behind a header that has left its own place.
10. Every offset that I'm given is one that my view can stop at.

## Other rules
These are the ones that neither SPEC.md nor README.md gives.
- A header joins the stack as it touches it. One that's pushing another out joins once that one has gone.
- A header stops above its own section's footer, and a footer below its own header.
- A header or footer takes its full height from the cap, even while it slides. So nothing returns to the room that it frees until it has slid all the way out.
- A header that yields to an arriving one is pushed out by it, however short the arriving section is, and so is a footer. Every other yield or return happens at once.
- One that's too tall is listed as having yielded just when any other would be, and in the same order. So it's listed from when it touches the stack, and while an inner one that ends with it slides away.
- A section with no body left showing pins nothing, and isn't listed as having yielded. That includes one whose whole body is hidden by folds inside it.
- If two folded sections have the same extent and neither has a header or footer, each hides the other's rows, and they're listed in order of number.
- An offset before a change that's beyond the last position whose row fits in an Int counts as that position.
