# Notes

## Open questions
tests/questions.tests has an example of each but the last two.

- **Should a header that has yielded wait for the inner ones to slide away before it returns?** Today it returns as soon as it fits. Say that a class, its last method and that method's last block end together, with depths as priorities and room for two. Once the block's header has slid out, the class's replaces the method's at once, and slides away in its place. Waiting would let each slide away, as the spec says, but would leave out an enclosing header while there's room for it.
- **Does a header or footer that's taller than the whole cap take others with it?** Today it does, since the spec says that the lowest go first. While it wants a place, nothing that ranks below it is pinned at either edge, even what would fit. That includes deeper sections of the same priority. The alternative is never to pin it, and to give its room to the rest.
- **Do headers and footers share one cap?** Today they do, since the spec caps "pinned material". So a footer can make a header yield at once, and that header flashes back between one section's footer and the next's. A cap for each edge would stop that, but neither could use the other's spare room.
- **Should a cap of 100% leave room for a row?** Today the pins may fill the viewport, and then a row that I jump to is just below the stack but out of sight. A jump doesn't look for another offset that would show it, and usually there's none.
- **When no offset puts a row just below the stack, should a jump find the smallest gap?** Today it stops at any offset where one more step would hide the row. If footers are coming and going, another can leave a smaller gap. Finding it would take many more layouts for each such jump.
- **Do stacks of hundreds of pins, or ones that cover thousands of sections, have to be fast?** Today a call on one can take seconds, and README.md gives the times. The spec sets no limit, and a viewport seldom holds so many. The alternative is to update a stack as each header or footer is let in, and not build it again, which would replace most of the stacking code and its proofs.
- **Is a priority given to a depth or to a section?** Today each section has its own. To rank depths, give every section at a depth the same one.

## What must always hold
1. A pinned header or footer never leaves its own section.
2. What's pinned never takes more of the viewport than the cap.
3. When space is short, nothing yields while something of a lower priority stays.
4. I see the header of every section that I'm inside, unless it had to yield.
5. An offset looks the same, whichever way I scrolled to reach it.
6. A row that I jump to is just below the stack, and never hidden behind it.

## Other rules
- A header joins the stack as it touches it. One that's pushing another out joins once that one has gone.
- I'm inside the sections of the content that shows next to the stack, and not of the row that's hidden at the viewport's edge.
- A section with no body, such as a folded one, pins nothing.
- A header stops above its own section's footer, and a footer below its own header.
- A header or footer takes its full height from the cap, even while it slides. So nothing returns to the room that it frees until it has slid all the way out.
- A header that yields to an arriving one is pushed out by it, however short the arriving section is, and so is a footer. Every other yield or return happens at once.
- A returning header covers some rows at once, so no offset puts those just below the stack. A jump to one stops just before the header returns.
- If several offsets put a row just below the stack, a jump prefers the tallest stack in which nothing is sliding.
- A jump takes no account of footers. They can cover the row only if the cap is half of the viewport or more, or `max_offset` stopped the jump short.
- An offset may be beyond either end of the document, as it is when a view bounces.
