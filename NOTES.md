# Notes

## Open questions
- **Does a header that's taller than the whole cap take lower priorities with it?** Today it does, since the spec says that the lowest go first. Nothing of a lower priority is pinned inside its section, even what would fit.
- **Do headers and footers share one cap?** Today they do, since the spec caps "pinned material". So a footer can make a header of a lower priority yield.
- **Is a priority given to a depth or to a section?** Today each section has its own. To rank depths, give every section at a depth the same one.

## What must always hold
1. A pinned header or footer never leaves its own section.
2. What's pinned never takes more of the viewport than the cap.
3. When space is short, nothing yields while something of a lower priority stays.
4. I see the header of every section that I'm inside, unless it had to yield.
5. An offset looks the same, whichever way I scrolled to reach it.
6. A row that I jump to is just below the stack, and never hidden behind it.

## Other rules
- A header joins the stack as it touches it. One that's pushing another out joins once that one has gone.
- I'm inside the sections of the content that shows next to the stack, and not of the row that's hidden at the viewport's edge.
- A section with no body, such as a folded one, pins nothing.
- A header stops above its own section's footer, and a footer below its own header.
- A header or footer takes its full height from the cap, even while it slides. So it slides all the way out before what yielded to it returns.
- A header that yields to an arriving one is pushed out by it, however short the arriving section is, and so is a footer. Every other yield or return happens at once.
- A returning header covers some rows at once, so no offset puts those just below the stack. A jump to one stops just before the header returns.
- If several offsets put a row just below the stack, a jump prefers the tallest stack in which nothing is sliding.
- A jump takes no account of footers. They can cover the row only if the cap is half of the viewport or more, or `max_offset` stopped the jump short.
- An offset may be beyond either end of the document, as it is when a view bounces.
