# Notes

## Open questions
- **Does a header that's taller than the whole cap take lower priorities with it?** Today it does, since the spec says that the lowest go first. Nothing of a lower priority is pinned inside its section, even what would fit.
- **Do headers and footers share one cap?** Today they do, since the spec caps "pinned material". So a footer can make a header of a lower priority yield.
- **Is a priority given to a depth or to a section?** Today each section has its own. To rank depths, give every section at a depth the same one.

## What must always hold
1. A pinned header or footer never leaves its own section.
2. What's pinned never takes more of the viewport than the cap.
3. When space is short, nothing yields while something of a lower priority stays.
4. I see the header of every section that I'm inside, unless it had to yield.
5. An offset looks the same, whichever way I scrolled to reach it.
6. A row that I jump to is just below the stack, and never hidden behind it.
