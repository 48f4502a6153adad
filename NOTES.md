# Notes

## Open questions about the spec
- **What is the size limit?** The spec gives no number. It's 10 pixels unless `--limit` says otherwise, and "below" is strict.
- **Do pixels that meet only at a corner touch?** Here they don't, because a thin diagonal ink line has to keep two colors apart.
- **Is a speck at the edge of the drawing safe to fill?** Here it isn't, since it may be the tip of a larger area outside the frame. It's listed.
- **How much overlap makes two regions the same thing?** Here, more than half of each. No real shots were at hand to tune this on.

## Rules that must always hold
1. My ink lines, and everything that I've already painted, are never changed.
2. A hole is filled only if it's below the size limit and touches exactly one paint entry, and it gets that entry.
3. Two entries are never taken for one because they look alike by day.
4. Every hole below the limit is on my list, whether it was filled or left for me.
5. A color that's wrong for one drawing is on my list, and is never "corrected" for me.
6. My original file is never overwritten, and the copy is either whole or not written.
7. A damaged file is refused, and not checked as if it were whole.
