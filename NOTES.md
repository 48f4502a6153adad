# Notes

## Open questions about the spec
None.

## Rules that must always hold
1. My ink lines, and everything that I've already painted, are never changed.
2. A hole is filled only if it's below the size limit and touches exactly one paint entry, and it gets that entry. Nothing at or above the limit is ever filled.
3. Two entries are never taken for one because they look alike by day.
4. Every hole below the limit is on my list, whether it was filled or left for me. So is every other unpainted region that touches paint, whatever its size, if it doesn't reach the edge, or if more than half of its pixels have paint in both neighbors.
5. A painted region that stays in place, and has one wrong color for one drawing between two right ones, is on my list if it keeps its shape, or if more than half of its outline is still there, or if it touches that color in the right ones. So a leak through a break in the line is listed. Unpainted counts as a color, and ink doesn't. A wrong color is never "corrected" for me, and a fill takes one off my list only by putting it right.
6. The program never saves or prints into the shot that it's checking, and the list never goes into the copy. The exceptions are a shot that's piped in, one that the shell empties or points standard error at, and a copy and a list that I send down standard output or error together.
7. A damaged file is refused, and not checked as if it were whole.
8. A patch that's listed as `lost` when its drawing is shown once is listed in every drawing of the hold when that drawing is held, however long, and whether or not its neighbors are held. If specks make the repeats differ, that's still so of the lines that the copy gives. One that only the original gives depends on the specks there, and may be in just some of the drawings, or in none.
9. With `--follow`, a painted region of at least the limit that keeps its shape, moves within the reach, and has a wrong paint or none for one drawing or hold between two right ones, is on my list, unless a neighbor has a twin with the wrong entry. One that merges with the color beside it hasn't kept its shape, and may be missed.
10. `follow` never calls a region wrong or lost if it only moves within the reach, keeping its shape and entry.
11. Neither `--follow` nor `--list` changes the copy. `--follow` never takes a place off my list, and `--list` saves the very bytes that would have been printed.
12. Standard output and error aside, a regular file that's given as the copy or the list is whole or as it was, under any name.
13. Without `--follow`, if a check exits with 0, so does a check of its copy with the same limit.

## Other rules
These are the ones that SPEC.md and README.md don't give.

**Regions and in-place hints**
- Pixels that meet only at a corner don't touch, so a thin diagonal ink line keeps two colors apart.
- The shot doesn't loop: its last drawing isn't compared with its first. A wrong color in the first drawing is listed as a `change` in the second.
- A pixel of a patch at the edge counts toward `bare` only if both neighbors have paint, of any entry, at that very pixel. Background can still get a hint.
- A tiny highlight that was left unpainted is filled with the color around it, and then listed as `lost`.
- A hint that only the original gives has the colors, position and size that it has there. So a hole can be both "unpainted here" and `filled`.
- Going back to the earlier entry after a `color` line is a `change` after all, if the copy gives one of the two lines and the original gives the other.
- Several patches that become one color are `lost` if they add up to more than half of the region that replaces them. A mouth that closes for one drawing, and takes its outline with it, isn't listed.
- A patch's outline is the ink pixels that touch it in the neighbor before, each counted once. Any ink entry counts, there and here. Having no outline doesn't count as keeping one.

**Following**
- A twin may be smaller than the limit. A patch that's moved partly out of the drawing still counts all of its pixels.
- A `follow` line is left out of a drawing where an in-place hint gives the same two entries, the same way round, for its region or patch. Each such hint counts for two regions: the one here, and the one before that it was compared with. Regions that are one in the copy count as the same for this, but two `follow` lines never stand for each other.
- A patch gets no `follow` line if the region that it's lost in is a wrong color with the same two entries, even where that region's own line is left out.

**The list**
- A drawing has its in-place hints from the copy, then those from the original, then `follow`'s wrong colors, then its lost patches, then the bare patches, then the holes that were left, and then the fills. Wrong colors and bare patches are in reading order, and `follow`'s patches are in that of the neighbor before. A drawing with no findings has no heading.
- A line about two entries warns that they're alike by day if their red, green and blue each differ by at most 8, and their night colors differ at all. A `hole` or `bare` line that names three or more has no warning.

**Files**
- A new file in a folder that's named by its descriptor, as in `/dev/fd/3/new`, is refused as `/dev/fd/3` is. A descriptor that isn't open, or such a folder by way of /proc or a link, is a failed write, with exit code 3. A descriptor that leads to the same file as standard output or error counts as that stream.
- A shot may have no drawings, and two drawings may have the same name. Neither their names nor how their runs are split affects a hold.
- `show` chooses its own symbols, since a shot file doesn't keep a sketch's.
