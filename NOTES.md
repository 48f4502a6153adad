# Notes

## Open questions about the spec
None.

## Rules that must always hold
1. My ink lines, and everything that I've already painted, are never changed.
2. A hole is filled only if it's below the size limit and touches exactly one paint entry, and it gets that entry. Nothing at or above the limit is ever filled.
3. Two entries are never taken for one because they look alike by day.
4. Every hole below the limit is on my list, whether it was filled or left for me. So is every other unpainted region that touches paint, whatever its size, if it doesn't reach the edge, or if more than half of its pixels have paint in both neighbors.
5. A painted region that stays in place, and has one wrong color for one drawing between two right ones, is on my list if it keeps its shape, or if more than half of its outline is still there, or if it touches that color in the right ones. So a leak through a break in the line is listed. Unpainted counts as a color, and ink doesn't. A wrong color is never "corrected" for me, and a fill takes one off my list only by putting it right.
6. The program never saves over the shot that it's checking, unless that's piped in. Neither the list nor a sketch is ever printed into my original. The list never goes into the copy, unless I send both down standard output or error, and `--list` never saves over either. It can't stop `> SHOT` from emptying the original, or messages from reaching it if standard error points there. Any other file that `-o` names is replaced, even another original.
7. A damaged file is refused, and not checked as if it were whole.
8. A patch that's listed as `lost` when its drawing is shown once is listed in every drawing of the hold when that drawing is held, however long, and whether or not its neighbors are held. If specks make the repeats differ, that's still so of the lines that the copy gives. One that only the original gives depends on the specks there, and may be in just some of the drawings, or in none.
9. With `--follow`, a painted region of at least the limit that keeps its shape, moves within the reach, and has a wrong paint or none for one drawing or hold between two right ones, is on my list, unless a neighbor has a twin with the wrong entry. One that merges with the color beside it hasn't kept its shape, and may be missed.
10. `follow` never calls a region wrong or lost if it only moves within the reach, keeping its shape and entry.
11. `--follow` never changes the copy, or takes a place off my list.
12. The list that `--list` saves is, byte for byte, the one that I'd get without `--list`, and so is the copy.
13. Standard output and error aside, a regular file that's given as the copy or the list is whole or as it was, under any name.
14. Without `--follow`, if a check exits with 0, so does a check of its copy with the same limit.

## Other rules
- Pixels that meet only at a corner don't touch, so a thin diagonal ink line keeps two colors apart.
- For `color`, `change` and `lost`, colors are compared in the copy. So a tiny highlight that was left unpainted is filled with the color around it, and then listed as `lost`.
- A fill can join or enlarge regions, and so hide a wrong color. The original is therefore compared too. Its hint is left out if the copy has one about the same two regions, or if the fills gave them one entry. Otherwise the line gives the colors, position and size in the original, and comes after the drawing's other color hints. So a hole that's filled with a color that the drawings beside it don't have there can be both "unpainted here" and `filled`.
- In a hold, a `lost` line from the copy doesn't stand for a `change` from the original, or the other way round. Both are listed.
- An unpainted region at or above the limit is taken for background if it touches no paint, or if it reaches the edge and no more than half of its pixels have paint in both neighbors. A pixel counts only if both have paint at that very pixel. Background is listed only if a color hint tells of it, where unpainted counts as a color.
- Ink regions aren't compared between drawings, on either side of a match.
- Going back to the earlier entry after a `color` line isn't listed as a `change`, unless the copy gives one of the two lines and the original gives the other. That's so even if the `color` line blamed the right drawing. A wrong color in the first drawing is listed as a `change` in the second.
- A patch that doesn't touch the color that replaces it is `lost` only if its outline is still there, or if such patches add up to more than half of the region that replaces them. So a mouth that closes for one drawing, and takes its outline with it, isn't listed.
- A patch's outline is the ink pixels, of any ink entry, that touch it in the neighbor before, each counted once. It's still there if more than half of them are ink, of any entry, in this drawing. Exactly half isn't enough, and nor is having no outline.
- `--follow` takes a reach from 1 to 500, and compares only the original, though its holds are the copy's. It lists a region of at least the limit whose twins in both neighbors have another paint, and a patch of at least the limit that both neighbors have, if it has no twin here, and halfway to its nearest twin in the neighbor after there's a paint that it touched. Each drawing of a hold is followed as it is in the original.
- A twin may be smaller than the limit. A patch that's moved partly out of the drawing still counts all of its pixels.
- A `follow` line is left out of a drawing where a `color`, `change` or `lost` line gives the same two entries, the same way round, for its region or patch. Each of those lines counts for two regions: the one here, and the one before that it was compared with. Regions that are one in the copy count as the same for this, but two `follow` lines never stand for each other.
- A patch gets no `follow` line if the region that it's lost in is a wrong color with the same two entries, even where that region's own `follow` line is left out.
- The shot doesn't loop: its last drawing isn't compared with its first.
- A line about two entries warns that they're alike by day if their red, green and blue each differ by at most 8, and their night colors differ at all. A `hole` or `bare` line that names three or more has no warning.
- Within a drawing, the list has the color hints, then `follow`'s wrong colors in reading order, then its patches in the neighbor before's reading order, then the bare patches, then the holes that were left, and then the fills. Bare patches are in reading order. A drawing with no findings has no heading.
- The copy is written even if nothing was filled, and replaces any file of that name other than the input. If it can't be written, no list is printed or saved.
- `--list FILE` saves the copy, then FILE, and then prints only the totals. FILE is written even if there's nothing to check. If it can't be, the copy stays, nothing is printed, and the exit code is 3.
- A `--list` that names the shot, the copy or the file that standard output goes to is refused with exit code 2, before anything is written. Only regular files count for the last two, so `-o /dev/null --list /dev/null` works. One pipe can't be both the copy and the list either, unless it's standard output or error. If FILE turns out to be the copy only once that's saved, as with a link to nothing or a disk that ignores case, the copy stays and the exit code is 3.
- A new file in a folder that's named by its descriptor, as in `/dev/fd/3/new`, is refused as `/dev/fd/3` is. A descriptor that isn't open, or such a folder by way of /proc or a link, is a failed write, with exit code 3. A descriptor that leads to the same file as standard output or error counts as that stream.
- If the totals can't be printed, the copy and FILE both stay, and the exit code is 3.
- `pack` prints nothing, so it doesn't look at where standard output goes.
- A shot may have no drawings, and two drawings may have the same name.
- `show` chooses its own symbols, since a shot file doesn't keep a sketch's.
