# Reviews

## 2027-01-09, of commit bca6916
I found no wrong fill, wrong list or panic. There are two small bugs, both with outputs in /dev.

### What I tried
- 40,000 random shots, still and moving, with holds, split runs, and several limits and reaches, against a separate pixel-by-pixel model of the rules. Half used `--list`. Every list, copy and exit code agreed. Rules 8 and 11 of NOTES.md held on the third of them where each was tried.
- About 80 commands with odd paths and options: links, one file under two names, folders, pipes, closed and full outputs, and the program piped into itself.
- 400 runs that were sent a signal at a random moment, 12 runs at once, and writes that fail partway. With ordinary paths, the copy and the list were each whole or as they were.
- The example shot cut at every byte, and with a bit flipped in every byte, with and without a mended checksum. Odd names and a full palette through `show` and `pack`.
- Rain, speed lines, rings, dots and noise at 1920 × 1080, and 500,000 tiny drawings. All took 11 seconds or less, but for three drawings of pure noise with `--follow 500`, which took 52. README.md warns of that.

### Bugs
turn.shot is examples/turn.txt, packed.

1. **A copy or a list that's saved through /dev/fd can be left in part.**
   - Input: `f` is a regular file with older contents. `prlimit` stands in for a full disk.

         prlimit --fsize=100 paintcheck check turn.shot -o /dev/fd/3 3>>f
         prlimit --fsize=100 paintcheck check turn.shot -o /dev/null --list /dev/fd/3 3>>f

   - Right answer: `f` is whole or as it was, as it is with `--list f`. Rules 6 and 13 of NOTES.md make no exception, and nor does the ticket. README.md says that a list in /dev is written directly, but says no such thing of the copy.
   - What it did: `f` lost its contents, and has the first 100 bytes of the copy or the list. It did give a message and exit code 3.
2. **A pipe in /dev/fd is refused, though README.md says that it's written.**
   - Input, in bash: `paintcheck check turn.shot -o copy.shot --list >(cat > list.txt)`
   - Right answer: the list goes into the pipe, and the exit code is 1. README.md says "A path in /dev, such as `/dev/stderr`, is a stream and can't be replaced, so it's written directly."
   - What it did: it wrote no list, and gave exit code 3 with "/dev/fd/63: it's a pipe, a socket or a device that can't be used here". `-o >(…)` fails in the same way. A pipe on `/dev/stderr` works.

### For the owner to decide
These follow the rules as they're written, but could hurt a user. I saw each one.

1. **`--follow` misses a highlight that's lost in the leading eye.** Two like eyes, 100 pixels apart, move right by 30 a drawing, with `--follow 35` as README.md advises. If the left eye's highlight is painted as iris in the middle drawing, that's listed. If the right eye's is, the exit code is 0. Its nearest twin in the drawing after is the *left* highlight, which isn't missing. At 130 pixels apart, both are listed. The rule is the ticket's, but "What following misses" doesn't give this case, since here the look-alike is out of the lost patch's reach.
2. **One speck hides a lost shadow on twos.** A shadow is painted as hair in both drawings of a pair, and one of them also has a 1-pixel hole. The hole is filled, and the exit code is 0, with or without `--follow`. Checking the *copy* then gives two `lost` lines and exit code 1. You settled that such drawings aren't a hold, but should they be one once the fills make them the same?
3. **A shot that's piped in can be saved over.** `cat s | paintcheck check /dev/stdin -o s` replaces the original with the copy, without a word. The program can't see that, but rule 6 says "never", and doesn't give this exception.
4. **`-o /dev/stdout` into a pipe gives a damaged copy.** The list, or with `--list` its totals, follows the copy's bytes, so the next `check` refuses it. The first gives no warning.
5. **Other named gaps that give exit code 0,** even with `--follow`: a shadow that's lost in the first drawing or the last hold, a leak in a moving part, a moving patch that's left unpainted beside the background, a region that's flooded with ink, and an outlined region that no drawing has painted.

## 2027-01-09, a second review, of commit 510aa2e
I looked where the review above didn't, and found no wrong fill, wrong list or panic. There's one bug, which is about speed. The code hasn't changed, so that review's bugs and questions are still open.

### What I tried
- 4,420 mistakes, planted one at a time in a drawn head and shoulders, and judged by what I'd planted and not by a model of the rules. Each of 17 parts got every other paint, and none. The figure was still or moved up to 30 pixels a drawing, on ones and on twos, with steady and with wobbling lines. The right shots had no false hint. 24 mistakes were missed, all of kinds that README.md or the review above gives.
- Whole shots of ripples, hatching and screen tone with `--follow`, as well as combs, a hole that touches 65,535 paints, and a run for every pixel. 500 drawings at 3840 × 2160, in a 527 MB file, took 41 seconds and 4.9 GB with `--follow 40`.
- 2,302 good commands whose paths go through `..`, linked folders and chains of links, and 35 odd file names, such as Shift JIS ones, as the shot, the copy and the list. None was refused or saved in the wrong place.
- Standard output as a socket, a terminal or a deleted file. A shot that's replaced or rewritten during a run, joined to itself, or padded with zeros.
- Sketches with other encodings and line endings, with rows that look like keywords, with blank names, and cut at every byte.

### Bugs
1. **`--follow` takes minutes on a shot of ripples.**
   - Input: 240 drawings at 1920 × 1080, of 85 thin rings that spread on water. Each drawing has 171 regions. This Python writes the shot, which is 180 MB:

         import math, struct, zlib
         def drawing(phase):
             radii = [20 + phase + 6 * k + w for k in range(85) for w in (0, 2)]
             out = b"\1A"
             for y in range(-540, 540):
                 hs = [math.isqrt(r * r - y * y) for r in radii if r > abs(y)]
                 xs = [0] + [960 - h for h in hs[::-1]] + [960 + h for h in hs] + [1920]
                 out += b"".join(struct.pack("<HH", xs[i + 1] - xs[i], 1 + i % 2) for i in range(len(xs) - 1))
             return out
         s = b"PNTSHOT\1" + struct.pack("<HHH", 1920, 1080, 2) + b"\5water\1\0\0\x80\0\0\x40\4foam\1" + b"\xff" * 6
         s += (drawing(0) + drawing(2) + drawing(4)) * 80
         open("ripple.shot", "wb").write(s + struct.pack("<I", zlib.crc32(s)))

     Then run `paintcheck check ripple.shot -o copy.shot --follow 60`.
   - Right answer: the same list, in seconds. The ticket "Follow what moves" (commit 0192ba6) says "240 drawings of 1920 × 1080, with 300 regions each and a reach of 60, should take seconds." README.md gives about a second for that, and warns only of tens of thousands of regions. A larger file of hatching, with nearly 300 regions a drawing, took 26 seconds.
   - What it did: it took 4 minutes 26 seconds on an idle machine, and a release build took 4 minutes 58. Without `--follow`, it takes 8 to 10 seconds and gives the same list. With 41 rings, 3 pixels wide and 12 apart, it's 49 seconds against 5.

### For the owner to decide
These follow the rules as they're written, but could hurt a user. I saw each one. In the examples, each drawing is one row, three times over, with `h` for hair and `d` for its shadow.

1. **An unpainted patch at the edge passes as clean, even between two right drawings.** With `hhhhhhhhhhhh`, `....hhhhhhhh` and `hhhhhhhhhhhh`, the exit code is 0, with or without `--follow`. Make the patch 9 pixels instead of 12, and it's listed. So in a close-up that the frame cuts, the worse mistake is the one that you don't hear of. NOTES.md takes such a patch for background, and says that it's listed "only if it differs from its neighbors", which this one does. Should it be listed when both neighbors have paint there?
2. **On twos, `--follow` can miss a shadow that's lost in just one drawing of a pair.** Show each of these twice, with `--follow 10`:

       hhhhdddd................
       ........hhhhdddd........
       ................hhhhdddd

   Paint the shadow as hair in drawing 3, or in 3 and 4, and it's listed. Do so in drawing 4 alone, and the exit code is 0, though drawing 3 has the shadow in the very same place. My drawn head gave the same at 30 pixels a drawing. README.md calls this "far from halfway", but on twos, a drawing that differs from its pair is never halfway.
3. **A line in the wrong ink is never listed.** A line has one ink entry in drawings 1 and 3, and in drawing 2 another that's the same by day and blue at night. The exit code is 0, even with `--follow`. NOTES.md says that ink isn't compared, but README.md's lists of misses don't give it.
4. **A repeated mistake can be blamed on the right drawing.** A region is hair, skin, hair, skin, skin and skin in six drawings, and should be hair in all. Drawing 2 and the *right* drawing 3 get `color` lines. Drawings 4 to 6 get none, since the change to skin counts as going back.
5. **`-o` replaces another original without a word.** In a folder with a.shot and b.shot, `paintcheck check -o *.shot` saves b.shot's copy over a.shot. Only the input is protected, as NOTES.md says.
