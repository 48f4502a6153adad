# Reviews

## 2027-01-09, of commit bca6916
I found no wrong fill, wrong list or panic. There are two small bugs, both with outputs in /dev.

### What I tried
- 40,000 random shots, still and moving, with holds, split runs, and several limits and reaches, against a separate pixel-by-pixel model of the rules. Half used `--list`. Every list, copy and exit code agreed. Rules 8 and 11 of NOTES.md held on the third of them where each was tried.
- About 80 commands with odd paths and options: links, one file under two names, folders, pipes, closed and full outputs, and the program piped into itself.
- 400 runs that were sent a signal at a random moment, 12 runs at once, and writes that fail partway. With ordinary paths, the copy and the list were each whole or as they were.
- The example shot cut at every byte, and with a bit flipped in every byte, with and without a mended checksum. Odd names and a full palette through `show` and `pack`.
- Rain, speed lines, rings, dots and noise at 1920 × 1080, and 500,000 tiny drawings. All took 11 seconds or less, but for three drawings of pure noise with `--follow 500`, which took 52. README.md warns of that.

### Bugs
turn.shot is examples/turn.txt, packed.

1. **A copy or a list that's saved through /dev/fd can be left in part.**
   - Input: `f` is a regular file with older contents. `prlimit` stands in for a full disk.

         prlimit --fsize=100 paintcheck check turn.shot -o /dev/fd/3 3>>f
         prlimit --fsize=100 paintcheck check turn.shot -o /dev/null --list /dev/fd/3 3>>f

   - Right answer: `f` is whole or as it was, as it is with `--list f`. Rules 6 and 13 of NOTES.md make no exception, and nor does the ticket. README.md says that a list in /dev is written directly, but says no such thing of the copy.
   - What it did: `f` lost its contents, and has the first 100 bytes of the copy or the list. It did give a message and exit code 3.
2. **A pipe in /dev/fd is refused, though README.md says that it's written.**
   - Input, in bash: `paintcheck check turn.shot -o copy.shot --list >(cat > list.txt)`
   - Right answer: the list goes into the pipe, and the exit code is 1. README.md says "A path in /dev, such as `/dev/stderr`, is a stream and can't be replaced, so it's written directly."
   - What it did: it wrote no list, and gave exit code 3 with "/dev/fd/63: it's a pipe, a socket or a device that can't be used here". `-o >(…)` fails in the same way. A pipe on `/dev/stderr` works.

### For the owner to decide
These follow the rules as they're written, but could hurt a user. I saw each one.

1. **`--follow` misses a highlight that's lost in the leading eye.** Two like eyes, 100 pixels apart, move right by 30 a drawing, with `--follow 35` as README.md advises. If the left eye's highlight is painted as iris in the middle drawing, that's listed. If the right eye's is, the exit code is 0. Its nearest twin in the drawing after is the *left* highlight, which isn't missing. At 130 pixels apart, both are listed. The rule is the ticket's, but "What following misses" doesn't give this case, since here the look-alike is out of the lost patch's reach.
2. **One speck hides a lost shadow on twos.** A shadow is painted as hair in both drawings of a pair, and one of them also has a 1-pixel hole. The hole is filled, and the exit code is 0, with or without `--follow`. Checking the *copy* then gives two `lost` lines and exit code 1. You settled that such drawings aren't a hold, but should they be one once the fills make them the same?
3. **A shot that's piped in can be saved over.** `cat s | paintcheck check /dev/stdin -o s` replaces the original with the copy, without a word. The program can't see that, but rule 6 says "never", and doesn't give this exception.
4. **`-o /dev/stdout` into a pipe gives a damaged copy.** The list, or with `--list` its totals, follows the copy's bytes, so the next `check` refuses it. The first gives no warning.
5. **Other named gaps that give exit code 0,** even with `--follow`: a shadow that's lost in the first drawing or the last hold, a leak in a moving part, a moving patch that's left unpainted beside the background, a region that's flooded with ink, and an outlined region that no drawing has painted.
