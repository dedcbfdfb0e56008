# Reviews

## 2027-01-09, at 99fb570

**No bug was found.** The cases under "For the owner to decide" can cost a joiner wood or work, but
each is something that an owner could have wanted.

### What was tried

All of it was on the built page, in Chromium.

- 110 random jobs with flaws, thicknesses, allowances and kerfs in tenths. A separate checker sawed
  each by the cutting sheet's words, and checked its parts (787 in all), leftovers and four figures.
  It then took the leftovers, and checked every square of paint on the 631 new boards. About half of
  the jobs were themselves made from leftovers. Nothing differed.
- About 2,000 tight jobs of up to 12 parts that are known to fit. Three left a part out, and two
  opened a spare board that they didn't need.
- A job at all of the limits, with 6,818 cuts. It planned in about 3 s, and its sheet opened in 4.
  Quick painting didn't pile up searches.
- Two tabs, a change in one while the other asks or steps through, full storage, and files that are
  empty, cut short or have a byte order mark.
- Odd numbers in fields, leaving a field by a click, a tap or a stroke, keys at the saw, a long list
  that gets shorter, a phone's screen and a 12-page printout.

A killed browser and other browsers weren't tried.

### For the owner to decide

The costliest come first. Boards are clean and 25 thick, the kerf is 3 and both faces are seen,
unless a case says otherwise.

1. **Should a split still run on once its paint is off the board?** Take a board of 1000 × 100 with
   a split from 900 to 1000, and allow 50 past a split. A part of 900 × 100 is refused. Saw off the
   split and enter the length as 900, and the page says "Every part fits", though the part's last
   50 mm is the wood that it had just called split. Likewise, a leftover that was cut right up to a
   split at an allowance of 0 stays "Clear on both faces" in the next job, at an allowance of 100.
   README.md gives the first of these.
2. **Do the shop's settings count as work?** Choose New job, set the kerf to 4.5 and the allowance
   at each end to 20, and open the example. Nothing is asked. After a reload they're gone, and the
   next New job has a kerf of 3 and no allowance, so its parts would come out short unless he
   notices. README.md says that replacing a job with work in it takes a confirmation.
3. **May each board go its own way first?** Take boards of 1000 × 280 and 1400 × 250. Crosswise
   first, the first gives 230 × 230, 230 × 40, 760 × 60 and 760 × 210. Lengthwise first, the second
   gives 250 × 190, 1140 × 190, 900 × 50 and 490 × 50. The page finds each of those alone. As one
   job, both plans leave a part out, and the page says "Another board would help."
4. **Should a board that's riddled with splits be saved before a clean one?** Board 1 is 1000 × 100,
   with a 10 mm split right across it every 100 mm. Board 2 is 600 × 100. A part of 90 × 100 is cut
   from board 2, so as to keep board 1 whole, though no piece of that could be a leftover.
   README.md says that such a board is overvalued.
5. **Should the question say that pieces will be dropped?** Take 11 painted boards of 300 × 50, one
   of 2000 × 200, and a part of 800 × 100. The rack has 13 pieces, so a job from the leftovers drops
   old board 11 and its paint. That's as the ticket asks, but he's told only after "Replace it", and
   not which piece it was.
6. **Is 100 steps enough for Undo?** Take the leftovers and paint 100 dabs, and Undo can't reach the
   old job. The question warns only of closing or reloading, and README.md doesn't give the limit.
7. **Is a flaw's spreading acceptable?** A board of 1000 × 100 has a knot right across it from 420
   to 440, and gives a part of 398 × 100. The leftover has 560 mm of clear wood beyond the knot. In
   the next job the knot is 30 long, and a part of 560 × 100 is refused for a blemish. README.md
   allows this, and it errs on the safe side.
8. **Should a click on the better plan hold it?** With a board of 1000 × 100 and a part of 400 × 60,
   click Lengthwise first and then Crosswise first, which is better. Make the part 900 × 30, and the
   page shows Lengthwise first. README.md says that edits keep a choice, but only a choice of the
   plan that isn't the better one is kept.
9. **Should hidden paint be carried forward?** Paint a split from 900 to 1000 on a board of
   1000 × 100, shorten it to 800, and take the leftovers with no parts. The rack calls it clear, but
   the new board keeps the split beyond its end. The ticket asks both that an unopened board comes
   over as it is and that a clear face has no paint. README.md chooses the first.
10. **Should opening the same job be a step for Undo?** Change a board's length, and open a file
    that holds just that job. The page says "Undo brings back the one before", but Undo takes back
    the length. Redo restores it.
