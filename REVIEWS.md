# Reviews

## 2027-01-09, second review, at d80fe92

**Two bugs were found,** both on the screen. No plan broke a rule for the paint that it was given.

Boards are clean and 25 thick, the kerf is 3, both faces are seen and the window is 1440 × 900,
unless a case says otherwise.

### Bugs

1. **A double click on "Keep it" or "Replace it" paints on the board behind the question, and can
   rub out a split.**
   - Input: a board of 1000 × 150 and a part of 1000 × 150. The underside has a split from 530 to
     560 mm along, and from 100 to 110 mm from the edge that's far when the top face is up. The part
     is left out for it. Pick the Eraser, choose New job, and double-click "Keep it".
   - Right answer: the job is as it was. The ticket's case 7 says that "Keep it" changes nothing.
   - What it did: the split was erased, and the page said "Every part fits", after a reload too. So
     the part is sawn with a split in it, and nothing says that any paint has gone.
   - It also happens with the Knot brush, which the page starts with. With a board of 1000 × 150
     and a part of 400 × 60, choose New job from the leftovers, and double-click "Replace it". The
     new board 1 gets a knot, though the rack called it clear. Undo then takes back just the knot,
     where the page had said that it "brings back the one before". "Keep it" adds a knot to the old
     job. Both were also seen at 1920 × 1000 and 1366 × 680, with 80 and 200 ms between the clicks.
2. **At the saw, a narrow part has no eye though its top face is the one that shows.**
   - Input: a board of 3000 × 200 with sapwood all over its underside, a Fiddle of 900 × 25 and a
     Panel of 800 × 100, each with one face seen. Step through to the end.
   - Right answer: both have an eye. The page says there "A part with an eye shows this face. Chalk
     it before you move it", and it draws a part that has to be turned over without one. SPEC.md
     allows no blemish on a visible face.
   - What it did: the Panel has an eye, and the Fiddle has none, however far it's zoomed in. A joiner
     who goes by the eye turns the Fiddle's sapwood outward. The steps' words are right, but say
     nothing of the face when it's the top that shows.
   - The example does it on a phone 390 wide: neither Apron on board 1 has an eye, and one has a
     knot underneath. On the sheet such a part has no eye, name or size on either face, though
     README.md says that a mark is labelled. At the width of A4, that goes for a part 35 wide on a
     board of 2400.

### What was tried

All of it was on the built page, in Chromium, and only the two bugs and the cases below came of it.

- 264 random jobs at the edges of the limits, with flaws in the last squares and beyond the ends.
  Each of the 1,080 parts in the sheet's drawings was checked for its size, its board's thickness,
  splits, and paint on a face that's marked as seen.
- About 900 jobs of one or two kinds of part, up to 99 of each, that plain strips would give. Half
  had knots. None left a part out.
- A browser that's killed 50 ms to 3 s after an edit, a frozen tab, Back to a page whose job another
  tab has changed, an unsaved tab beside another, and losing the network. No work was lost.
- The browser's own Undo in fields, Undo in dialogs, double clicks, strokes that leave the board,
  and opening one file twice.
- Twelve boards with wide sapwood, up to 8 MB of job. A dab was planned in under 2 s. The largest
  job couldn't be saved in the browser, and the page said so.

Other browsers weren't tried.

### For the owner to decide

1. **Should the page say which old piece each new board is?** Take three boards of 2000 × 200, with
   a split right across the first 600 mm of board 2 and the last 600 mm of board 3, and a part of
   1900 × 200. In the job from the leftovers, the boards that he has chalked 2 and 3 are 1 and 2, as
   the ticket asks, but nothing tells him to chalk them again. Add two parts of 1400 × 200, and the
   steps for "Board 2", followed on the board that's chalked 2, put its split into the part.
2. **May a spare board make a plan worse?** Boards of 3500 × 200 and 2400 × 140 give all of these,
   either way: 6 of 660 × 20, 3 of 310 × 75, 2 of 1220 × 45, 2 of 480 × 105, 2 of 1380 × 55, 6 of
   700 × 55 and 4 of 1110 × 20. Add a board of 1600 × 120, and both plans open all three. Five of
   some 400 jobs that filled four fifths or more of their boards did that. README.md says that the
   search may miss the best choice of boards.
3. **Should a click that closes the Job menu paint?** Open the menu, and click on the board to be
   rid of it. The board gets a knot.

## 2027-01-09, at 99fb570

**No bug was found.** The cases under "For the owner to decide" can cost a joiner wood or work, but
each is something that an owner could have wanted.

### What was tried

All of it was on the built page, in Chromium.

- 110 random jobs with flaws, thicknesses, allowances and kerfs in tenths. A separate checker sawed
  each by the cutting sheet's words, and checked its parts (787 in all), leftovers and four figures.
  It then took the leftovers, and checked every square of paint on the 631 new boards. About half of
  the jobs were themselves made from leftovers. Nothing differed.
- About 2,000 tight jobs of up to 12 parts that are known to fit. Three left a part out, and two
  opened a spare board that they didn't need.
- A job at all of the limits, with 6,818 cuts. It planned in about 3 s, and its sheet opened in 4.
  Quick painting didn't pile up searches.
- Two tabs, a change in one while the other asks or steps through, full storage, and files that are
  empty, cut short or have a byte order mark.
- Odd numbers in fields, leaving a field by a click, a tap or a stroke, keys at the saw, a long list
  that gets shorter, a phone's screen and a 12-page printout.

A killed browser and other browsers weren't tried.

### For the owner to decide

The costliest come first. Boards are clean and 25 thick, the kerf is 3 and both faces are seen,
unless a case says otherwise.

1. **Should a split still run on once its paint is off the board?** Take a board of 1000 × 100 with
   a split from 900 to 1000, and allow 50 past a split. A part of 900 × 100 is refused. Saw off the
   split and enter the length as 900, and the page says "Every part fits", though the part's last
   50 mm is the wood that it had just called split. Likewise, a leftover that was cut right up to a
   split at an allowance of 0 stays "Clear on both faces" in the next job, at an allowance of 100.
   README.md gives the first of these.
2. **Do the shop's settings count as work?** Choose New job, set the kerf to 4.5 and the allowance
   at each end to 20, and open the example. Nothing is asked. After a reload they're gone, and the
   next New job has a kerf of 3 and no allowance, so its parts would come out short unless he
   notices. README.md says that replacing a job with work in it takes a confirmation.
3. **May each board go its own way first?** Take boards of 1000 × 280 and 1400 × 250. Crosswise
   first, the first gives 230 × 230, 230 × 40, 760 × 60 and 760 × 210. Lengthwise first, the second
   gives 250 × 190, 1140 × 190, 900 × 50 and 490 × 50. The page finds each of those alone. As one
   job, both plans leave a part out, and the page says "Another board would help."
4. **Should a board that's riddled with splits be saved before a clean one?** Board 1 is 1000 × 100,
   with a 10 mm split right across it every 100 mm. Board 2 is 600 × 100. A part of 90 × 100 is cut
   from board 2, so as to keep board 1 whole, though no piece of that could be a leftover.
   README.md says that such a board is overvalued.
5. **Should the question say that pieces will be dropped?** Take 11 painted boards of 300 × 50, one
   of 2000 × 200, and a part of 800 × 100. The rack has 13 pieces, so a job from the leftovers drops
   old board 11 and its paint. That's as the ticket asks, but he's told only after "Replace it", and
   not which piece it was.
6. **Is 100 steps enough for Undo?** Take the leftovers and paint 100 dabs, and Undo can't reach the
   old job. The question warns only of closing or reloading, and README.md doesn't give the limit.
7. **Is a flaw's spreading acceptable?** A board of 1000 × 100 has a knot right across it from 420
   to 440, and gives a part of 398 × 100. The leftover has 560 mm of clear wood beyond the knot. In
   the next job the knot is 30 long, and a part of 560 × 100 is refused for a blemish. README.md
   allows this, and it errs on the safe side.
8. **Should a click on the better plan hold it?** With a board of 1000 × 100 and a part of 400 × 60,
   click Lengthwise first and then Crosswise first, which is better. Make the part 900 × 30, and the
   page shows Lengthwise first. README.md says that edits keep a choice, but only a choice of the
   plan that isn't the better one is kept.
9. **Should hidden paint be carried forward?** Paint a split from 900 to 1000 on a board of
   1000 × 100, shorten it to 800, and take the leftovers with no parts. The rack calls it clear, but
   the new board keeps the split beyond its end. The ticket asks both that an unopened board comes
   over as it is and that a clear face has no paint. README.md chooses the first.
10. **Should opening the same job be a step for Undo?** Change a board's length, and open a file
    that holds just that job. The page says "Undo brings back the one before", but Undo takes back
    the length. Redo restores it.
