# Cutting Around Knots

This web page helps a joiner to cut costly boards without guesswork. You paint the knots, sapwood
and splits on each board, and list the parts that you need. The page keeps splits out of every part
and blemishes off every face that will show. It gives you a marked board, the cuts in order, and the
leftovers that are worth keeping.

## Running it

The page runs in the browser, with no server. It's written in Stet, whose pages are experimental,
and it has been tried only in Chromium. You need Stet and Node 22.15, and Chromium for the tests.

    stet run --watch    # serves it at http://127.0.0.1:8080
    stet prove          # proves the claims
    stet test           # runs the tests
    stet release        # writes the site to site/dist

## A first job

A first visit shows an example, which is a cockpit table. These steps plan a smaller job of your
own. All sizes are in millimetres.

1. Open the **Job** menu and choose **New job**. You get one clean board of 1800 × 200.
2. Choose **Add a part**. You get Part 1, which is 300 × 50 and has one face seen.
3. The page plans the job both ways. It shows **Crosswise first**, and marks it Better.
4. "Cuts for board 1" gives the cuts. The kerf, which is the wood that the saw takes, is 3 mm.

   | No. | Take | Cut | You get |
   |-|-|-|-|
   | 1 | Board 1, 1800 × 200 | Crosscut 300 mm from the left end | Piece A + Leftover |
   | 2 | Piece A, 300 × 200 | Rip 50 mm from the far edge | Part 1 (top shows) + Leftover |

5. "Back on the rack" lists the two leftovers.

   | Board | Length | Width | Thickness | Condition | New number |
   |-|-|-|-|-|-|
   | 1 | 1497 | 200 | 25 | Clear on both faces | 1 |
   | 1 | 300 | 147 | 25 | Clear on both faces | 2 |

6. "Where board 1 goes" has 15,000 mm² in parts, 343,500 in leftovers, 1,500 in sawdust and 0 in
   waste, which is all of the board.
7. Choose **New job from the leftovers** in the Job menu, and then **Replace it**. The two pieces
   become boards 1 and 2 of the next job, so chalk those numbers on them.

For a real job, enter each board's size, and drag on both faces to paint its flaws. The underside is
drawn as you'd see it after rolling the board toward you. List the parts at their finished sizes,
say which faces will be seen, and set your allowances for trimming and planing.

The page plans again after every change. It marks the tabs of the boards to fetch, and gives a
reason for any part that's left out. At the saw, use **Step through** or print the
**Cutting sheet**. The Job menu saves the job to a file, and `?` lists the keys.

## The rules

### Entering sizes

- A job has up to 12 boards of 6000 × 600 mm, and 40 kinds of part with up to 99 of each.
- Boards, parts and the least leftover are in whole millimetres, and a thickness is from 3 to 150.
  The kerf is in tenths of a millimetre, from 1 to 10, and may be typed with a point or a comma.
- A job has four allowances, in whole millimetres: at each end of a part (0 to 50), on each edge
  (0 to 10), on each face (0 to 10), and past a split (0 to 200, in tens).
- What's typed in a field counts, and is saved, once Enter is pressed or the field is left.

### Painting flaws

- Paint goes in 10 mm squares, on the two faces. Edges aren't modelled.
- Knots and sapwood are blemishes, and count only on the face that they're painted on.
- A split on either face goes right through. It runs on by its allowance, both ways along the grain,
  and that wood counts as split in every rule.
- Paint that's beyond a shortened or narrowed board's edges is kept, but it isn't on either face and
  doesn't run on. It shows again if the board is made larger.
- Near and far are as the board lies, so the brush's place on the underside is from the near edge.
- A click or tap that closes one of the page's menus or dialogs changes no paint. Nor does the
  second half of a double click that began away from the board, which is a press within half a
  second and 40 pixels of the first half's end. After a part's list of seen faces closes, or a file
  is chosen, that half second covers the whole board. Dabs on the board paint however quick they
  are.
- **A click that closes the browser's right-click menu may paint,** since the page can't tell.

### Fitting the parts

- Each part is sawn as a blank, with the finished part exactly in its middle. A blank has no split,
  but a blemish may lie in what's trimmed off its ends and edges.
- A part's board is at least as thick as the part plus the allowance on both faces. A part that has
  no thickness may come from any board.
- **Planing a face never removes a flaw, and no board is sawn into thinner ones.**
- A part with one seen face may be turned over. No part is ever turned across the grain.
- The reason for leaving a part out speaks of its blank, and only of boards that are thick enough.

### Choosing a plan

- Lengthwise first means that a full-length strip is ripped to its width before it's crosscut, and
  crosswise first is the opposite. Smaller pieces are cut either way. **A plan cuts all of its
  boards the same way first,** so it can miss a part that one board each way would give.
- A board is opened if any part comes from it, and each plan's card says how many it opens.
- The better plan puts more wood into parts, or else keeps more split-free wood in unopened boards,
  or else leaves more over, or else has fewer cuts. Parts count by area, and the other two by
  volume, so the better plan's card may show less area left over.
- The search aims for that order both ways, but may miss the best choice of boards. Where its trials
  tie on parts and on unopened wood, it goes by more than the leftovers' volume. It favours large
  and clear pieces, and counts each cut as a small cost.
- The page shows whichever plan is better until you choose the other. Choosing the better plan goes
  back to following whichever is better.
- A choice belongs to its job. Edits, Undo of an edit and reloads keep it, but a file doesn't hold
  it. A new job, the example or a file shows its better plan, and Undo or Redo brings a job back
  with its choice.
- In a board's four figures, a part counts at its finished size, and the rest of its blank is waste.
  The figures are in square millimetres, with up to two decimals, and a measure shows its tenth if
  it has one. Neither is ever rounded.

### Sawing

- A plan that's out of date is faded, and can't be printed or stepped through. A step-through that
  has begun keeps its cuts if another tab changes the job, and shows a warning.
- The cuts are numbered on a board's top face, unless it has more than 60.
- A mark on a board is labelled with its part's finished size, and the sheet gives the blank's.
- **A mark that's drawn under 30 × 11 pixels has no label,** and so no eye to say that its face
  shows. At the saw, zooming in brings out the label once there's room. On paper, go by the steps.
- The steps say "(top shows)" or "(underside shows)" of each part that has one seen face. After a
  board's last cut, the words at the saw list the parts to turn over, or say that there are none. If
  only some parts of one name are among them, the words give the cut that freed each, and its side.
- If a part's name begins with Piece, Board, Leftover or Waste, or ends with "shows)", the steps put
  it in quotes, as in `the part “Piece A”`. Parts that share a name get their finished sizes and
  seen faces too.

### Keeping the leftovers

- A leftover has no split, and is at least the size that you set. Splits are trimmed off to make
  one.
- An unopened board has no cuts, and goes back on the rack at its full size, even if it's small or
  split. In the figures, its split-free wood is left over and the rest is waste. That counts even
  wood between splits that's too small to use, so a board that's riddled with them is overvalued.
- A job from the leftovers takes the shown plan's rack, and has no parts. Of the pieces that are at
  least 100 × 20, it takes the 12 with the largest areas, numbered in the rack's usual order, and
  says how many it took and didn't take. It needs a plan that's up to date, and a piece to take.
- "Back on the rack", on the page and the sheet, gives each piece's number in that job, or says "Not
  taken". On taking them, the page says to chalk the new numbers. To read them again after that, use
  the old job's sheet, or Undo and then Redo.
- **Pieces of one size from one board can be told apart only by their flaws,** since the rack
  doesn't say where on its board a piece lay.
- An unopened board is carried forward as it is, apart from its number, even with paint beyond its
  edges. Any other leftover keeps its thickness, lies as it did in its old board, and loses any
  tenths from its right end and its near edge.
- A leftover's squares start at its own corner, so they seldom line up with the old ones. Each gets
  the worst flaw that's on its own wood. So no flaw is lost, but one may spread by under 10 mm each
  way whenever it's carried forward. Paint in the kerf, in a neighbour or in the dropped tenths
  stays behind.

### Saving, replacing and undoing

- The job is kept in the browser. If it can't be saved there, the page says so until it can, and
  asks before it's left. If what's saved can't be read, the page says so, and shows the job that an
  earlier version saved, or else the example.
- The settings are the kerf, the least leftover and the allowances. A new job and a job from the
  leftovers keep them, but the example and a file bring their own.
- The page asks before it replaces a job that has work in it, since Undo doesn't outlast a reload.
  Settings that differ from the example's count as work if they would change. Any question says so
  if the settings will change.
- If another tab changes the settings while the page asks, nothing is replaced, and the page says
  so. For a job from the leftovers, that goes for any change to the job or the plan.
- Replacing the job, in any way, is one step for Undo, even if nothing changes. **Undo keeps the
  last 100 steps,** until the page is reloaded or another tab changes the job.
- The example, and jobs and files from before there were thicknesses, have boards 25 thick, parts
  with no thickness and allowances of 0.

## What's proved

A search proposes the cuts, and says where each part goes. The search isn't proved, so every plan
that it proposes is checked before it's shown. What's proved is that a plan which passes keeps the
rules below, to a tenth of a millimetre. It isn't proved that a plan is found, that it's the best,
or that a part which is left out couldn't have fitted.

The rules know only the paint that's within a board's edges. A split includes the wood that it runs
on into, and a blank is a part as it's sawn, with its allowances.

| Rule | Where |
|-|-|
| No blank has a split, on either face. | `splits.stet`, `layout.stet` |
| No finished part has a blemish on a face that will be seen. If only one will, that's the face that the plan chose. | `layout.stet` |
| A blank that's trimmed by the allowances has exactly its part's size, with its length along the grain. | `layout.stet` |
| A part's board is at least as thick as the part plus the allowance on both faces. | `layout.stet` |
| Every cut runs right across a piece that the earlier cuts have left in hand. | `sawing.stet` |
| A cut takes out just what the blade would, and any two pieces are at least a kerf apart. | `sawing.stet` |
| Every bit of a board is in just one piece, or in one cut's sawdust. | `sawing.stet` |
| The areas of parts, leftovers, sawdust and waste are each right, and add up to exactly the board, whether or not it's opened. | `layout.stet`, `plan.stet` |
| A leftover is an unopened board, or else has no split and is at least the size that you set. Its condition, such as "Clear on one face", is right. | `layout.stet` |
| A board that gives no part has no cuts. | `layout.stet` |
| Split wood never counts in the area that's left over, even in an unopened board. | `split_free.stet`, `layout.stet` |
| No piece that could be a leftover without another cut is called waste. | `layout.stet` |
| Only listed parts are cut, never more of one than are wanted, and each is counted rightly. | `plan.stet` |
| Wherever the search placed a part, the cuts leave its blank as one piece. | `layout.stet`, `plan.stet` |
| The number of parts left out is the number wanted less the number cut, and is 0 only if all are cut. | `plan.stet` |
| Two plans are compared by wood in parts, then split-free wood in unopened boards, then wood left over, then fewer cuts. | `plan.stet` |

It's also proved that a finished stroke changes just its own squares on its own face, as its tool
should, and that no tool but the eraser takes a split away (`brush.stet`).

These rules are proved of a new job from a plan's leftovers:

| Rule | Where |
|-|-|
| The rack has all of the plan's leftovers and nothing else, largest area first, and no two share any wood. | `rack.stet` |
| The new boards are the rack's first 12 pieces of at least 100 × 20, numbered from 1. A job is made whenever there's such a piece. | `rack.stet` |
| The board that has a piece's new number is that very piece, and every board's number is on the rack. Only a piece that isn't taken has no number. | `rack.stet` |
| The job has no parts, and the same kerf, least leftover and allowances. | `rack.stet` |
| Each new board has its piece's thickness, and its size less any tenths. An unopened board keeps all of its paint, even any that's beyond its edges. | `offcut.stet` |
| Every flaw on a new board's wood is still painted there, on the same face, as that flaw or a worse one. | `offcut.stet` |
| A 10 mm square on a cut piece is painted only with a flaw that was on some of that square's wood. | `offcut.stet` |
| A face that the rack calls clear has no paint within its edges. | `offcut.stet`, `rack.stet` |

The proofs stop short of the screen. They don't cover which squares the pointer paints, the saved
job, which plan is shown, how a number is typed or written, or anything that's drawn or printed. So
the steps' words, and the marks that say which face of a part shows, are only tested.

The claims share some helpers with the code, such as a rectangle's area and a cut's sawdust. Those
have claims of their own (`geometry.stet`, `board.stet`, `sawing.stet`).

## What's checked as it runs

Each of the search's proposals is checked, as above. If one fails, or the search breaks down, the
page shows an error and no plan until the job changes. Page tests see that by putting faulty
searches in the real one's place, but a panic in the search was only tried by hand. A job's limits
are checked whenever it's typed, opened or read from the browser's storage.

## What's only tested

**The search can miss the best plan.** It can leave out a part that could have fitted, or open the
wrong boards, most of all with many boards or a tight fit. These tests say how well it does.

- Of 50 tight jobs that are known to fit, 45 have to be cut in full. Those have no thicknesses or
  allowances. A large spare board may make such jobs open more wood in one plan at most.
- A separate model saws generated jobs, which do have them. No offcut may be able to hold a missing
  part's blank, no waste may hold a leftover, and each plan has to go its own way first.
- Generated jobs of four boards and up to four parts, all of one width but of any thicknesses, have
  to keep as much wood unopened as trying every way does.
- Small jobs have to get their known best leftovers. Over 12 roomy jobs, 88% of the spare wood has
  to be left over, within limits on its size, its clearness, how much is unopened and the number of
  cuts. Those are just short of what the search does today, so they only show that it's no worse.

**The steps' words are tested by a model joiner.** He saws generated jobs, the example and a board
with over 700 lettered pieces by the words alone, with any blade that can be entered. He has to end
with the right leftovers, and with each blank in its marked place on a board that's thick enough.
Each has to trim to its part's size with a good face showing, even if parts share a name. He takes
no face for granted, and the last words have to turn over just the right pieces.

**The page is tested in a browser,** where the tests read back what it draws and says.

- They cover where the brush paints, and that only a stroke that's meant for the board does. A page
  that's too busy to hear a double click's second half in time was only tried by hand.
- They cover the Better mark, the opened boards, the reason for a missing part, the labels at each
  zoom, the rack's order and new numbers, printing, a phone's screen and "A first job".
- They check that a plan which is out of date can't be printed, stepped through or have its
  leftovers taken, whichever tab changed the job, and that the leftovers are the shown plan's.
- They follow a choice of plan against a model, through edits, files, Undo, Redo and reloads.
- They try each setting with each way of replacing a job, and count Undo's 100 steps.
- They cover two tabs and full storage, and that the job is saved where Stet restores it after a
  crash. A real kill was only tried by hand.

Other tests check that a saved job comes back with the same plans, that jobs, files and choices from
earlier versions still open, and that the example and three other jobs get their recorded plans.

## How long it takes

The search runs in a worker, and its work doesn't depend on the clock, so a job always gets the same
plans. In Chromium the example took about 0.5 s to load and plan. A job at all of the limits took
about a second on clean boards, and about 5 s with 600 scattered flaws on each, or up to 7 s with
allowances too. Taking such a job's leftovers and planning the new job took about 2 s in a page
test.

After a zoom at the saw, fitting the labels took about 0.1 s for 250 parts. It took 2 to 4 s with
all 3,960 on one board, whose pieces take 10 s to draw.

## The code

The code is all in site/src.

| Layer | Files |
|-|-|
| The rules | They're in `geometry`, `board` with its parts `splits` and `split_free`, `job`, `sawing`, `layout` and `plan`. `rack` and `offcut` make the next job. |
| The search | `survey` indexes the good wood, `bench` holds one trial's wood, `search` varies the trials, `sparing` lists the boards that it might do without, and `obstacle` explains a miss. |
| Other plain code | `replacement` says when to ask before a job is replaced. The rest is `brush`, `steps`, `figure`, `words` and `example`. |
| The state | `saved_work` keeps the job and its choice of plan in the browser, `workshop` has the edits and Undo, `planning` has the plans, and `aim` knows whether a press is meant for the board. |
| The views | They're in `app` and the other files. |

The tests of x.stet are in x.tests. The search has more in the search_*.tests files, and whatever an
earlier version saved is in older_jobs.tests. Shared helpers are in helpers.tests, and those for
page tests are in visiting.tests.

The page uses Stet's look, data tables, tabs, dialogs, popover, toasts, tooltips, shortcuts, file
button, undo and icons, and extra/zoomable at the saw. It leaves out these parts.

- The painted faces have zoom buttons and not extra/zoomable, since a drag there has to paint.
- The parts have plain fields and not the data table's `grid`, which needs a second tap on a phone.
- There's no extra/sortable, since the order of boards and parts isn't the joiner's to decide.
- There's no extra/panes, since a long board needs the window's whole width.
