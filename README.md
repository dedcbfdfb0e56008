# Cutting Around Knots

A web page that divides rough boards into the parts that a joiner needs, and allows blemishes only
where they won't show. It runs in the browser, with no server. It's written in Stet, whose pages
are experimental, and it has been tried only in Chromium.

    stet run --watch    # serves it at http://127.0.0.1:8080
    stet prove          # proves the claims
    stet test           # runs the tests, which need Node 22.15 and Chromium
    stet release        # writes the site to site/dist

## Using it

1. Give each board its size and thickness, and paint its knots, sapwood and splits on both faces.
   The underside is drawn as you'd see it after rolling the board toward you.
2. List the parts at their finished sizes, and say whether both faces, one or neither will be seen.
   Set the allowances for trimming and planing them, and for how far a split runs on.
3. The page plans the job lengthwise first and crosswise first after every change. It marks the
   better plan on the boards, and you can choose the other. The tabs of the boards that it opens are
   marked, and a part that's left out gets a reason.
4. Read the cuts in order, watch them with **Step through**, or print the **Cutting sheet**.
5. Choose **New job from the leftovers** in the Job menu, and the pieces under "Back on the rack"
   become the next job's boards, with their paint. Chalk each with its new number from that list.

The job is kept in the browser, and can be saved to a file. Press `?` for the keys.

## The rules

### Entering sizes

- A job has up to 12 boards of 6000 × 600 mm, and 40 kinds of part with up to 99 of each.
- Boards, parts and the least leftover are in whole millimetres, and a thickness is from 3 to 150.
  The kerf is in tenths of a millimetre, from 1 to 10, and may be typed with a point or a comma.
- A job has four allowances, in whole millimetres: at each end of a part (0 to 50), on each edge
  (0 to 10), on each face (0 to 10), and past a split (0 to 200, in tens).
- What's typed in a field counts, and is saved, once Enter is pressed or the field is left.

### Painting flaws

- Paint goes in 10 mm squares, on the two faces. Edges aren't modelled.
- Knots and sapwood are blemishes, and count only on the face that they're painted on.
- A split on either face goes right through. It runs on by its allowance, both ways along the grain,
  and that wood counts as split in every rule.
- Paint that's beyond a shortened or narrowed board's edges is kept, but it isn't on either face and
  doesn't run on. It shows again if the board is made larger.
- Near and far are as the board lies, so the brush's place on the underside is from the near edge.
- A click or tap that closes one of the page's menus or dialogs changes no paint. Nor does the second
  half of a double click that began away from the board, which is a press within half a second and
  40 pixels of the first half's end. After a part's list of seen faces closes, or a file is chosen,
  that half second covers the whole board. Dabs on the board paint however quick they are.
- **A click that closes the browser's right-click menu may paint,** since the page can't tell.

### Fitting the parts

- Each part is sawn as a blank, with the finished part exactly in its middle. A blank has no split,
  but a blemish may lie in what's trimmed off its ends and edges.
- A part's board is at least as thick as the part plus the allowance on both faces. A part that has
  no thickness may come from any board.
- **Planing a face never removes a flaw, and no board is sawn into thinner ones.**
- A part with one seen face may be turned over. No part is ever turned across the grain.
- The reason for leaving a part out speaks of its blank, and only of boards that are thick enough.

### Choosing a plan

- Lengthwise first means that a full-length strip is ripped to its width before it's crosscut, and
  crosswise first is the opposite. Smaller pieces are cut either way. **A plan cuts all of its boards
  the same way first,** so it can miss a part that one board each way would give.
- A board is opened if any part comes from it, and each plan's card says how many it opens.
- The better plan puts more wood into parts, or else keeps more split-free wood in unopened boards,
  or else leaves more over, or else has fewer cuts. Parts count by area, and the other two by volume,
  so the better plan's card may show less area left over.
- The search aims for that order both ways, but may miss the best choice of boards. Where its trials
  tie on parts and on unopened wood, it goes by more than the leftovers' volume. It favours large
  and clear pieces, and counts each cut as a small cost.
- The page shows whichever plan is better until you choose the other. Choosing the better plan goes
  back to following whichever is better.
- A choice belongs to its job. Edits, Undo of an edit and reloads keep it, but a file doesn't hold
  it. A new job, the example or a file shows its better plan, and Undo or Redo brings a job back
  with its choice.
- In a board's four figures, a part counts at its finished size, and the rest of its blank is waste.
  The figures are in square millimetres, with up to two decimals, and a measure shows its tenth if
  it has one. Neither is ever rounded.

### Sawing

- A plan that's out of date is faded, and can't be printed or stepped through. A step-through that
  has begun keeps its cuts if another tab changes the job, and shows a warning.
- A mark on a board is labelled with its part's finished size, and the sheet gives the blank's.
- **A mark that's drawn under 30 × 11 pixels has no label,** and so no eye to say that its face
  shows. At the saw, zooming in brings out the label once there's room. On paper, go by the steps.
- The steps say "(top shows)" or "(underside shows)" of each part that has one seen face. After a
  board's last cut, the words at the saw list the parts to turn over, or say that there are none. If
  only some parts of one name are among them, the words give the cut that freed each, and its side.
- If a part's name begins with Piece, Board, Leftover or Waste, or ends with "shows)", the steps put
  it in quotes, as in `the part “Piece A”`. Parts that share a name get their finished sizes and
  seen faces too.

### Keeping the leftovers

- A leftover has no split, and is at least the size that you set. Splits are trimmed off to make one.
- An unopened board has no cuts, and goes back on the rack at its full size, even if it's small or
  split. In the figures, its split-free wood is left over and the rest is waste. That counts even
  wood between splits that's too small to use, so a board that's riddled with them is overvalued.
- A job from the leftovers takes the shown plan's rack, and has no parts. Of the pieces that are at
  least 100 × 20, it takes the 12 with the largest areas, numbered in the rack's usual order, and
  says how many it took and didn't take. It needs a plan that's up to date, and a piece to take.
- "Back on the rack", on the page and the sheet, gives each piece's number in that job, or says "Not
  taken". On taking them, the page says to chalk the new numbers. To read them again after that, use
  the old job's sheet, or Undo and then Redo.
- **Pieces of one size from one board can be told apart only by their flaws,** since the rack doesn't
  say where on its board a piece lay.
- An unopened board is carried forward as it is, apart from its number, even with paint beyond its
  edges. Any other leftover keeps its thickness, lies as it did in its old board, and loses any
  tenths from its right end and its near edge.
- A leftover's squares start at its own corner, so they seldom line up with the old ones. Each gets
  the worst flaw that's on its own wood. So no flaw is lost, but one may spread by under 10 mm each
  way whenever it's carried forward. Paint in the kerf, in a neighbour or in the dropped tenths
  stays behind.

### Saving, replacing and undoing

- The job is kept in the browser. If it can't be saved there, the page says so until it can, and
  asks before it's left.
- The settings are the kerf, the least leftover and the allowances. A new job and a job from the
  leftovers keep them, but the example and a file bring their own.
- The page asks before it replaces a job that has work in it, since Undo doesn't outlast a reload.
  Settings that differ from the example's count as work if they would change. Any question says so
  if the settings will change.
- If another tab changes the settings while the page asks, nothing is replaced, and the page says
  so. For a job from the leftovers, that goes for any change to the job or the plan.
- Replacing the job, in any way, is one step for Undo, even if nothing changes. **Undo keeps the last
  100 steps,** until the page is reloaded or another tab changes the job.
- The example, and jobs and files from before there were thicknesses, have boards 25 thick, parts
  with no thickness and allowances of 0.

## What's proved

A search proposes the cuts, and says where each part goes. The search isn't proved, so every plan
that it proposes is checked before it's shown. What's proved is that a plan which passes keeps the
rules below, to a tenth of a millimetre. It isn't proved that a plan is found, that it's the best,
or that a part which is left out couldn't have fitted.

The rules know only the paint that's within a board's edges. A split includes the wood that it runs
on into, and a blank is a part as it's sawn, with its allowances.

| Rule | Where |
|-|-|
| No blank has a split, on either face. | `board.stet`, `layout.stet` |
| No finished part has a blemish on a face that will be seen. If only one will, that's the face that the plan chose. | `layout.stet` |
| A blank that's trimmed by the allowances has exactly its part's size, with its length along the grain. | `layout.stet` |
| A part's board is at least as thick as the part plus the allowance on both faces. | `layout.stet` |
| Every cut runs right across a piece that the earlier cuts have left in hand. | `sawing.stet` |
| A cut takes out just what the blade would, and any two pieces are at least a kerf apart. | `sawing.stet` |
| Every bit of a board is in just one piece, or in one cut's sawdust. | `sawing.stet` |
| The areas of parts, leftovers, sawdust and waste are each right, and add up to exactly the board, whether or not it's opened. | `layout.stet`, `plan.stet` |
| A leftover is an unopened board, or else has no split and is at least the size that you set. Its condition, such as "Clear on one face", is right. | `layout.stet` |
| A board that gives no part has no cuts. | `layout.stet` |
| Split wood never counts in the area that's left over, even in an unopened board. | `board.stet`, `layout.stet` |
| No piece that could be a leftover without another cut is called waste. | `layout.stet` |
| Only listed parts are cut, never more of one than are wanted, and each is counted rightly. | `plan.stet` |
| Wherever the search placed a part, the cuts leave its blank as one piece. | `layout.stet`, `plan.stet` |
| The number of parts left out is the number wanted less the number cut, and is 0 only if all are cut. | `plan.stet` |
| Two plans are compared by wood in parts, then split-free wood in unopened boards, then wood left over, then fewer cuts. | `plan.stet` |

It's also proved that a finished stroke changes just its own squares on its own face, as its tool
should, and that no tool but the eraser takes a split away (`brush.stet`).

And these are proved of a new job from a plan's leftovers:

| Rule | Where |
|-|-|
| The rack has all of the plan's leftovers and nothing else, largest area first, and no two share any wood. | `rack.stet` |
| The new boards are the rack's first 12 pieces of at least 100 × 20, numbered from 1. A job is made whenever there's such a piece. | `rack.stet` |
| The board that has a piece's new number is that very piece, and every board's number is on the rack. Only a piece that isn't taken has no number. | `rack.stet` |
| The job has no parts, and the same kerf, least leftover and allowances. | `rack.stet` |
| Each new board has its piece's thickness, and its size less any tenths. An unopened board keeps all of its paint, even any that's beyond its edges. | `offcut.stet` |
| Every flaw on a new board's wood is still painted there, on the same face, as that flaw or a worse one. | `offcut.stet` |
| A 10 mm square on a cut piece is painted only with a flaw that was on some of that square's wood. | `offcut.stet` |
| A face that the rack calls clear has no paint within its edges. | `offcut.stet`, `rack.stet` |

The proofs stop short of the screen. They don't cover which squares the pointer paints, the saved
job, which plan is shown, how a number is typed or written, or anything that's drawn or printed. So
the steps' words, and the marks that say which face of a part shows, are only tested.

The claims share some helpers with the code, such as a rectangle's area and a cut's sawdust. Those
have claims of their own (`geometry.stet`, `board.stet`, `sawing.stet`).

## What's checked as it runs

- Each proposal, as above. If one fails, or the search breaks down, the page shows an error and no
  plan until the job changes. Page tests see that, by putting faulty searches in the real one's
  place. A panic in the search was only tried by hand.
- A job's limits, whenever one is typed, opened or read from the browser's storage.

## What's only tested

- **That the search cuts the parts.** It can miss the best plan, and can leave out a part that
  could have fitted. A test makes 50 tight jobs that are known to fit, and expects 45 to be cut in
  full. Those have no thicknesses or allowances. Generated jobs, which do, are sawn by a separate
  model, which also checks that no offcut could have held a missing part's blank.
- **That it keeps boards whole.** It can miss the best choice of boards, most of all with many
  boards or a tight fit. Generated jobs of four boards and up to four parts, all of one width but
  of any thicknesses, have to keep as much wood unopened as trying every way does. Tight jobs that
  are given a large spare board may open more wood for it in one plan at most.
- **That it saves teak.** Small jobs have to get their known best leftovers. Over 12 roomy jobs, 88%
  of the spare wood has to be left over, and there are limits on how much of it is unopened or
  clear, how large the pieces are and how many cuts it takes. Those limits are just short of what
  the search does today, so they show that it hasn't got worse, and not that it's the best.
- **That splits are trimmed off.** In generated jobs, no leftover could be sawn out of any waste.
- **That each plan goes lengthwise or crosswise first,** as described above, in generated jobs.
- **The steps' words.** A model joiner saws generated jobs, the example and a board with over 700
  lettered pieces by the words alone, with any blade that can be entered. He has to end with the
  right leftovers, and with each blank in its marked place, on a board that's thick enough. Trimmed
  by the allowances, it has to be its part's size with a good face showing, even if parts share a
  name. He takes no face for granted, and the last words have to turn over just the right pieces.
- **That a choice of plan stays with its job,** against a model, through edits, files, Undo, Redo
  and reloads. Other tests cover two tabs, full storage, and that each replacement is one of Undo's
  100 steps.
- **That no setting goes without a question,** for each setting and each way of replacing a job.
- That the Better mark goes on the plan that's judged better, and the count and the marked tabs of
  the boards that are opened.
- That jobs, files and choices from earlier versions of the page still open, and that the example
  and three other jobs get just the plans that they did before there were allowances.
- **That a plan which is out of date can't be printed** or stepped through, whichever tab changed
  the job.
- **That the leftovers are taken from the plan that's shown,** and never from one that's out of date
  or has changed since the page asked. Tests also cover the order of pieces with the same area, the
  page's counts, and that Undo brings back the old job with its choice.
- That the page and the sheet show each piece's new number, however the rack is sorted.
- The reason that's given for a missing part, and that a saved job comes back with the same plans.
- **That only a stroke that's meant for the board paints.** The Job menu and each dialog are closed
  over the board with a double click and a double tap. A page that's too busy to hear the second
  half in time was only tried by hand.
- That a part's label and eye show at the saw just when there's room, at each zoom.
- Where the brush puts its paint, and all that the page draws. Page tests read these back, along
  with Undo, files, two tabs, full storage, printing and a phone's screen.
- That the job is saved where Stet restores it after a crash. A real kill was only tried by hand.

In Chromium the example took about 0.5 s to load and plan. A job at all of the limits took about a
second on clean boards, and about 5 s with 600 scattered flaws on each, or up to 7 s with allowances
too. The search runs in a worker, and its work doesn't depend on the clock, so a job always gets the
same plans. Taking such a job's leftovers and planning the new job took about 2 s in a page test.
After a zoom at the saw, fitting the labels took about 0.1 s for 250 parts, and 2 to 4 s with all
3,960 on one board, whose pieces take 10 s to draw.

## The code

It's all in site/src.

| | |
|-|-|
| The rules | `geometry`, `board`, `job`, `sawing`, `layout`, `plan`, and for the next job `rack` and `offcut` |
| The search | `survey` indexes the good wood, `bench` is one trial, `search` varies the trials, `sparing` lists the boards that it might do without, and `obstacle` explains a miss |
| Other plain code | `brush`, `steps`, `figure`, `words`, `example` |
| The state | `workshop` has the job, its choice of plan and Undo, `planning` runs the search and has the plans, and `aim` knows whether a press is meant for the board |
| The views | `app`, and the rest |

The page uses Stet's look, data tables, tabs, dialogs, popover, toasts, tooltips, shortcuts, file
button, undo and icons, and extra/zoomable at the saw. These parts were left out:

- extra/zoomable on the painted faces, since a drag there has to paint. They have zoom buttons.
- The data table's `grid` for the parts, since plain fields need no second tap on a phone.
- extra/sortable, since the order of boards and parts isn't the joiner's to decide.
- extra/panes, since a long board needs the window's whole width.
