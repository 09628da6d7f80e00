# Carpet Seam Planner

This page tells an estimator how much carpet to order for a floor, and how to cut it.

Carpet comes on a roll of fixed width, so a wide room needs seams. Its pile, the lean of its fibers,
looks different when a piece is turned, so pieces that meet at a seam have to run the same way. You
draw the floor and drag the seams. The page works out each piece with its trim, which is the spare
carpet on every edge, and fits small pieces into the leftovers of large ones. It gives the length to
order, a roll diagram, a cut list and the seams that get walked on.

## Quote a room

The page is written in Stet, and has no server. Run this in the project's folder, and open
http://127.0.0.1:8080.

    stet run --watch

It opens on an example. To quote a room that's 15' by 20':

1. Choose **New**, and then **Empty plan, in feet**.
2. Click the paper. A room appears, with its panel beside the board.
3. Type `15` for **West to east** and `20` for **North to south**, and press Enter after each.

The length to order is **41'**, which is 54.7 yd² off a 12' roll. Floor is 33.4 yd², Extra is 64%
and Seams is 20'. The room is wider than the roll, so a dashed seam divides it. With 3" of trim on
each edge, piece A is 12' by 20' 6", and piece B is 4' by 20' 6".

A whole floor is quoted in the same way:

1. Draw the **rooms**, **closets** and **stairs**, and put **doorways** in their walls.
2. Draw **walkways** along the busy routes.
3. Drag the **seams**, or select one to chart what it would cost elsewhere.
4. Compare the **pile** directions, and then print the result or download the plan.

## What is proved

These hold for every plan. They're about the calculation from a plan to its pieces and its order.

- **Pieces that meet at a seam have their pile running the same way,** even under a door, and even
  when turning one would save carpet. In any room, closet or flight, a piece has that area's own
  pile, or else the plan's.
- **Every patch of floor belongs to exactly one piece,** and no piece covers anything else. Each is
  in one part, and one that's on a step has that tread alone, with any riser that it reaches.
- **No two pieces overlap on the roll,** even with their risers and trim.
- **The order is never short.** Each piece lies within it, at its own size, never mirrored, and with
  its risers and the trim for every edge. Nothing is ordered past the last piece.
- **Two edges of a piece that face each other both have their full trim.**
- **Floor between drawn seams that can be cut whole gets no dashed seam.** With a pattern, that's
  floor that fits wherever the pattern lies, or whose whole group fits with the pattern placed in
  some one way.
- **The pattern carries on across every seam that has to match,** and from nose to nose of a flight.
- **The roll's shapes are the pieces' carpet,** and each size for the cut list is the smallest
  rectangle round one. Cut to shape names all the pieces that would lose carpet to that rectangle,
  and no others.
- **There's a seam wherever two pieces meet,** except at the edges of steps, and nowhere else. Each
  one that's in a walkway is listed, with just the stretches that are in one.
- **The calculation always ends,** and dividing the floor never stops on an internal error.

These hold for every edit.

- **No plan has areas that overlap, joined floor with two piles, or a roll too narrow for its
  pattern.** A plan that's opened is checked for all three. Piles only count as clashing when joined
  areas would run different ways.
- **A choice of pile reaches every room and closet that's joined to the area.** It changes no seam,
  and no area that's free to run another way.
- **A drawn seam goes through the point where it was placed,** if that has floor. It has floor on
  both sides, and only ends at a wall, stairs or another seam.
- **Editing or removing an area only drops a seam if none of it has floor on both sides.** One that
  outlives a resize still lies along some of its old length.
- **A typed size moves one side of one area,** gives it that size and keeps its pile, or else
  changes nothing. It never makes a room, a closet or stairs touch one that it didn't touch before.

## What is only tested

No proof covers the page itself. Tests check that what you type, choose or drag gets into the plan
or is refused with a reason, and that the page shows the answer rightly. They also cover undo,
saving, files, printing, the keyboard and simulated fingers.

No proof limits the waste between pieces either. The search for a short layout is only tested, but a
proved check tries each place that it proposes, so a fault in it could only waste carpet.

That a piece fits the roll where its pattern puts it is checked on every call. If it didn't, the
page would stop and give no order. That this never happens, and that no other step stops, is only
tested.

Tests on generated input, many of them against a slow model, check these rules:

- They check which seam stops at which, which ones are dashed and which way those run, the pieces
  that are named on each side, and that no length of seam is counted twice.
- They check that separate areas never count as joined, that an area with its own pile is divided as
  if the whole plan ran that way, and that the pile comparison gives each pile's real length.
- They check which pieces have to match, and that a pattern is placed to make the fewest pieces.
- They check the corners of a piece that's cut to shape, which pieces count as leftovers, that each
  has a name of its own, and the count of pieces for the limit.
- They check drawing, snapping, dragging and the chart, which side a typed size moves, where a typed
  distance puts a seam, which stretch a seam keeps after an edit, and how lengths are read.

The other rules below are tested on chosen cases. Among them are where a dashed seam goes, which
seams are under a door, what a pattern adds, the warnings, that the slowest plans still open, and
that all of both examples can be selected without zooming.

## The rules

### Plans

- Lengths are whole inches or centimeters, and a plan keeps the units that it began with.
- The plan is kept in the browser, and all tabs show the same one. **New** can bring back any of the
  last ten plans that New or Open replaced.
- A change or a file that would break a rule is refused with the reason, and the plan is unchanged.
  A whole drag is refused if it's let go where piles would clash or there would be too many pieces.
- A plan can have 100 each of areas, seams and walkways. It can have 2,000 pieces, counted for
  whichever pile makes the most, of those that it can take, with the areas' own piles kept.
- A saved plan that has too many pieces, or can't be read, is set aside. The page opens on the
  example, with a notice that offers to download what was saved.

### Areas and stairs

- An area is a room, a closet, stairs or a doorway. Two areas touch when they share some length of
  edge, and a corner doesn't count. Areas that touch are open to each other, which is how to make an
  L. A gap between them is a wall.
- Each step is one piece, for its tread and the riser below, and the top step also takes the riser
  above. Carpet is tucked in round the steps, so those joins aren't seams.
- If a flight's pile isn't down the stairs, the page warns, and doesn't turn the steps.

### Seams

- A **drawn seam** runs across connected rooms until it meets a wall, stairs, a doorway's seam or an
  earlier seam. If the carpet can get round it, as in a ring of rooms, it isn't cut. The page warns
  of that, and of a piece that's narrower than 6" or 10 cm.
- A **dashed seam** appears, along the pile, where a piece is too wide for the roll. Clicking or
  dragging one pins it, which makes it a drawn seam.
- A **thin wall**, slot or notch is one that's narrower than twice the trim. A piece that would lie
  on both sides of one gets a dashed seam too, so that neither edge is short of trim. That seam
  follows the middle of the wall, through each opening that joins the two sides, and can run across
  the pile. The usual wall and trim leave just enough room, and less trim does away with such a
  seam. Edges that don't face each other, as at an inside corner, can share some trim.
- A seam is **under a door** if it lies wholly in one doorway.
- A **walkway** is 2' 6" or 80 cm wide. A seam turns red where it's in one, or amber if it's under a
  door. An inch or centimeter of seam is in a walkway if its middle is inside, not just on the edge.

### Seams in an area that changes

- A drawn seam is held at the point where it was last placed, and moves with the area that has that
  point. Between two areas, that's the east or the south one.
- If that point loses its floor, the seam keeps its longest stretch that still has floor on both
  sides, and at a tie the northern or western one. That can be where the seam lay, or where a moved
  area took its part.
- If there's none, the seam goes and the page says so. One Undo brings back both area and seam.

### Selecting, and doorways

- A click or a tap on a doorway selects the doorway, which can then be sized by its ends or in its
  panel, removed, or dragged with its seam. If the pointer strays into a room, it follows along the
  wall.
- Each seam in it, drawn or dashed, then gets a **Seam** tag, which selects or drags that seam.
- A drag from the doorway moves whichever of the two is selected. With neither, one that starts
  along the wall moves the doorway, and one that starts across it moves the seam.
- Once the doorway is zoomed to 48 pixels thick, a press on the seam itself takes the seam.
- With only a keyboard, Tab selects things on the board and the arrows move them. Enter uses the
  tool in the middle of the view, or goes to the selection's measurements. Alt and the arrows move
  the end of a walkway. Escape closes the selection's panel.

### Typed lengths

- What you type is taken at Enter, or when you click or tap elsewhere, and goes to the thing that it
  was typed for. A bare number is feet or meters, but for a riser, the trim or a repeat it's inches
  or centimeters.
- A length is rounded to the nearest inch or centimeter, unless it's a repeat. One that's more than
  zero but would round to zero is refused, and `0` gives no trim.
- **A size** for a room, a closet or stairs moves one side, and neighbors aren't pushed aside. A
  side can't be used if the area would then overlap another, or would newly touch a room, a closet
  or stairs. It can come to touch a doorway, unless that would join floor whose pile runs another
  way. Drawing, dragging and the arrow keys can still open one room into another.
- Of the sides that can be used, a size takes one that leaves the area touching all that it touched
  before. If both do, or neither does, it takes the east or the south side. If neither can be used,
  the refusal names an area in the way. Move that one first.
- A doorway's size moves its east or south side, or the other one if that would overlap something.
- **A seam's distance** is from the west or north side of the area that holds the most of its
  length, which the label names, whatever seams lie between. That goes by the floor just west or
  north of the seam, and a tie goes to the northern or western area. A typed distance puts the seam
  that far into that area, or is refused. If most of the seam then lies in another area, it's
  measured from that one.

### Pile

- A room, a closet or stairs can have its own **Pile**. It starts at **As the plan**, in older plans
  too, and is kept when the plan's pile changes or the area is moved or resized.
- The area's pieces come from the same roll as the rest. Their dashed seams, sizes and pattern turn
  with its pile. So do the places that a seam snaps to, and the seam that a click adds.
- **Joined floor has to run one way,** even where a seam is drawn between, and opposite piles
  differ. Rooms and closets are joined if they touch, or if doorways lead from one to the other.
  Stairs aren't joined to anything, so a flight and the floor at each end can each have any pile.
- A choice for a room or a closet, even As the plan, goes to all that are joined to it, directly or
  through others. It's one edit, and the page says how many others it changed, if any. Any other
  change that would give joined floor two piles is refused with the names of two such areas.
- A doorway has no choice. It runs as the rooms that it's joined to, or with none, as the plan. A
  file is refused if a doorway has a pile, or if an area's isn't one of the four.
- The pile comparison keeps the areas' choices, so opposite piles may take different lengths. A pile
  that would be refused says **No match**.
- The floor marks each piece's pile. One that isn't the plan's has darker marks, and is named in the
  cut list. The plan's pile then says how many of the pieces it's on.

### Patterns

- **Repeat along** and **Repeat across** the roll can each be from 0 to 6' or 2 m. Zero means that
  the carpet doesn't vary that way, so with both at zero it's plain, as new and older plans are. Two
  places on the roll look alike when they're whole repeats apart both ways. With **Half drop**, each
  repeat across also moves the pattern half a repeat along.
- A repeat has to be whole, since a rounded one would drift, so type a multiple. A multiple of a
  half drop is entered as a straight match, with an even multiple across, and the refusal says so.
- A half drop needs both repeats, and an even one along. A repeat across, twice the trim and the
  tallest riser have to fit together in the roll's width.
- Every seam has to match, going by the floor's edges, except for a drawn one under a door when
  **Match under doors** is off. Each nose of a flight falls at the same place in the pattern, but
  steps needn't match the floor or another flight. Pieces that are tied in these ways form a
  **group**, and groups needn't match each other.
- A piece that starts part of the way across the roll has less width to use, and gets a dashed seam
  where the roll runs out, working from the west or north. Each group's pattern is placed to make
  the fewest pieces. At a tie, the first seam that the roll's width forces goes as far east or south
  as it can. If such a seam leaves a thin slot between drawn seams that had divided nothing, the
  extra piece isn't counted in this.
- A seam that runs with the pile snaps to where the roll would run out, from either side, with the
  pattern placed as suits the rest of its group. It also snaps to where a dashed seam would first
  appear without it.
- The roll may begin anywhere in its pattern. Beside the order is what the pattern adds to the same
  plan in plain carpet, if it adds any. The floor and the roll diagram have a faint mark for each
  repeat, and the cut list states the repeats and the kind of match.

### The roll and the cut list

- Any piece can go in any leftover. The page tries the usual orders of laying them, from both ends
  of the roll and against both its edges, and then tries changes to the best one. A larger job gets
  fewer tries, so that the order keeps up with a drag. The same plan always gives the same order.
- The usual layout, which has like pieces together, is kept unless another saves a hundredth of its
  length or a 24th of the roll's width, which is 6" on a 12' roll.
- Each row of the cut list gives the rectangle round a piece's carpet: its size, where it starts
  along the roll, and how far it is from the roll's top edge in the diagram. On a phone, a row is a
  card.
- If that rectangle takes in another piece's carpet, and doesn't just touch it, the row says **Cut
  to shape**. It names those pieces, and gives the corners of its own carpet in order, and of any
  hole.
- A roll that would print in over 1,000 rows has longer rows, and a coarser ruler.

## Known limits

- Stet's pages are experimental, and this one has only been tried in Chromium, never on a real
  phone.
- Walls and seams are square to each other, and flights are straight. Nothing is allowed for the
  length of one roll.
- The seams' total leaves out risers, though the order has the carpet for them.
- A wall doesn't stop a walkway, so one that's drawn close to a wall marks seams on the other side.
- Two doorways side by side aren't one door, so a seam through both is red and has to match.
- Flights side by side have no seam between them, so they can have different piles.
- Least carpet tries only some places for a seam, and cross seams don't snap to the repeat along.
- Pinning a dashed seam can move the others, and raise the order.
- Escape cancels an entry only in the selection's panel, and says nothing when it does.
- The click after a refused length can miss, since the note under the field moves what's below it.
- A comma is always a decimal point, so `1,800 in` is 2".
- A roll's width can round up, and a room's size can round down. `157.5 in` is a 13' 2" roll.
- A short roll prints too large, over extra pages. A large floor prints in one box, where its narrow
  pieces lose their letters.
- The browser's own Print crops a zoomed floor, and prints the latest change beside the order.
- With ten plans under New, bringing back the oldest and then pressing Undo drops it.
- Any change ends the offer to download a save that was set aside, and Undo doesn't bring it back.
- A browser that's killed can lose its last minute of work.
- The slowest plans that we could draw take about ten seconds to open, or twenty with a pattern. If
  an area has its own pile, they take up to half as long again.
- A shorter layout may exist, so now and then a pattern, or matching under doors, orders less than
  doing without. The table has how much more the page ordered than a search with at least twenty
  times the tries. It's for 17,600 generated houses and hotels, each plain and patterned, with Match
  under doors on and off. The worst is rounded up, and another plan could do worse.

| Pieces       | Plans  | Plain: mean | Plain: worst | Patterned: mean | Patterned: worst |
|--------------|-------:|------------:|-------------:|----------------:|-----------------:|
| Up to 5      | 13,892 |        0.0% |           4% |            0.0% |              19% |
| 6 to 25      |  3,251 |        0.8% |          12% |            1.4% |              32% |
| 26 to 250    |    265 |        3.3% |          10% |            4.6% |              12% |
| 251 to 1,607 |    192 |        0.6% |          12% |            2.9% |              20% |

## The code

    stet test       # runs the tests, which need Chromium
    stet prove      # proves the claims
    stet release    # writes the site to site/dist

In site/src, **rules/** turns a plan into an estimate, and **editing/** says what each press, drag
and typed length does to a plan. Neither has vars or views. **state/** holds the plan, the pointer
and the camera, and **views/** draws them. **page_tests/** has a file for each rule that the page
shows.

The main claims are on `cut_up` in rules/cutting.stet, and on `Estimate.of` in rules/estimate.stet,
which is what the page reads. Those about edits are in rules/plan.stet, piles.stet and runs.stet,
and on `set_length` in editing/area_edits.stet. The lemmas are in rules/proofs/.

The code calls a drawn seam *pinned*, and a dashed one *forced*. The paper is the *sheet*. A *patch*
is a rectangle of floor, and a *region* is patches that hold together. An *expanse* is a region that
only walls, steps and pinned seams have divided, and forced seams divide it into pieces.

The page uses Stet's look, icons, data table, dialog, menus, toasts, tooltips, shortcuts, file
button, gestures and undo. It leaves out extra/zoomable, which is for a picture with edges, where
the board has none and a drag on it usually edits. It also leaves out extra/panes, since the page
scrolls and prints as one sheet, and panes are cut off on paper.
