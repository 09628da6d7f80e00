# Carpet Seam Planner

Draw a floor, drag the seams, and see how much carpet comes off the roll when the pile has to run
one way across each seam. The page works out each piece with its trim, fits small pieces into the
leftovers of large ones, and gives a roll diagram, a cut list, the length to order and the seams that
get walked on.

It's written in Stet, whose pages are experimental, and has only been tried in Chromium. There's no
server, and the plan is kept in the browser.

    stet run --watch    # serves it at http://127.0.0.1:8080
    stet test           # runs the tests, which need Chromium
    stet prove          # proves the claims
    stet release        # writes the site to site/dist

## Using it

It opens on an example. **New** starts an empty plan, in feet or in meters. It also brings back any
of the last ten plans that New or Open replaced. All tabs show the same plan.

1. Draw **rooms**, **closets** and **stairs**, and click one to type its real size. Areas that touch
   are open to each other, which is how to make an L. A gap is a wall, and can take a **doorway**.
2. Draw **walkways** along the busy routes. A seam turns red where it's in one, or amber under a door.
3. Drag the **seams**. Each runs across connected rooms until it meets a wall, stairs, a doorway's
   seam or an earlier seam. Where a piece is too wide for the roll, or lies on both sides of a wall
   that's thinner than twice the trim, a dashed seam appears, and can be dragged too. Select a seam
   to chart what it would cost elsewhere.
4. Compare the **pile** directions, and print the result or download the plan.

What you type in a field is taken at Enter, or when you click or tap elsewhere, and goes to the thing
that it was typed for. If it can't be taken, the page says why. Escape closes the selection's
panel, and so cancels an entry there. A bare number for the trim is inches or centimeters. One that's
more than zero but would round to zero is refused, and `0` gives no trim.

With only a keyboard, Tab selects things on the board and the arrows move them. Enter uses the tool
in the middle of the view, or goes to the selection's measurements. Alt and the arrows move the end
of a walkway.

### A doorway and its seam

A click or a tap on a doorway selects the doorway, and the line under the board says how to get each.

- It can then be sized by its ends or in its panel, removed, or dragged with its seam. Where the
  pointer strays into a room, the doorway follows it along the wall.
- Each seam in it, drawn or dashed, gets a **Seam** tag beside it, which selects or drags that seam.
- A drag from the doorway moves whichever of the two is selected. With neither, one that starts along
  the wall moves the doorway, and one that starts across it moves the seam.
- Zoomed in until the doorway is 48 pixels thick, a press on the seam itself takes the seam.

### An area's own pile

The panel of a room, a closet or stairs has a **Pile** choice. It starts at **As the plan**, in new
areas and in older plans, and is kept when the plan's pile changes or the area is moved or resized.

- The area's pieces are cut for its pile, from the same roll as the rest. Their dashed seams, sizes
  and pattern turn with it. So do the places that a seam snaps to, and the seam that a click adds.
- **Floor that's joined has to run one way,** even where a seam is drawn between. Rooms and closets
  are joined if they touch, or if doorways lead from one to the other. Opposite piles differ too.
- **A choice for a room or a closet goes to every room and closet that's joined to it,** directly or
  through others. That includes As the plan. It's one edit, and the page says how many others it
  changed, if there are any.
- Any other change that would give joined floor two piles is refused with the names of two such areas,
  and the plan is unchanged. That goes for the plan's pile, a new area or doorway, a move, a size and
  a file. A whole drag is refused, if it's let go there.
- Stairs aren't joined to anything, since carpet is tucked in round them. So a flight can have any
  pile, and so can the floor at each end. The warning about a flight goes by the pile that it has.
- A doorway has no choice. It runs as the rooms that it's joined to, or with none, as the plan.
- The pile comparison keeps the areas' choices, so opposite piles may take different lengths. A pile
  that would be refused says **No match** in place of a length.
- The floor marks each piece's pile, on steps too. One that isn't the plan's has darker marks, and is
  named in the cut list. The plan's pile then says how many of the pieces it's on.
- A file is refused with a reason if an area's pile isn't one of the four, or a doorway has one.

### Patterned carpet

**Repeat along** and **Repeat across** the roll can each be from 0 to 6' or 2 m, and a bare number is
inches or centimeters. Zero means that the carpet doesn't vary that way, so with both at zero it's
plain, as new and older plans are. Two places on the roll look alike when they're whole repeats apart
both ways. With **Half drop**, each repeat across also moves the pattern half a repeat along.

- The pattern carries on across every seam, drawn or dashed, going by the floor's edges. With **Match
  under doors** off, a drawn seam that lies wholly in a doorway needn't match.
- Each nose of a flight falls at the same place in the pattern. Steps needn't match the floor or
  another flight.
- Pieces that are tied together in these ways form a group, and groups needn't match each other.
- A piece that has to start part of the way across the roll has less width to use, and gets a dashed
  seam where the roll runs out, working from the west or north. Each group's pattern is placed across
  the floor so that it makes the fewest pieces. At a tie, its first dashed seam goes as far east or
  south as it can.
- The roll may begin anywhere in its pattern, so nothing is ordered past the last piece. Beside the
  order is what the pattern adds to the same plan in plain carpet, if it adds any.
- The floor and the roll diagram have faint marks, one to a repeat, and the cut list states the
  repeats and the kind of match.
- A seam that runs with the pile snaps to where the roll would run out, from either side, with the
  pattern placed as suits the rest of its group. It also snaps to where a dashed seam would first
  appear without it.

These are refused with a reason, from a file too, and the plan is unchanged:

- A repeat that isn't whole inches or centimeters, since a rounded one would drift. Type a multiple.
  A multiple of a half drop may not be one, so enter it as a straight match, with an even multiple
  across. With Half drop on, the refusal says that.
- A half drop without both repeats, or with an odd repeat along.
- Any change after which a repeat across, twice the trim and the tallest riser wouldn't fit together
  in the roll's width.

### Large plans

A plan can have 2,000 pieces, with whichever pile makes the most, of those that the plan can take. The
areas' own piles are kept in counting. An edit, a file or a plan under New that would have more is
refused with that reason, and the plan and its save are unchanged. So is a whole drag, if it's let go
past the limit.

The slowest plans that we could draw within the limit take about ten seconds to open, or twenty with
a pattern. If an area has its own pile, they take up to half as long again, since each of the four
piles is worked out. A roll that would print in over 1,000 rows has longer rows, and a coarser ruler.

A saved plan that's over the limit, or that can't be read, is set aside. The page opens on the
example, with a notice that offers to download what was saved, until the next change.

### How short the order is

However many pieces a job has, each can go in any leftover. The page tries the usual orders of laying
them, from both ends of the roll and against both its edges, and then tries changes to the best one.
A larger job gets fewer tries, so that the order keeps up with a drag. The same plan always gives the
same order, but a shorter layout may exist. The usual layout, which has like pieces together, is kept
unless another saves a hundredth of its length or a 24th of the roll's width, which is 6" on a 12'
roll.

This is how much more the page ordered than the shortest layout that we found for the same pieces,
with at least twenty times the tries. It's for 17,600 generated houses and hotels, each in plain
carpet and in a pattern, with Match under doors on and off. The worst is rounded up, and another
plan could do worse.

| Pieces       | Plans  | Plain: mean | Plain: worst | Patterned: mean | Patterned: worst |
|--------------|-------:|------------:|-------------:|----------------:|-----------------:|
| Up to 5      | 13,892 |        0.0% |           4% |            0.0% |              19% |
| 6 to 25      |  3,251 |        0.8% |          12% |            1.4% |              32% |
| 26 to 250    |    265 |        3.3% |          10% |            4.6% |              12% |
| 251 to 1,607 |    192 |        0.6% |          12% |            2.9% |              20% |

So now and then a pattern, or matching under doors, still gives a shorter order than doing without.

### The cut list

Each row gives the rectangle round a piece's carpet: its size, where it starts along the roll, and
how far it is across from the roll's top edge in the diagram. If that rectangle takes in any of
another piece's carpet, the row says **Cut to shape**, names every such piece, and gives the corners
of its own carpet in order, and those of any hole. Touching doesn't count. On a phone, each row is a
card.

### Which side a typed size moves

The page can't know which wall you meant. A size that's typed for a room, a closet or stairs moves
one side, and **neighbors aren't pushed aside**. Two areas touch when they share some length of edge,
and a corner doesn't count.

- A side can't be used if the area would then overlap another, or would touch a room, a closet or
  stairs that it didn't touch before. Coming to touch a doorway is fine, unless that would join
  floor whose pile runs another way.
- Of the sides that can be used, it takes one that leaves the area touching everything that it
  touched before. If both do, or neither does, it takes the east or the south side.
- If neither can be used, the size is refused with the name of an area in the way, and the plan is
  unchanged. Move that neighbor first.

A doorway's own size moves its east or south side, or the other one if that would overlap something.
Drawing, dragging and the arrow keys can still open one room into another.

### A seam's distance

It's measured from the west or north side of the area that holds the most of the seam's length, which
the label names. That goes by the floor just west or north of the seam, and a tie goes to the
northern or western area. Other seams between it and that side make no difference. A typed distance
puts the seam that far from that side, in that area, or is refused with a reason. If most of the seam
then lies in another area, it's measured from that one.

### When a seam's area changes

However an area is resized, moved or removed, a drawn seam is kept while any of its length has floor
on both sides.

- A seam is held at the point where it was last placed, and moves with the area that has that point.
  Between two areas, that's the east or the south one.
- If that point loses its floor, the seam keeps its longest stretch that still has some, and at a tie
  the northern or western one. That can be where the seam lay, or where a moved area took its part.
- If there's none, the seam goes and the page says so. One Undo brings back both area and seam.

## The rules that it keeps

The proofs are about the calculation from a plan to its pieces and order. That what you type, choose
or drag gets into the plan, and that the page shows the answer rightly, are only tested. Dividing the
floor is proved never to stop on an internal error. For the rest of the work, that's only tested.

These are proved for every plan, on `cut_up` in site/src/rules/cutting.stet:

- **Pieces that meet at a seam have their pile running the same way,** even when turning one would
  save carpet. That includes seams under doors, but not the edges of steps.
- **Each piece has the pile that was chosen.** It comes off the roll so that, in any room, closet or
  flight, its pile points that area's own way, or else the plan's. If no area has its own, every piece
  runs the plan's way.
- **A piece is cut at its own size, and never as a mirror image.**
- **Every patch of floor belongs to exactly one piece,** and no piece covers anything but floor.
- **A piece is never empty, and is in one part,** which holds together without crossing a seam.
- **A piece that's on a step is on that tread alone,** and takes any riser that it reaches.
- **No two pieces overlap on the roll,** risers and trim included.
- **The order is never short of a piece.** Each one, with its risers and its trim on every edge, lies
  within the roll's width and the length to order. Nothing is ordered past the last piece, but no
  proof limits the waste between pieces, so the order may be longer than the job needs.
- **A thin wall takes no trim away.** Where two edges of one piece face each other, there's carpet
  between them for the trim of both. Edges that don't face each other, as at an inside corner, can
  share some.
- **Floor that can be cut whole gets no dashed seam.** In plain carpet, that's any floor between
  drawn seams that fits the roll and has room for its trim. With a pattern, the floor has to fit
  wherever the pattern lies, or else one placing of the pattern has to suit its whole group. That a
  group has only the pieces that need to match is only tested.
- **The pattern carries on across every seam that has to match.** The two pieces would cut any point
  of the floor from places on the roll that look alike. Which seams are let off, with Match under
  doors off, is only tested.
- **The noses of a flight are cut from places that look alike,** both along and across.

That a piece fits the roll's width in the place that its group's pattern gives it is checked on every
call. If it didn't, the page would stop and give no order. That it always does is only tested.

The page reads `Estimate.of`, in site/src/rules/estimate.stet, and can't change what that gives. It's
proved to have `cut_up`'s pieces and roll, and these too:

- **The roll's shapes are the pieces' carpet,** and each size for the cut list is the smallest
  rectangle round one.
- **Cut to shape names the right pieces:** all those that would lose carpet if the row's whole
  rectangle were cut out, and no others.
- **There's a seam wherever two pieces meet,** apart from at the edges of steps, and nowhere else.
- **Each seam that's in a walkway is listed,** with just the stretches that are in one. That no
  stretch is counted in two seams is only tested.
- **The calculation always ends.** That doesn't say how soon.

On `pinned_runs` in site/src/rules/runs.stet, it's proved that a drawn seam goes through the point
where it was placed, has floor on both sides, and only ends at a wall, stairs or another seam.

In site/src/rules/plan.stet, it's proved that **a drawn seam is only given up if none of its length
has floor on both sides,** when an area is edited or removed, and that **one that outlives a resize
still lies along some of its old length.**

It's also proved that no edit can make two areas overlap, give joined floor two piles, or leave the
roll too narrow for a repeat across with the trim and a riser. A plan that's opened is checked for all
three. In site/src/rules/piles.stet, it's proved that piles only clash when areas that are joined,
directly or through doorways, would run different ways. That separate areas never count as joined is
only tested.

On `Plan.set_area_pile`, it's proved that **a choice of pile reaches every room and closet that's
joined to the area,** never makes a clash, and changes nothing else: no area that's free to run
another way, and no seam. The count that the page gives is only tested.

These are proved on `set_length` in site/src/editing/area_edits.stet:

- **Typing a size never makes a room, a closet or stairs touch another** that it didn't touch before.
  It can still join them through a doorway.
- **A typed size moves one side,** which gives the area that size, keeps its pile, and moves no other
  area. If it's refused, the plan is unchanged.

These are only tested, by cases worked out by hand and, for the first thirteen, on generated input:

- That a dashed seam runs with the pile, unless it follows a thin wall in its own floor.
- That an area with its own pile is divided just as it would be if the whole plan ran that way.
- Which seam stops at which, which seams are shown as dashed, the pieces that are named on each side,
  and the seams' total length. These are compared with a model that goes an inch at a time.
- The nesting, which may miss a shorter layout. Each placement is checked as it's laid, and the check
  is proved, so a fault there could waste carpet but couldn't overlap two pieces or spoil a match.
- That a pattern is placed to make the fewest pieces, and how a tie goes. This is compared with
  dividing the floor for every placing.
- The corners of a piece that's cut to shape, and that cutting by what the list shows gives all of a
  piece's carpet and none of another's.
- Which stretch a seam keeps when an area is edited, and that it moves with its area.
- Where a typed distance puts a seam. The area that it's measured in has only chosen cases.
- The count of pieces for the limit. That each way of changing a plan keeps to it has chosen cases.
- Which pieces count as leftovers, and that each piece has a name of its own.
- Drawing, snapping and dragging, and the chart of other places for a seam.
- Which side a typed size moves, and that it's refused only when neither side can be used.
- That a length reads back as it's written, and that one in two parts is read as meant or refused.
- Where a dashed seam goes, and how many there are. The width of a walkway, the order of the seams in
  traffic, and which of them are under a door.
- That an area keeps its pile when it's dragged or its steps change, and that a doorway that's joined
  to no room runs as the plan. The pile comparison, and the warning about stairs.
- What a pattern adds to the order, and the reasons that one is refused.
- That a trim or a repeat that's more than zero is never taken as zero.
- That what's typed is taken or refused with a reason, by finger as by mouse. Fingers are simulated.
- That every area, seam and walkway can be selected without zooming, which is tried on both examples.
- That every plan within the limit opens, which is tried on the slowest that we know of.
- Everything that the page draws and says, with undo, saving, files, printing and the keyboard.

## What was decided

- If a flight's pile isn't down the stairs, the page warns, and doesn't turn the steps.
- Each step is one piece, for its tread and the riser below, and the top step also takes the riser
  above. Carpet is tucked in round the steps, so those joins aren't counted as seams.
- Thin walls force seams. A piece that would lie on both sides of a wall thinner than twice the trim
  is divided, and isn't cut short of trim. The seam follows the middle of the wall, through each
  opening that joins the two sides, and can run across the pile. Any slot or notch that narrow is
  treated in the same way. The usual wall and trim leave just enough room, and less trim does away
  with such a seam.
- A group's first dashed seam is the one that's furthest west or north, of those that the roll's
  width forces. Where such a seam leaves a slot too narrow for the trim, between drawn seams that had
  divided nothing, the extra piece isn't counted in placing the pattern.
- Cross seams don't snap to the repeat along.
- A seam that the carpet can get round, as in a ring of rooms, divides nothing and isn't cut.
- An inch or centimeter of seam is in a walkway if its middle is inside, and not just on the edge.
- Lengths are whole inches or centimeters, and what's typed is rounded to the nearest, unless it's a
  repeat. A plan keeps the units that it began with.
- A walkway is 2' 6" or 80 cm wide.
- Walls and seams are square to each other, and flights are straight. Nothing is allowed for the
  length of one roll.
- A plan can have 100 each of areas, seams and walkways.
- Escape cancels an entry without a word, and clicking a dashed seam pins it.
- The nesting stays quick enough to follow a drag, though a longer search would now and then save
  carpet.
- A wall doesn't stop a walkway, so one that's drawn close to a wall marks seams on the other side.
- The seams' total leaves out risers. The order has the carpet for them.
- The plan is kept in the browser's ordinary storage, so one that's killed can lose its last minute
  of work.
- The floor is printed in one box, where a large one's narrow pieces lose their letters.

## The code

In site/src, **rules/** turns a plan into an estimate, and **editing/** says what each gesture does
to a plan. Neither has vars or views, and rules/proofs/ has the lemmas. **state/** holds the plan,
the pointer and the camera, and **views/** draws them. The page tests are in page_tests/.

The page uses Stet's look, icons, data table, dialog, menus, toasts, tooltips, shortcuts, file
button, gestures and undo. It leaves out extra/zoomable, which is for a picture with edges, where the
board has none and a drag on it usually edits. It also leaves out extra/panes, since the page scrolls
and prints as one sheet, and panes are cut off on paper.
