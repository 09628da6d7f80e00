# Reviews

## 2027-01-09, at 72a9797

Areas are (left, top, width, height) in inches. The roll is 12', the trim is 3", the carpet is plain
and the pile runs south, unless a case says otherwise. Each bug was seen on the page.

### What was tried

- 4,000 generated plans with thin walls, stairs, patterns and areas' own piles. None panicked, lost
  floor, overlapped two pieces, ordered short, or broke the pile or the pattern at a seam. For 150
  such plans, the page in Chromium gave the same order, cuts and piles as the rules do by themselves.
- Files that are empty, cut short, doubled, or have a bad or clashing pile. A damaged save, full
  storage, another tab's save during a drag, and bringing a plan back after New and a reload.
- Odd lengths and names, a refused pile by keyboard, resizing rooms that have seams, and random steps.
- A patterned hotel of 90 areas and 222 pieces, with own piles on its stairs. It took about a second
  to open, a second for each arrow key, and six to chart a seam.

A real phone and printing weren't tried.

### Bugs, worst first

**1. One more step adds 114' to a large order.**

- Input: for each i from 0 to 40, a room (110i, 0, 96, 144) and then a closet (110i, 150, 36, 120).
  Then for i from 0 to 11, a flight (110i, 300, 36, 140) of 14 steps with 8" risers, down to the
  south. That's 250 pieces, and orders 600' 6". Set the first flight's Steps to 15.
- Right: about 602'. The page itself orders 602' 1" for the very same floor if all the rooms are
  drawn before the closets. Each closet fits beside a room on the roll, and SPEC.md says that the page
  finds small pieces in the leftovers of large ones. README.md allows for about a tenth.
- Seen: 714' 10", which is 19% or 150 yd² too much, with no warning.

**2. Shortening a room can put a seam where none was drawn, or drop most of one, without a word.**

- Input: a room (0, 0, 132, 240), with a seam across it at y = 180, and then one placed at (66, 210),
  which runs south from y = 180 to 240. Type 14' for the room's North to south.
- Right: both seams go, and the page says so. None of either has floor left, and README.md says of
  that case, "the seam goes and the page says so".
- Seen: "That removed 1 seam". The other now runs down the middle of the whole room, from y = 0 to
  168, and so a room that needs no seam is cut in two.
- Another input: rooms (0, 0, 180, 48) and (0, 48, 180, 240), with a seam placed at (60, 44) that runs
  north to south through both. Drag the first room's south side up to y = 42, to make a wall.
- Right: the seam stays at x = 60 in the second room. Its point has lost its floor, so by README.md it
  "keeps its longest stretch", which is 20'.
- Seen: it keeps the 3' 6" stretch. The second room loses its seam and gets a dashed one at x = 138,
  with no message.

**3. A length with a comma for thousands is taken as a thousandth of itself.**

- Input: in a plan in meters, type `1,500 cm` for a room's size. In feet, type `1,800 in`.
- Right: 15 m and 150', or a refusal. Nobody means a room of 1.5 cm, in a plan of whole centimeters.
- Seen: the room becomes 2 cm, or 2". It's easy to notice, and Undo is there.

**4. The click that follows a refused length can be lost.**

- Input: on the opening example, type `4.5` in Repeat across, and click Match under doors without
  pressing Enter.
- Right: the repeat is refused, and the box is unchecked.
- Seen: the box moves from under the pointer between the press and the release, so the click misses.
  So does one on a warning's Show.

### For the owner to decide

README.md names each of these gaps, and each could cost a user something.

- **A small patterned plan can order nearly a third too much.** With a half drop of 20" along and 36"
  across, rooms (-3, 115, 36, 127), (97, 85, 36, 121), (-3, -77, 40, 61), (-3, -12, 40, 30) and
  (-100, -16, 133, 4) order 13' 10". Removing the first raises that to 18' 2".
- **Just clicking a dashed seam can raise the order.** Rooms (39, 217, 71, 36), (49, 18, 197, 30),
  (110, -77, 136, 95), (110, 48, 136, 205) and (43, -77, 67, 91) order 48' 9". A click on the seam at
  x = 177 pins it, moves the other two, and makes that 56' 6". The page does show the difference.
- **A roll's width is rounded up as well as down.** `157.5 in`, for a 4 m roll, becomes 13' 2", so a
  full-width piece is wider than the carpet. Sizes round down too: with no trim, a room that's typed
  as `120.4 in` long orders 10'.
- **Flights that lie side by side have no seam between them.** Flights (0, 0, 36, 60) and
  (36, 0, 36, 60), both down to the south, can have opposite piles. The page warns of wear, but not of
  the join, and a walkway along it lists no seam.
- **The seams' total leaves out risers.** A flight (0, 0, 180, 120) of 12 steps with 8" risers shows
  10' of seams, where 18' 8" has to be joined.
- **Nothing is said about the length of one roll.** A hall that's 200' long is one piece of 200' 6".
- **A walkway marks seams through a wall.** One that's 3" from a wall marked 6" of a seam in the next
  room.
- **One click ends the offer to download a damaged save,** and Undo doesn't bring it back.
- **No bedroom in the opening example can be turned by itself,** which is README.md's open question.
  With the arrow keys, such a room's Pile can't get past North, which is refused. Typing S works.
- **A browser that's killed can lose its last minute of work.** This wasn't tried.

## 2027-01-09, a second look, at b81d4a9

The code is the same as for the review above, whose bugs stand and aren't repeated. Cases are written
in the same way. Each bug was seen on the released page, in Chromium.

### What was tried

- Printing to PDF: Letter and A4, sideways, in dark mode, from a phone's screen, and with a long name.
- 68,000 generated houses of two to seven rooms. The plain ones were worked out again with less trim,
  and the rest without their pattern, and with Match under doors off. 8,000 were also shifted, listed
  backward and given the opposite pile. Shifting and opposite piles never raised an order.
- 5,000 plans in both units, with narrow rolls, drawn seams on stairs and the widest repeats that are
  allowed. None panicked. Some 3,500 seam charts were compared with trying every inch.
- 1,800 random steps by mouse, simulated fingers and keys, with entries left unfinished and drags
  interrupted. In all 30 runs, the order was that of the saved plan, and Undo led back to the start.
- Keys in the help, the menu and the fields. Going Back to the page after another tab's edit, opening
  one file twice, a file with a byte-order mark, a full list under New, and 260 Undos.

A real phone, a real printer and a killed browser weren't tried.

### Bugs, worst first

**1. A plain plan of three pieces orders 12' too much.**

- Input: a hall (0, 0, 36, 228) with an arm (36, 0, 48, 66), and a room (90, 36, 204, 192). Click at
  (87, 51) with the Doorway tool.
- Right: 40' 6" at most, since the room's 6' 3" strip fits beside the hall's long leg. The page finds
  that itself, for the same three pieces, once the repeats are 24" along and 36" across. Whatever suits
  a pattern suits plain carpet. SPEC.md says that small pieces are found in the leftovers of large
  ones, and README.md allows for a tenth in a small plain plan.
- Seen: 52' 6", which is 30% or 16 yd² more, with all three pieces end to end. So the patterned job is
  quoted as the shorter one. With those repeats and Half drop, unchecking Match under doors also takes
  it from 40' 6" to 52' 6", though that only lifts a rule.
- It's rare. Of 30,000 houses of two or three rooms, 32 took over a tenth more in plain carpet than
  with a pattern, and 47 took over a tenth more with Match under doors off.

**2. A doorway can't be clicked or tapped without zooming in.**

- Input: on the opening example, click anywhere in the walk-in closet's doorway, and then Remove. Or
  drag that doorway along its wall.
- Right: some part of a doorway selects it, as with any other area, so that it can be moved, sized or
  removed.
- Seen: its seam is selected instead. Remove takes the seam and leaves the doorway, and the order
  becomes 82' 11". The drag moves no doorway. In windows from 390 to 1,920 pixels wide, no pixel of any
  of the six doorways selects one. It takes two presses of Zoom in at 1,366 by 768, and six at a
  phone's size, and nothing on the page says so.

**3. Escape doesn't cancel an entry in Roll width.**

- Input: on the opening example, type `15` in Roll width, press Escape, and click the empty paper.
- Right: the roll stays 12', and the order 84'. README.md's decisions say that "Escape cancels an entry
  without a word", and it does in a room's panel. "Using it" promises that only for the panel.
- Seen: the 15 stays in the field and the click takes it. The order is 69' 9", off a 15' roll.

**4. A small job prints a nearly blank page, and a roll that can be larger than the paper.**

- Input: a closet (0, 0, 60, 24) by itself, printed on Letter paper. Or a room (0, 0, 120, 72).
- Right: a roll diagram that's whole, under its heading. The example's 21 pieces take three pages.
- Seen: the closet's one piece takes five pages. The second has only the diagram's heading, and the
  roll is blown up and cut in two across the next ones. The room takes four, with the same bare page.

### For the owner to decide

- **Least carpet can say "It's there now" when it isn't.** With the pile east, draw rooms
  (0, 0, 138, 150), (0, 150, 198, 156) and (204, 156, 78, 66), and a doorway (198, 168, 6, 30) with its
  seam. Click the dashed seam at y = 138, and then Least carpet, which gives 46'. Typing 2' 6" for its
  distance gives 41' 3". The chart only tries some places, and README.md doesn't say so.
- **Two doorways side by side aren't a double door.** Between rooms (0, 0, 120, 120) and
  (126, 0, 120, 120), click for doors at y = 45 and y = 75. Their seam is red in a walkway, and has to
  match even with Match under doors off. With repeats of 48" and 36", that makes 21' into 22' 6". The
  page also warns of a seam that divides nothing.
- **In a plan in meters, a trim of `0.05` is taken as none.** A bare number is meters for the roll, but
  centimeters in the field beside it. A room of 4 m by 5 m then orders 5.00 m in place of 10.20 m. The
  field does show 0 cm.
- **Looking at the oldest plan under New can lose it.** With ten there, bring back the last, press Undo
  and reload. It has gone from the list, where the plan that's open has taken a place.
- **The browser's own Print crops a floor that's zoomed in,** and prints the latest change, such as
  "14' 10" less", beside the order.
