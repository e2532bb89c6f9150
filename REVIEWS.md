# Reviews

## 2027-01-09, of 082ddf7

Two bugs were seen, and neither breaks a rule in SPEC.md. Each case below was seen in Chromium, with the example cleared and the starting numbers, unless it says otherwise.

### Bugs

1. **The plan calls for a 2×4 that's 1/4 in long, with a bracket at each end.**
   - Input: Save plywood, a narrowest part of 6 in, and a 44 × 80 in door, with How many at 2.
   - Right answer: timber that can be cut and fixed, and just the brackets that it takes. A bracket can't be fixed to a 1/4 in slice, nor fitted into a 1/4 in gap.
   - It did: put an upright 1/4 in from the side, and list "A 2×4 along the floor, 1/4 in long", with no warning. The shopping list has two of "2×4 timber, 1/4 in long", and 4 of its 12 brackets are for them.
   - An entered seam does the same, with the starting narrowest part: an overlap of 10 in, a 36 × 80 in door, and an upright seam at 2. Windows in four parts got level 2×4s of 0.7 cm.
2. **"Add a window or door" ignores the press that follows a size which splits the panel.**
   - Input: add a window, type 48 as its width, and without pressing Enter, click "Add a window or door".
   - Right answer: a second opening, as there is after typing 38. Typing a size and going on to the next window is the usual way to enter a house.
   - It did: take the width, move the button out from under the pointer, and add nothing. That happened every time, in windows 1400 and 390 pixels wide. A size that's refused, such as `4x`, loses the press too. Nothing that was entered is lost, and a second press works.

### For the owner to decide

README.md names each of these gaps. Each can leave a plan that doesn't match shutters which are already cut.

1. **Keeping one seam can move another, with no warning, and cost a sheet.** With Save plywood, add two 48 × 48 in windows as A, and keep its seam. Add three 48 × 54 as B, and two 44 × 60 as C. That takes 9 sheets, and B's seam is upright, at 31 7/8. Suppose that they're all cut, and press "Keep the current seam" on C. B's seam turns level, at 40, and the house takes 10 sheets. A press on B then keeps a seam that was never cut. Of 526 generated houses that grew after a first seam was kept, 15 had a press move another seam. None did where the whole house was entered first.
2. **Some seams that Save plywood moves can't be kept.** A 96 × 48 in window has three parts, of about 34 5/8 in. Add a 24 × 48 in window, and they become 15 7/8, 44 1/16 and 44 1/16. There's no field or button to hold them. The same goes for a level seam on an opening with a post, which Limits doesn't list: a 72 × 48 in window with a post at 20 has its seam at 24, and at 8 once How many is 2.
3. **A seam that's kept in inches is often dropped in metric.** With Save plywood, add three 54 × 72 in windows, and keep the seam, which leaves a part 48 in wide. In metric, the page says that it "would leave a part that fits no sheet", and with Equal parts it plans a level seam instead. It does warn, and the entry isn't lost. This happened in 117 of 700 generated houses whose seams were all kept.

### What was tried, and held

- 260 generated houses in Chromium, with doors, posts, entered seams, both units and all the Seams, grain and Drilling marks settings. A separate checker read the page's own text and drawings. It checked the splitting, spacing, clearances, labels, room for the blade and the shopping list, and followed the written cuts.
- The ticket's cases 1, 3 and 4, and 31 ways of writing a length.
- Two tabs, Remove all and then Undo, a save cut short, and full storage.
- A printout of 19 sheets. Nothing was cut off on the pages that were looked at, though a row of marks can land on the page after its heading.
- The sheets for many copies of one small window, against the best edge-to-edge layout. They matched.
- The largest jobs: 500 pieces, 30 ft openings, and 495 pieces on one sheet. A change took at most 1.7 s.

### A claim that says less than it seems to

`follows_entry` doesn't say that a good entered seam is used. `cannot_enter` is met by any panel with that seam whose holes can't be placed, whatever timber it has. Two 2×4s side by side, which meet on the line of screws, make such a panel for an ordinary seam. That was checked for a 48 × 48 in window with an upright seam at 20. So code that refused that seam would still meet the claim. `is_last_resort` has the same gap. The page itself wasn't seen to refuse a good seam.

## 2027-01-09, of c0988e8

A second review of the same code, which looked where the first didn't. One small bug was seen, and it breaks no rule in SPEC.md. The two bugs above are still open. Each case below was seen in Chromium, on the released page, with the example cleared and the starting numbers, unless it says otherwise.

### Bug

1. **A refused post or seam is erased, with its warning, if there's no plan for a moment.**
   - Input: add a 72 × 48 in window, and enter `30 in.`, with the period, as its post. That's refused, and the warning lists it. Then enter an overlap of 1 1/2, and an edge distance of 1/2, in the order of their fields. Between those two there's no plan.
   - Right answer: the field still holds `30 in.`, and the plan still begins with the warning. README.md says that a field keeps what it refused, and nothing has touched this field or its opening.
   - It did: empty the field and drop the warning. The plan has its seam at 36, on a new 2×4, and nothing says that a post was left out.
   - `30 in.` as the upright seam is lost in the same way. So is the post after a slip of 1 for the overlap, and Undo doesn't bring it back.

### For the owner to decide

1. **Switching units, or a reload, drops a refusal without a word.** Add a window, and enter `6 ft. 8 in` as its height. Press Metric and then Inches, or reload, or remove the window and Undo. The field is back at 48, and the plan is for 48 in, with no warning. That's the printout that the warning was added to prevent. The field does show the figure in use, and the switch of units looks deliberate, but README.md doesn't give this limit.
2. **A size that's still being typed isn't on a printout that the browser makes.** Add a window, type 80 as its height, and stay in the field. Chromium's print to PDF gave the 44 × 56 in panel for a height of 48, with no warning, while the field read 80. A reload loses such an entry too. This was without a screen, so Ctrl+P itself wasn't tried, and its dialog may take the entry first.
3. **A small house can be told to buy a sheet too many.** README.md names this gap. Two 30 × 38 in windows and four 24 × 18 take 3 sheets. Two would do, since the page itself puts half of that house on one. Five times that house takes 12 sheets, where 10 would do. Of 4,024 generated houses of up to 13 pieces, 35 took one sheet more than the best edge-to-edge layout, and none took more than that.
4. **A seam can't be entered while there's no plan.** README.md says that an entered seam can give a plan to a panel whose equal parts can't be fastened, but the page then has no field for one. It was only seen with unlikely numbers: a 20 × 13 in door, an overlap of 12, sheets 24 wide, the grain side to side only, and a narrowest part of 6.

### What was tried, and held

- 4,550 random entries and presses, with refused text, posts, seams, Undo and both units. After each, the warning listed every field that was marked as refused, and no stale entry. After every 25, the plan and its drawings were the same as after a reload.
- 4,940 generated openings, up to 16 ft wide, with doors, posts and a builder's likely numbers. Each had a plan, with as many parts and sheets in metric as in inches, and no two holes in a row were under 1 1/2 in apart.
- 2,860 presses of "Keep the current seam", in 470 houses of 5 to 22 openings that were entered whole. None moved another seam, or gave a warning.
- Adding a copy of an opening never lowered the number of sheets, in the 4,024 small houses.
- Leaving the page and coming Back, double clicks on the buttons that add and remove, 131 Undos in a row, and sorting the Weights tab by piece.
- Printing on A4, in dark mode, from a phone's width, and with a name of 60 characters. Nothing was cut off on the pages that were looked at.
- 250 openings with entered seams, at a spacing of 2 in with Easy to read. A change took 1.4 s, and the Weights tab had all 500 rows.
