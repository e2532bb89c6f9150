# Reviews

## 2027-01-09, of 082ddf7

Two bugs were seen, and neither breaks a rule in SPEC.md. Each case below was seen in Chromium, with the example cleared and the starting numbers, unless it says otherwise.

### Bugs

1. **The plan calls for a 2×4 that's 1/4 in long, with a bracket at each end.**
   - Input: Save plywood, a narrowest part of 6 in, and a 44 × 80 in door, with How many at 2.
   - Right answer: timber that can be cut and fixed, and just the brackets that it takes. A bracket can't be fixed to a 1/4 in slice, nor fitted into a 1/4 in gap.
   - It did: put an upright 1/4 in from the side, and list "A 2×4 along the floor, 1/4 in long", with no warning. The shopping list has two of "2×4 timber, 1/4 in long", and 4 of its 12 brackets are for them.
   - An entered seam does the same, with the starting narrowest part: an overlap of 10 in, a 36 × 80 in door, and an upright seam at 2. Windows in four parts got level 2×4s of 0.7 cm.
2. **"Add a window or door" ignores the press that follows a size which splits the panel.**
   - Input: add a window, type 48 as its width, and without pressing Enter, click "Add a window or door".
   - Right answer: a second opening, as there is after typing 38. Typing a size and going on to the next window is the usual way to enter a house.
   - It did: take the width, move the button out from under the pointer, and add nothing. That happened every time, in windows 1400 and 390 pixels wide. A size that's refused, such as `4x`, loses the press too. Nothing that was entered is lost, and a second press works.

### For the owner to decide

README.md names each of these gaps. Each can leave a plan that doesn't match shutters which are already cut.

1. **Keeping one seam can move another, with no warning, and cost a sheet.** With Save plywood, add two 48 × 48 in windows as A, and keep its seam. Add three 48 × 54 as B, and two 44 × 60 as C. That takes 9 sheets, and B's seam is upright, at 31 7/8. Suppose that they're all cut, and press "Keep the current seam" on C. B's seam turns level, at 40, and the house takes 10 sheets. A press on B then keeps a seam that was never cut. Of 526 generated houses that grew after a first seam was kept, 15 had a press move another seam. None did where the whole house was entered first.
2. **Some seams that Save plywood moves can't be kept.** A 96 × 48 in window has three parts, of about 34 5/8 in. Add a 24 × 48 in window, and they become 15 7/8, 44 1/16 and 44 1/16. There's no field or button to hold them. The same goes for a level seam on an opening with a post, which Limits doesn't list: a 72 × 48 in window with a post at 20 has its seam at 24, and at 8 once How many is 2.
3. **A seam that's kept in inches is often dropped in metric.** With Save plywood, add three 54 × 72 in windows, and keep the seam, which leaves a part 48 in wide. In metric, the page says that it "would leave a part that fits no sheet", and with Equal parts it plans a level seam instead. It does warn, and the entry isn't lost. This happened in 117 of 700 generated houses whose seams were all kept.

### What was tried, and held

- 260 generated houses in Chromium, with doors, posts, entered seams, both units and all the Seams, grain and Drilling marks settings. A separate checker read the page's own text and drawings. It checked the splitting, spacing, clearances, labels, room for the blade and the shopping list, and followed the written cuts.
- The ticket's cases 1, 3 and 4, and 31 ways of writing a length.
- Two tabs, Remove all and then Undo, a save cut short, and full storage.
- A printout of 19 sheets. Nothing was cut off on the pages that were looked at, though a row of marks can land on the page after its heading.
- The sheets for many copies of one small window, against the best edge-to-edge layout. They matched.
- The largest jobs: 500 pieces, 30 ft openings, and 495 pieces on one sheet. A change took at most 1.7 s.

### A claim that says less than it seems to

`follows_entry` doesn't say that a good entered seam is used. `cannot_enter` is met by any panel with that seam whose holes can't be placed, whatever timber it has. Two 2×4s side by side, which meet on the line of screws, make such a panel for an ordinary seam. That was checked for a 48 × 48 in window with an upright seam at 20. So code that refused that seam would still meet the claim. `is_last_resort` has the same gap. The page itself wasn't seen to refuse a good seam.
