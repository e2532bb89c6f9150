# Plywood for Storm Shutters

A web page that turns the sizes of your windows and doors into labeled plywood panels, cutting diagrams, drilling marks and one shopping list. It has no server, and keeps your house in your browser.

1. Enter your builder's numbers, such as the overlap and the fastener spacing. Write sizes as you like: `36 1/2`, `3' 6"`, `91.5 cm`.
2. Clear the example, add each opening, and give the size of the sheets on sale.
3. Read the **Cutting**, **Drilling**, **Shopping** and **Weights** tabs, or print them all.

It counts materials, and doesn't say what wind they'll stand. The numbers that it starts with are only examples.

It's written in Stet, whose pages are experimental, and has only been tried in Chromium.

    stet run --watch                  # serves the page
    stet prove --thorough             # proves the claims
    stet test --thorough --scripts    # runs the tests, which need Chromium
    stet release                      # writes the site to site/dist

## Moving, keeping and entering seams

**Seams** starts at Equal parts. **Save plywood** moves seams so that the whole house takes fewer sheets, and if no sheet is saved, nothing moves. Under either setting, the page says beside the sheets to buy how many that saves.

- A panel keeps its size on the tape and its number of parts. Seams run right across it, and all copies of an opening are cut alike.
- A seam on a post stays there. With no post, seams may turn between upright and level, where the grain allows.
- A seam may move only where each part fits a sheet on the tape, those on both sides of it are at least the **Narrowest part** across, its 2×4 is centered on it and wholly inside the opening, it makes no 2×4 shorter than 3 1/2 in (8.9 cm), and the holes can be placed. The narrowest part is a builder's number, from 15 cm to 24 in.

Adding an opening can move the others' seams. So once a shutter is cut, **keep its seams**. One press keeps them all, and another releases them. If the opening has no post and its panel has two parts, the seam has a field, where you can also **enter** it yourself.

- Kept and entered seams are saved, and stay put under either setting. They're measured from the opening's left side and top, and have to meet the same conditions as moved ones. While they don't, the panel is planned without them, the opening says why, and the warning lists them.
- **A press of Keep changes no seam, nor the number of sheets.** If that takes keeping other openings' seams too, it does so and says which. One Undo reverses it all.

The Drilling tab marks each panel whose seams were moved, kept or entered.

## Drilling marks that are easy to read

**Drilling marks** starts at Evenly spread, for new and saved houses alike. With **Easy to read**, each mark between a row's two corners goes to the nearest half inch, or in metric the nearest whole centimeter, and one that's just halfway goes to the higher figure. That goes by the figure as it's written, from the part's own left or top edge. The corner holes stay put, opposite rows still share their marks, and the small print under the plan says that it was used.

**The spacing and the clearances come first.** Rounding can stretch a gap past the entered spacing, or take a hole too near the opening or a timber's edge. Such a mark stays where Evenly spread has it, and as many of the row's marks are rounded as can be. No hole is added. So a row with no slack, such as 3/4, 12 3/4 and 24 3/4 at a spacing of 12 in, stays as it is.

## The rules that it keeps

- Every panel appears exactly once in the cutting diagrams, with room left for the saw blade.
- Every cut runs from edge to edge of the board that's being cut.
- Fasteners are never farther apart than the entered spacing.
- An anchor's center is at least 1 in (25 mm) from the opening. A screw's is at least 3/4 in (19 mm) from every edge and end of the one timber or post that it goes into.
- A panel is split only when it fits no sheet in an allowed direction, and each seam is supported.
- No piece is larger than the sheet that it's cut from, and no overlap is more than two marks of the tape short. A mark of the tape is 1/16 in, or 1 mm in metric.
- Save plywood never takes more sheets than Equal parts, and has a plan whenever that does.
- No moved or entered seam leaves a part beside it narrower than the narrowest part, or makes a 2×4 too short for its brackets.
- Every seam that Save plywood can move can be kept, and keeping it moves no other.
- Drilling marks changes only holes. The panels, seams, timber and sheets are the same under both settings, and so is whether there's a plan.
- The written marks, the drawings and the shopping list all give the same holes.
- While a field refuses an entry, the plan, the printout and the copied list begin with a warning. Both outlast changes to other lengths.
- One press takes what's being typed, and does its button's job.

### Proved, for every job that can be entered

These hold under either Seams setting and either Drilling marks setting, and wherever a seam is entered or kept. A *panel* covers one opening, and is split into *parts* if it's too large. A *piece* is a whole panel or a part, as it's cut from a sheet.

- **There's a plan,** unless one of these is so:
  - The overlap is less than the edge distance plus 1 in (25 mm), with both rounded up to the tape.
  - A panel in equal parts can't be fastened: between the corner holes of one part, no marks would keep the spacing and the clearance on both of the rows that share them.
  - It would take over 500 pieces.
- **Size.** Each panel is the size of its opening and overlap, rounded up to the tape. It's only smaller where rounding would take a piece past the sheet's edge, and then no overlap is more than two marks short. The sheet and the blade are within a mark of what you entered, on the safe side.
- **Splitting.** A panel is split when, and only when, it fits no sheet with its grain in an allowed direction. Its parts cover it with no gap or overlap, and each fits a sheet. They're the fewest that rows and columns allow, with all of them fitting the sheet the same way round. If there's a post and more than one column, a seam is on the post.
- **Rounding.** Whether a panel is split goes by the lengths as you entered them, in either units. So does its number of parts, and unless its seams were moved, kept or entered, each piece still fits a sheet every allowed way round that it did before rounding. If that would leave an overlap more than two marks short, the panel has the fewest parts for its rounded size instead.
- **Save plywood** never takes more sheets than Equal parts, and doesn't change whether there's a plan, or why not. The saving is the true difference in sheets. If there's none, no panel changes.
- **Moved seams.** A panel keeps its size and its number of parts, and is marked as moved just when its seams have changed. Seams run right across it. One on a post stays there, and then none turns. A seam that moves has at least the narrowest part on both sides, and timber for 1 3/4 in to each side of it, all inside the opening.
- **Entered seams.** One is used only if the opening has no post, the panel has two parts, and the seam meets the conditions for a moved one. It's then where you entered it, rounded up to the tape. That every such seam is used, and isn't turned down for its holes, is only tested.
- **Kept seams.** They're used only if they give the panel its number of parts, and the upright ones and the level ones each stay as in equal parts or meet the conditions for moved ones. They're then where they were kept, rounded up to the tape. That they aren't turned down for their holes is only tested. Any panel whose seams move counts as having seams to keep, both before and after the move.
- **Short timber.** A 2×4 is under 3 1/2 in long only if it's all that there is between a post and the side, or the panel's upright seams are those of equal parts. A panel with an entered seam has none.
- **Clearance.** Every fastener is at least 1 in (25 mm) from the opening, or else at least 3/4 in (19 mm) from every edge and end of one timber or post.
- **Support.** There's wall or timber behind every fastener, and behind the plywood from there out to its edge. So each seam is supported on both sides, along its whole length. Each timber is inside the opening, reaches the wall or an upright at both ends, and doesn't run through another timber or the post.
- **Exactly once.** The sheets hold every piece exactly once, and nothing else. Each piece has its own label, which gives its opening, copy and part. No sheet is empty.
- **Room for the blade.** Each piece lies within its sheet, at its true size and with its grain in an allowed direction. Any two are at least a blade apart, and no cut takes wood from a piece.
- **Edge to edge.** Each cut goes right through a board that the cuts before it left loose, and after the last one every piece is free.
- **Spacing.** Fasteners run all the way around each piece, with one at each corner, and none is farther from the next than the entered spacing. The written drilling marks give just those holes. Opposite rows share their marks, and have the fewest that will do.
- **Evenly spread** makes a row's gaps equal, to within a mark of the tape, unless a hole would then lose its clearance.
- **Easy to read** changes only where the holes between the corners go. It doesn't change their number, the panels, seams, timber, sheets or saving, or whether there's a plan. Each of those holes goes to the nearest half inch or centimeter, the higher of two, or else stays where Evenly spread has it. As many of a row's are rounded as the spacing and the clearance allow.
- **Edge distance.** Anchors are the entered distance from the panel's edge, rounded up. Where an overlap is short, they move out by up to two marks if they must, to keep their clearance. The fasteners along a seam or the floor are 3/4 in from it, rounded up.

To read the claims, start with `make_plan`, `saving_does_no_harm` and `marking_changes_only_holes`, in site/src/rules/plan.stet. soundness.stet says what they ask of a panel, and sheet.stet what they ask of a sheet.

### Where the proofs stop

- They start from the lengths that the page has read, and end at the plan's figures. They don't reach any drawing, or any text but the labels.
- Making a plan is proved to finish without a crash, unless it runs out of memory or stack, or a count passes 64 bits.
- Timber is judged by where it lies, and a fastener by its center. Nothing says that either is strong enough. A post is taken to be 3 1/2 in wide, and the page asks for one that is.

### Only tested

- That Save plywood finds any saving at all. It has examples, and for a single opening it's compared with a seam entered at each whole inch.
- That an entered seam which meets the conditions is always used, even on a panel that can't be fastened in equal parts. That the reason given for an unused seam is the right one, and that a moved seam's timber is listed as centered on it.
- That a press of Keep always finds seams to keep that change nothing. It's tried on generated panels, and on generated houses that grow after a seam is kept.
- The written steps, and which pieces each one frees. A model of someone with a saw follows their words, for generated jobs on any size of sheet, and once on the page's own text.
- The words for each timber and post, and that a short one sends you to the builder. They're read back for generated openings.
- That a row whose holes have moved for their clearance is about even. Generated rows are compared with the most even one that a search can find.
- That a panel which can't be fastened always has a seam, which the message blames.
- The shopping list, which timbers get brackets, and which fasteners are anchors and which are screws. A model puts up each shutter of a generated job, and tallies what that takes. Spares are tested by examples. The list is also compared under the two Drilling marks settings, for generated openings.
- Reading and writing lengths. Every figure up to the largest panel is read back, in both units. Feet and inches are tried with many kinds of punctuation between them.
- The weights, that a split panel's parts are equal, and the choice of the split with the shortest seams. These have examples.
- All that the page draws, and its fields, warnings, saving and Undo. Page tests read back the figures and the drawings' coordinates. Every field that can refuse an entry is tried, and so is a change to every other length while it does. A press straight after typing is tried on several buttons, by mouse and by touch. Speed is only measured by hand. How a printout breaks into pages isn't tested, and that the warning is drawn before Print takes the page was only checked by hand.

### Checked as it runs

A length that's typed or loaded is checked against its limits, and a saved job against two openings sharing a letter. The proofs rely on both.

Every press of Keep plans the house again, and checks that the opening's seams are held, and that no seam and no count of sheets has changed. It's proved that nothing is saved otherwise. The page would report an error instead, which no test has seen.

## Limits

- **Two marks may not be enough.** Each part can lose a fraction of a mark to the sheet's rounding. If that adds up to more than the overlaps can give back, the panel is rounded up and split on that size, and can have more parts than in the other units.
- **Pieces that only just share a sheet** may still need another in the other units, since they and the blade round up.
- The number of sheets is the best of 27 rules of thumb. It's always enough, but may not be the fewest possible.
- Save plywood may not find the fewest sheets either. Its search stops after a fixed amount of work, and in a very large house it can leave some seams moved that needn't be. It runs under both settings, to give the saving. In Chromium, a change took 0.2 to 0.6 s for 40 openings, and up to 1.1 s for 500 pieces. A press of Keep plans the house once more than that, and up to four times more if it has to keep other seams.
- **Seams of a panel with a post, or with more than two parts, can be kept but not entered.**
- **A seam can't be entered while there's no plan,** unless its fields are already there for an entry or a refusal.
- **Moved, kept and entered seams go by the tape,** so the other units may differ.
- **Switching units, reloading or removing the opening drops a refusal,** with its warning.
- **Text that's still being typed** isn't yet in the plan, or in a printout that the browser makes.
- **Easy to read goes by the tape too,** so drill a replacement shutter in the same units. A mark that has to stay can still be in sixteenths or millimeters.
- Undo doesn't outlast a reload.
- A 2×4 is listed for any span, and its strength is for the builder to judge.
- The anchors on the two sides of a seam are 1 1/2 in apart. Nothing sets a least distance between fasteners.
- The marks keep clear of the edges of a post that's 3 1/2 in wide. A wider one has its edges elsewhere, so check the marks beside it.

## What it decides, where the brief is silent

- **Rounding.** A plan is in marks of the tape, which are sixteenths of an inch or millimeters. Between two marks, the sheet and the spacing round down, and all else rounds up. What you typed is kept, so switching units and back loses nothing.
  - How many parts a panel has, which split is chosen, and which ways round a piece fits go by the lengths as entered. Where rounding alone would take a side of a piece past the sheet's edge, it stops at the sheet's figure, so 48 × 96 in becomes 121.9 × 243.8 cm, and 44 × 48 in becomes 111.9 × 121.9 cm. The overlap then reads up to two marks short on each side. With a seam on a post, each side gives back only its own rounding.
  - Of two splits with as few parts, one that two marks are enough for comes first.
- **Holes.** Off a corner of the opening, an anchor's distance is measured straight to that corner. The corner holes of a piece never move along its rows. If a panel's holes can't be placed, no other split is tried, and the message names the first such opening.
- **Easy to read.** A mark that can't go to its nearest figure isn't sent to the next nearest. Where either of two neighbors can be rounded, but not both, the later one is.
- **Direction** is that of the face grain, which runs along a sheet's longer side. It may run either way on the wall, unless you say otherwise.
- **Seams.** Before any is moved or entered, an oversized panel is split into the fewest equal pieces, and then for the shortest seams, not counting one on a post. If you enter a structural post, a panel that's split across its width has a seam on it. The post has to be flush with the wall and at least 3 1/2 in wide, and a wider one leaves the level timbers beside it to be trimmed. Any other seam gets a 2×4 inside the opening, with a bracket at each end. If the seam is too near the side for that, or is on the wall, the timber goes against the side. Uprights run the opening's full height, and a level timber is cut to fit each bay between them. Screws are 3/4 in from a seam, so that both rows land on the timber. Where a post or equal parts leave a timber under 3 1/2 in long, it's still listed, but it gets no brackets, and its line says to ask the builder how to fix it.
- **Moved, kept and entered seams.**
  - The narrowest part is measured square to the seam, and doesn't apply to a seam on a post. A post that's too near the side to be used counts as no post.
  - An upright may go right against the side, since that leaves no timber there to be short. A level seam may move though a post leaves one of its timbers short.
  - Entered and kept seams are part of the Equal parts plan that a saving is measured against. One can give a plan to a panel whose equal parts can't be fastened.
  - There's a field for an upright seam and one for a level seam, and an entry in either replaces the other, and any kept seams. A seam entered where the equal one is has to meet the conditions too.
  - A press of Keep replaces whatever that opening had entered or kept. It fills in the field if the seam can be entered, and otherwise keeps the seams without one. Equal parts can always be kept, even where they wouldn't meet the conditions. A panel whose only seam is on a post has nothing to keep.
  - When a press has to keep another opening's seams, it leaves that one's fields and their warnings alone, but replaces any kept seams that it wasn't using. It keeps just those that would move, and after two tries at that, all that could. If an opening's entered seam can later be used again, that comes first, and the warning says that the kept ones aren't.
- **A door's** panel stops at the floor, where it's screwed to a 2×4 in each bay.
- **Factory edges** are used as they come, so a panel as wide as a sheet needs no room for the blade.
- **Spares.** Anchors, screws and washers get 10% extra. Sheets and timber get none.
- **Weights** use typical densities for dry plywood, and are rounded up. A piece over 50 lb is marked for two people.
- **Labels.** B2 is the second copy of opening B, and B2a is its first part. Removing an opening doesn't change the others' letters.
- **Refusals.** A length that's implausible is refused, as is one that could be read two ways, such as `6 ft.8 in`, and a count that isn't from 1 to 99. The field keeps what was typed, and the page says what it takes and what's still in use. The warning lists each such field, any post that's too near the side to be used, and any entered or kept seams that can't be. A post's or a seam's field stays on the page for as long as it refuses an entry. Printing is still allowed. A plan has at most 500 pieces.

## The code

site/src/rules has the rules, with no vars or views. There, search.stet only proposes seams, and moving.stet checks each one. keeping.stet works out what a press of Keep holds. easy_marks.stet rounds the marks of a plan that's otherwise finished. site/src/state.stet keeps the job and its history, and site/src/views draws it. Each file's tests are beside it.

The page uses Stet's look, data_table, tabs, toasts, tooltips, icons and undo. It leaves these parts:

- tabs for the fields, since the builder's numbers and the openings are wanted in sight together. The numbers come first, and a bar under the column scrolls to the rest.
- dialog, since Undo reverses a removal, and so nothing asks "Are you sure?"
- data_table's grid for the openings, since each has fields with their own messages, and some have a field for a post.
- sortable, since openings stay in the order of their letters.
- zoomable, since each diagram is shown whole, and its measurements are written out beside it.
- menus and combobox, since each choice has only a few options, which a plain select holds.
