# Plywood for Storm Shutters

This web page helps you buy enough plywood for your storm shutters in one trip. You enter the sizes of your windows and doors, and it gives you labeled panels, cutting diagrams, drilling marks, weights and a shopping list. It has no server, and keeps your house in your browser.

It counts materials, and doesn't say what wind they'll stand. The numbers that it starts with are only examples, so ask your builder for yours.

## Start it

The page is written in Stet, whose pages are experimental, and it has only been tried in Chromium. Run the first of these commands, and open the address that it prints.

    stet run --watch                  # serves the page
    stet prove --thorough             # proves the claims
    stet test --thorough --scripts    # runs the tests, which need Chromium
    stet release                      # writes the site to site/dist

## Plan a house

This house has two windows, and uses the starting numbers: an **Overlap** of 4 in, a **Fastener spacing** of 12 in, and sheets of 48 × 96 in. For your own, write sizes as you like, such as `36 1/2`, `3' 6"` or `91.5 cm`.

1. Press **Clear it and start your own**.
2. Press **Add a window or door**. This is A. Enter `48` as its **Width**, and leave its **Height** at 48.
3. Add another, which is B, and enter `24` as its **Width**.

The page now shows these totals.

| Sheets to buy | Pieces to cut | Fasteners | Heaviest piece |
|-|-|-|-|
| 3 | 3 | 48 | 24 lb |

B's panel is 32 × 56 in. A's fits no sheet, so it's split into two parts of 28 × 56 in, and the **Drilling** tab says what goes behind their seam: "An upright 2×4, 48 in long, centered 24 in from the left side."

4. Beside the sheets to buy, the page says "Save plywood would save 1". Set **Seams** to **Save plywood**. A's parts become 15 7/8 × 56 in and 40 1/8 × 56 in, and the house takes 2 sheets.
5. Read the **Cutting**, **Drilling**, **Shopping** and **Weights** tabs, or press **Print the plan** for all four.
6. Once A is cut, press **Keep the current seam**, so that a later change to the house can't move it.

## What is proved, and what is only tested

Stet's prover has checked the plan for every house that can be entered, in either units and under every setting. Above all, it has proved these three promises:

- Every piece appears exactly once in the cutting diagrams, with room left for the saw blade.
- Fasteners are never farther apart than the entered spacing.
- A panel is split only when it fits no sheet in an allowed direction.

The proofs also cover the panels' sizes, the cuts, the clearance around each hole and the timber behind each seam. They start from the lengths that the page has read, and end at the plan's figures and labels. They judge timber by where it lies and a fastener by its center, and don't say that either is strong enough.

Everything else is only tested. That includes reading what you type, the drawings, the written steps, the shopping list, the weights, the warnings, saving and Undo, and that Save plywood finds any saving at all. Speed is only measured by hand, and so is the warning's being drawn before Print takes the page. Nothing checks how a printout breaks into pages.

The rest of this file is for reference. It gives each rule once, and says whether it's proved.

## The rules

A *panel* covers one opening, and is split into *parts* if it's too large. A *piece* is a whole panel or a part, as it's cut from a sheet. A plan is in *marks* of the tape, which are 1/16 in, or 1 mm in metric.

### Whether there's a plan

It's proved that there's a plan unless one of these is so:

- The overlap is less than the edge distance plus 1 in (25 mm), with both rounded up to the tape.
- A panel in equal parts can't be fastened. That is, between the corner holes of one part, no marks would keep the spacing and the clearance on both of the rows that share them.
- It would take over 500 pieces.

It's also proved that making a plan finishes without a crash, unless it runs out of memory or stack, or a count passes 64 bits. It's only tested that a panel which can't be fastened always has a seam. No other split is tried, and the message blames that seam and names the first such opening.

### Sizes and rounding

Between two marks, the sheet and the spacing round down, and all else rounds up. What you typed is kept, so switching units and back loses nothing. The direction of the face grain, which runs along a sheet's longer side, may be either way on the wall unless you say otherwise.

Proved:

- Each panel is the size of its opening and overlap, rounded up. A door's stops at the floor. The sheet and the blade are within a mark of what you entered, on the safe side.
- Whether a panel is split goes by the lengths as you entered them, in either units. So does its number of parts, and in equal parts, each piece still fits a sheet every allowed way round that it did before rounding.
- Where rounding alone would take a piece past the sheet's edge, it stops at the sheet's figure, and no overlap is then more than two marks short. So 48 × 96 in becomes 121.9 × 243.8 cm, and 44 × 48 in becomes 111.9 × 121.9 cm.
- If two marks aren't enough, the panel is rounded up, and has the fewest parts for that size. It can then have more than in the other units.

It's only tested that with a seam on a post, each side gives back just its own rounding.

### Splitting a panel

Proved:

- A panel is split when, and only when, it fits no sheet with its grain in an allowed direction. Its seams run right across it. Its parts cover it with no gap or overlap, and each fits a sheet. They're the fewest that rows and columns allow, with all of them fitting the sheet the same way round.
- If you enter a structural post and there's more than one column, a seam is on the post. A post that's too near the side to be used counts as no post.

Not proved:

- The parts start out equal, and the split is chosen by the lengths as entered. Of two splits with as few parts, one that two marks are enough for comes first, and then the one with the shortest seams, not counting one on a post.
- All copies of an opening are cut alike.

### Moving, entering and keeping seams

**Seams** starts at Equal parts. **Save plywood** moves seams so that the whole house takes fewer sheets, and under either setting, the page says how many that saves. Adding an opening can move the others' seams, so you can **keep** a panel's seams, or **enter** one yourself. Those are saved, are measured from the opening's left side and top, and stay put under either setting. The Drilling tab marks each panel whose seams were moved, entered or kept.

It's proved that all three kinds meet **the same conditions**:

- The panel keeps its size on the tape and its number of parts, and each part fits a sheet on the tape in an allowed direction.
- A seam on a post stays there, and needn't meet the conditions below. With no post, seams may turn between upright and level.
- The parts on both sides of a seam are at least the **Narrowest part** across, measured square to the seam. That's a builder's number, from 15 cm to 24 in.
- The seam has timber for 1 3/4 in to each side of it, all inside the opening.
- An upright seam makes no 2×4 shorter than 3 1/2 in (8.9 cm). It may go right against the side, which leaves no timber there to be short. A level seam may move though a post leaves one of its timbers short.
- The holes can be placed.

When seams are moved or kept, the upright ones or the level ones may stay as they are in equal parts without meeting the conditions. An entered seam has to meet them even where the equal one is.

Also proved:

- Save plywood never takes more sheets than Equal parts, and doesn't change whether there's a plan, or why not. The saving is the true difference in sheets, with entered and kept seams in both plans. If there's none, no panel changes. A panel is marked as moved just when its seams have changed.
- A seam can be entered only if the opening has no post and its panel has two parts.
- An entered seam or kept ones are used only while they meet the conditions, and are then where they were put, rounded up to the tape. Otherwise the panel is planned without them.
- Any panel whose seams move counts as having seams to keep, both before and after the move.

**A press of Keep changes no seam, nor the number of sheets.** That's checked on every press, by planning the house again, and it's proved that nothing is saved otherwise. The page would report an error instead, which no test has seen.

Not proved:

- Entered or kept seams that meet the conditions are always used, even on a panel that can't be fastened in equal parts. If both do, the entered seam comes first. While either isn't used, the opening says why.
- Equal parts can always be kept, and so can any seams that Save plywood moves.
- There's a field for an upright seam and one for a level seam, and an entry in either replaces the other, and any kept seams. While there's no plan, the fields are only there for an earlier entry or a refusal.
- One press keeps all of a panel's seams, and another releases them. Keep replaces whatever that opening had entered or kept. It fills in the field if the seam can be entered, and otherwise keeps the seams without one. A panel whose only seam is on a post has nothing to keep.
- If a press would move other openings' seams, it keeps those too, and says which. It keeps just those that would move, and after two tries at that, all that could. It leaves their fields and warnings alone, but replaces any kept seams that they weren't using. One Undo reverses it all.

### Timber

Proved:

- There's wall or timber behind every fastener, and behind the plywood from there out to its edge. So each seam is supported on both sides, along its whole length.
- Over the opening, a seam that isn't on a post has a 2×4 behind it, as does the foot of a door's panel. Uprights run the opening's full height, and a level timber is cut to fit each bay. Each is inside the opening, reaches the wall or an upright at both ends, and doesn't run through another timber or the post.
- A 2×4 is under 3 1/2 in long only if it's all that there is between a post and the side, or the panel's upright seams are those of equal parts. A panel with an entered seam has none.

Not proved:

- A 2×4 is listed as centered on its seam. If an equal seam is too near the side for that, or is on the wall, the timber goes against the side.
- Each 2×4 has a bracket at each end. One that's under 3 1/2 in is still listed, but gets no brackets, and its line says to ask the builder how to fix it. A 2×4 is listed for any span.
- A post has to be flush with the wall and at least 3 1/2 in wide, and the page asks for one that is. It's taken to be just that wide, so beside a wider one, trim the level timbers and check the marks.

### Holes

**Drilling marks** starts at Evenly spread, for new and saved houses alike. The small print under the plan says if Easy to read was used.

Proved:

- Fasteners run all the way around each piece, and none is farther from the next than the entered spacing. There's one at each corner, which never moves along its rows. Opposite rows share their marks, and have the fewest that will do. The written marks give just those holes.
- Each hole has its *clearance*. An anchor's center is at least 1 in (25 mm) from the opening, measured straight to the corner if that's nearest. A screw's is at least 3/4 in (19 mm) from every edge and end of one timber or post.
- Anchors are the entered edge distance from the panel's edge. Where an overlap is short, they move out by up to two marks if they must, to keep their clearance. The fasteners along a seam or the floor are 3/4 in from it, so that both rows land on the timber.
- **Evenly spread** makes a row's gaps equal, to within a mark, unless a hole would then lose its clearance.
- **Easy to read** moves each mark between a row's corners to the nearest half inch or whole centimeter from the part's own left or top edge, and from halfway to the higher. It changes nothing else: not the number of holes, the panels, seams, timber, sheets or saving, nor whether there's a plan.
- The spacing and the clearances come first. As many of a row's marks are rounded as they allow, and the rest stay where Evenly spread has them, without trying the next nearest figure. So a row with no slack, such as 3/4, 12 3/4 and 24 3/4 at a spacing of 12 in, stays as it is.

Not proved:

- A row whose holes have moved for their clearance is about even.
- Where either of two neighbors can be rounded, but not both, the later one is.
- The drawings and the shopping list give the same holes as the written marks. One that's over the opening counts as a screw, and any other as an anchor.

### Cutting and buying

Proved:

- The sheets hold every piece exactly once, and nothing else. No sheet is empty. Each piece has its own label: B2 is the second copy of opening B, and B2a is its first part.
- Each piece lies within its sheet, at its true size and with its grain in an allowed direction. Any two are at least a blade apart, and no cut takes wood from a piece.
- Each cut goes from edge to edge of a board that the cuts before it left loose, and after the last one every piece is free.

Not proved:

- Factory edges are used as they come, so a panel as wide as a sheet needs no room for the blade.
- Anchors, screws and washers get 10% extra. Sheets and timber get none.
- Weights use typical densities for dry plywood, and are rounded up. A piece over 50 lb is marked for two people.

### Entries and warnings

The proofs rely on two checks that are made as the page runs. A length that's typed or loaded is checked against its limits, and a saved house against two openings sharing a letter. The rest of this section is only tested.

- A length that's implausible is refused, as is one that could be read two ways, such as `6 ft.8 in`, and a count that isn't from 1 to 99. The field keeps what was typed, and the page says what it takes and what's still in use.
- The plan, the printout and the copied list begin with a warning that lists each such field, and any post or entered or kept seams that can't be used. Printing is still allowed.
- A refusal and its warning outlast changes to other lengths, and a post's or a seam's field stays on the page for as long as it refuses an entry. Reloading or removing the opening drops a refusal. Switching units drops a refused length, but not a refused count.
- One press takes what's being typed, and does its button's job. Until then, that text isn't in the plan, or in a printout that the browser makes.
- Removing an opening doesn't change the others' letters. Undo doesn't outlast a reload.

## Limits

- The number of sheets is the best of 27 rules of thumb. It's always enough, but may not be the fewest possible.
- Save plywood may not find the fewest sheets either. Its search stops after a fixed amount of work, and in a very large house it can leave some seams moved that needn't be.
- That search runs under both settings. In Chromium, a change took 0.2 to 0.6 s for 40 openings, and up to 1.1 s for 500 pieces. A press of Keep plans the house once more than that, and up to four times more if it has to keep other seams.
- Pieces that only just share a sheet may need another in the other units, since they and the blade round up.
- Moved, entered and kept seams go by the tape, so the other units may differ. So does Easy to read, so drill a replacement shutter in the same units. A mark that has to stay can still be in sixteenths or millimeters.
- The anchors on the two sides of a seam are 1 1/2 in apart. Nothing sets a least distance between fasteners.

## The code

site/src/rules has the rules, with no vars or views. site/src/state.stet keeps the house and its history, and site/src/views draws it. Each file's tests are beside it.

To read the claims, start with `make_plan`, `saving_does_no_harm` and `marking_changes_only_holes`, in site/src/rules/plan.stet. soundness.stet says what they ask of a panel, and sheet.stet what they ask of a sheet.

search.stet only proposes seams, and moving.stet checks each one. The code calls an entered seam or kept ones a *pin*. design.stet tries an opening's pins, and keeping.stet works out what a press of Keep pins. easy_marks.stet rounds the marks of a plan that's otherwise finished.

What isn't proved is tested by examples, and in these ways:

- Save plywood is compared, for a single opening, with a seam entered at each whole inch. Keep is tried on generated panels, and on generated houses that grow after a seam is kept.
- For generated houses, a model of someone with a saw follows the written steps and checks which pieces each one frees, and does so once on the page's own text. Another model puts up each shutter, and tallies the shopping list, which is also compared under the two Drilling marks settings.
- The words for each timber and post are read back for generated openings. Generated rows of holes are compared with the most even one that a search can find.
- Every figure up to the largest panel is written and read back, in both units. Feet and inches are tried with many kinds of punctuation between them.
- Page tests read back the figures and the drawings' coordinates. They try every field that can refuse an entry, and a change to every other length while it does. They try a press straight after typing on several buttons, by mouse and by touch.

The page uses Stet's look, data_table, tabs, toasts, tooltips, icons and undo. It leaves these parts:

- tabs for the fields, since the builder's numbers and the openings are wanted in sight together. The numbers come first, and a bar under the column scrolls to the rest.
- dialog, since Undo reverses a removal, and so nothing asks "Are you sure?"
- data_table's grid for the openings, since each has fields with their own messages, and some have a field for a post.
- sortable, since openings stay in the order of their letters.
- zoomable, since each diagram is shown whole, and its measurements are written out beside it.
- menus and combobox, since each choice has only a few options, which a plain select holds.
