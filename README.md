# Plywood for Storm Shutters

A web page that turns the sizes of your windows and doors into labeled plywood panels, cutting diagrams, drilling marks and one shopping list. It has no server, and keeps your house in your browser.

1. Clear the example, and add each opening. Write sizes as you like: `36 1/2`, `3' 6"`, `91.5 cm`.
2. Enter your builder's overlap and fastener spacing, and the size of the sheets on sale.
3. Read the **Cutting**, **Drilling**, **Shopping** and **Weights** tabs, or print them all.

It counts materials, and doesn't say what wind they'll stand. The numbers that it starts with are only examples.

It's written in Stet, whose pages are experimental, and has only been tried in Chromium.

    stet run --watch                  # serves the page
    stet prove --thorough             # proves the claims
    stet test --thorough --scripts    # runs the tests, which need Chromium
    stet release                      # writes the site to site/dist

## Open questions for the owner

1. **How near the opening's edge may a fastener be?** The plan only keeps wall or timber behind its center. An overlap of 1 1/16 in, with a 1 in edge distance, puts every anchor 1/16 in from the edge of the masonry. Along a seam or the floor, one can land right on the joint between wall and timber, as on a 36 in door with 6 in of overlap, a 2 in edge distance and 4 in spacing. Where a seam meets the wall, two anchors are 1 1/2 in apart. A builder's least distance would settle these, but would refuse some jobs and make some gaps uneven.
2. **May rounding cost plywood?** Sizes that were entered in inches can take more when they're planned in metric. Two 36 × 40 in windows take one sheet in inches and two in metric, and an 80 × 96 in panel has two parts in inches and three in metric. It never buys too little. The alternative is to let those parts come out up to two marks short, as a panel that fills a sheet does.
3. **Should a refused entry stop the printout?** The field says which length is still in use, but the plan can be printed with that length, and the paper has no warning.
4. **Should Undo outlast a reload?** It doesn't, so a house is gone for good after "Remove all" and a reload. The alternative is to ask first, or to save the history.
5. **Is a 2×4 enough for any span?** It's listed at any length, up to the 30 ft of the largest opening. The page only says to show the plan to a builder.

## The rules that it keeps

- Every panel appears exactly once in the cutting diagrams, with room left for the saw blade.
- Every cut runs from edge to edge of the board that's being cut.
- Fasteners are never farther apart than the entered spacing.
- A panel is split only when it fits no sheet in an allowed direction, and each seam is supported.

### Proved, for every job that can be entered

The claims on `make_plan`, in site/src/rules/plan.stet, are the place to start. soundness.stet says what they ask of a panel, and sheet.stet what they ask of a sheet.

- **There's a plan,** unless the anchors would miss the wall or it would take over 500 pieces. Anchors miss if the edge distance is as large as the overlap, and don't if it's a mark of the tape less.
- **Size.** Each opening has a panel the size of the opening and its overlap, rounded up to the tape. The one exception is under Rounding, below. The sheet and the blade are within a mark of what was entered, on the safe side.
- **Splitting.** A panel is in one piece when, and only when, it fits a sheet with its grain in an allowed direction. That goes by the lengths as they were entered, in either units. A split panel's parts cover it with no gap or overlap, and each fits a sheet. There are as few as rows and columns allow, if all are to fit the sheet the same way round. If there's more than one column, that count allows for a seam on any post.
- **Support.** Every fastener has wall or timber behind it, and so does the plywood from there out to the edge. So each seam is supported on both sides, along its whole length. Each timber is inside the opening, reaches the wall or an upright at both ends, and doesn't run through another timber or the post.
- **Exactly once.** The sheets hold each part of each copy of each panel exactly once, and nothing else. No two pieces share a label, and each label reads back as its opening, copy and part. No sheet is empty.
- **Room for the blade.** Each piece lies within its sheet, at its true size and with its grain in an allowed direction. Any two are at least a blade apart, and no cut takes wood from a piece.
- **Edge to edge.** Each cut goes right through a board that the cuts before it left loose, and after the last one every piece is free.
- **Spacing.** Fasteners run all the way around each piece, with one at each corner, and none is farther from the next than the entered spacing. The written drilling marks give just those holes. Each side has as few as it can, and its gaps differ by at most a mark.
- **Edge distance.** Anchors are the entered distance from the panel's edge, rounded up, with the same exception. The fasteners along a seam or the floor are 3/4 in from it, rounded up.

### Where the proofs stop

- They start from the lengths that the page has read, and end at a plan in marks of the tape. They don't reach any drawing, or any text but the labels.
- Making a plan is proved to end without a panic, apart from a count that passes 64 bits or a stack that runs out while spelling a label. Running out of memory isn't covered.
- How many parts a split panel has is judged on its rounded size.
- Timber is judged by where it lies, and a fastener by its center. Nothing says that either is strong enough. A post is taken to be 3 1/2 in wide, and the page asks for one that is.

### Only tested

- The written steps, and which pieces each one frees. A model of someone with a saw follows their words, for generated jobs on any size of sheet, and once on the page's own text.
- The words for each timber and post, which are read back for generated openings.
- The shopping list, and which fasteners are anchors and which are screws. A model puts up each shutter of a generated job, and tallies what that takes. Spares are tested by examples.
- Reading and writing lengths. Every figure up to the largest panel is read back, in both units. Feet and inches are tried with many kinds of punctuation between them.
- The weights, that a split panel's parts are equal, and the choice of the split with the shortest seams. These have examples.
- All that the page draws, and its fields, saving and Undo. Page tests read back the figures and the drawings' coordinates. How a printout breaks into pages isn't tested.

### Checked as it runs

A length that's typed or loaded is checked against its limits, and a saved job against two openings sharing a letter. The proofs rely on both.

The number of sheets is the best of 27 rules of thumb. It's always enough, but may not be the fewest possible.

## What it decides, where the brief is silent

- **Rounding.** A plan is in marks of the tape, which are sixteenths of an inch or millimeters. Between two marks, the sheet and the spacing round down, and all else rounds up. What you typed is kept, so switching units and back loses nothing.
  - Rounding never splits a panel that fits. If it would take one past the sheet's edge, that side stops there and isn't cut, so 48 × 96 in becomes 121.9 × 243.8 cm. Its overlap can then read up to two marks short. If that would put the anchors on the opening, they move out by up to two marks.
  - Rounding can still cost a sheet, or give a panel that's split anyway more parts. See the second open question.
- **Direction** is that of the face grain, which runs along a sheet's longer side. It may run either way on the wall, unless you say otherwise.
- **Seams.** An oversized panel is split into the fewest equal pieces, and then for the shortest seams, not counting one on a post. If you enter a structural post, a panel that's split across its width has a seam on it. The post has to be flush with the wall and at least 3 1/2 in wide, and a wider one leaves the level timbers beside it to be trimmed. Any other seam gets a 2×4 inside the opening, with a bracket at each end. If the seam is too near the side for that, or is on the wall, the timber goes against the side. Uprights run the opening's full height, and a level timber is cut to fit each bay between them. Screws are 3/4 in from a seam, so that both rows land on the timber.
- **A door's** panel stops at the floor, where it's screwed to a 2×4 in each bay.
- **Factory edges** are used as they come, so a panel as wide as a sheet needs no room for the blade.
- **Spares.** Anchors, screws and washers get 10% extra. Sheets and timber get none.
- **Weights** use typical densities for dry plywood, and are rounded up. A piece over 50 lb is marked for two people.
- **Labels.** B2 is the second copy of opening B, and B2a is its first part. Removing an opening doesn't change the others' letters.
- **Limits.** A length that's implausible is refused, as is one that could be read two ways, such as `6 ft.8 in`. Its field says what it takes and what's still in use. A plan has at most 500 pieces.

## The code

site/src/rules has the rules, with no vars or views. site/src/state.stet keeps the job and its history, and site/src/views draws it. Each file's tests are beside it.

The page uses Stet's look, data_table, tabs, toasts, tooltips, icons and undo. It leaves these parts:

- dialog, since Undo reverses a removal, and so nothing asks "Are you sure?"
- data_table's grid for the openings, since each has fields with their own messages, and some have a field for a post.
- sortable, since openings stay in the order of their letters.
- zoomable, since each diagram is shown whole, and its measurements are written out beside it.
- menus and combobox, since each choice has only a few options, which a plain select holds.
