# Plywood for Storm Shutters

A web page that turns the sizes of your windows and doors into labeled plywood panels, cutting diagrams, drilling marks and one shopping list. It has no server, and keeps your house in your browser.

1. Clear the example, and add each opening. Write sizes as you like: `36 1/2`, `3' 6"`, `91.5 cm`.
2. Enter your builder's overlap and fastener spacing, and the size of the sheets on sale.
3. Read the **Cutting**, **Drilling**, **Shopping** and **Weights** tabs, or print them all.

It counts materials, and doesn't say what wind they'll stand. The numbers that it starts with are only examples.

It's written in Stet, whose pages are experimental, and has only been tried in Chromium.

    stet run --watch                  # serves the page
    stet prove --thorough             # proves the claims
    stet test --thorough --scripts    # runs the tests, which need Chromium
    stet release                      # writes the site to site/dist

## The rules that it keeps

- Every panel appears exactly once in the cutting diagrams, with room left for the saw blade.
- Every cut runs from edge to edge of the board that's being cut.
- Fasteners are never farther apart than the entered spacing.
- A panel is split only when it fits no sheet in an allowed direction, and each seam is supported.

### Proved, for every plan that's made

The claims on `make_plan`, in site/src/rules/plan.stet, are the place to start.

- Each opening has a panel the size of the opening and its overlap, rounded up to the tape.
- A panel is in one piece when, and only when, it fits a sheet with its grain in an allowed direction. Each piece of a split panel fits too.
- The sheets hold each piece of each copy of each panel exactly once, and nothing else. No sheet is empty.
- Each piece lies within its sheet, at its true size and with its grain in an allowed direction. Any two are at least a blade apart, and no cut takes wood from a piece.
- Fasteners run all the way around each piece, near its edges and with one at each corner. None is farther from the next than the entered spacing.
- `spread`, which places the fasteners along each side, uses as few as it can, and its gaps differ by at most one mark of the tape.
- No panel is planned if the edge distance is as large as the overlap, which would put the anchors over the opening.

### Only tested

- That a plan is made at all, without a panic, for entries that are valid.
- That making the cuts in order, each right through a loose board, frees every piece. A model of a saw replays them for generated lists of pieces.
- That a split panel's pieces add up to the panel, and that every fastener has wall or timber behind it. These use generated openings and settings.
- Reading and writing lengths, the labels, the weights, the shopping list and the wording of the steps.
- All that the page draws, and its fields, saving and Undo. Page tests read back the figures and the drawings' coordinates. How a printout breaks into pages isn't tested.

The number of sheets is the best of 27 rules of thumb. It's always enough, but may not be the fewest possible.

## What it decides, where the brief is silent

- **Rounding.** A plan is in sixteenths of an inch, or in millimeters. Between two marks, the sheet and the spacing round down, and all else rounds up. What you typed is kept, so switching units and back loses nothing. Whether a panel is split goes by what you typed. If rounding up would take it past the sheet's edge, it stops there.
- **Direction** is that of the face grain, which runs along a sheet's longer side. It may run either way on the wall, unless you say otherwise.
- **Seams.** An oversized panel is split into the fewest equal pieces, and then for the least timber. If you enter a structural post, a panel that's split across its width has a seam on it. Any other seam gets a 2×4 inside the opening, with a bracket at each end. Screws are 3/4 in from a seam, so that both rows land on the timber.
- **A door's** panel stops at the floor, where it's screwed to a 2×4.
- **Factory edges** are used as they come, so a panel as wide as a sheet needs no room for the blade.
- **Spares.** Anchors, screws and washers get 10% extra. Sheets and timber get none.
- **Weights** use typical densities for dry plywood, and are rounded up. A piece over 50 lb is marked for two people.
- **Labels.** B2 is the second copy of opening B, and B2a is its first part. Removing an opening doesn't change the others' letters.
- **Limits.** A length that's implausible is refused, and its field says what it takes and what's still in use. A plan has at most 500 pieces.

## The code

site/src/rules has the rules, with no vars or views. site/src/state.stet keeps the job and its history, and site/src/views draws it. Each file's tests are beside it.

The page uses Stet's look, data_table, tabs, toasts, tooltips, icons and undo. It leaves these parts:

- dialog, since Undo reverses a removal, and so nothing asks "Are you sure?"
- data_table's grid for the openings, since each has fields with their own messages, and some have a field for a post.
- sortable, since openings stay in the order of their letters.
- zoomable, since each diagram is shown whole, and its measurements are written out beside it.
- menus and combobox, since each choice has only a few options, which a plain select holds.
