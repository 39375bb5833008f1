# How Thick Is the Bundle

A wire harness calculator that runs in the browser, in English and Mexican Spanish. Enter how many wires of each outside diameter run through a branch. The page packs them into a round bundle, and draws it beside the usual estimate from area alone. It then chooses a sleeve and a grommet from your size lists, works out the spiral tape, and counts the spare wires that would fit.

An entry counts when you press Enter or leave its field. The size lists start as made-up examples, so edit them or paste your own from a spreadsheet. Your work stays in the browser, and you can undo a change, save the branch as a file, or print it.

    stet run --watch    # serves it at http://127.0.0.1:8080
    stet prove          # proves the claims
    stet test           # runs the tests, which need Node 22.15 or later and Chromium
    stet release        # writes a static site to site/dist

It's written in Stet, whose pages are experimental. It has only been tried in Chromium.

## Open questions

The brief leaves these open, and this is what the page does for now.

- **What is fill?** It's the area of the wires, with their insulation and without the tape, over the area of the sleeve's bore. A fill that's exactly at the limit isn't under it, and is refused.
- **What goes over what?** The tape is on the wires, and the sleeve has to clear the tape. The grommet sits on the sleeve, or on the tape if you say so.
- **Which estimate is the usual one?** It's 1.2 × √Σd², and you can change the factor.
- **Is there an allowance for loose assembly?** No. The drawing is of straight, round wires pulled tight, and a real bundle is looser. The fill limit is the only margin.

## The rules

These are proved, for any calculation that finishes:

- The packing has exactly the wires entered, no two overlap, and all are inside the bundle's diameter. A circle with the same center that's 0.01 mm smaller would cut one. The search itself isn't proved. Each layout that it proposes is checked on every call, and if none passed, the wires would be laid in a row.
- The same wires give the same packing, however they're ordered or split into rows.
- A sleeve is said to fit exactly when it encloses the bundle and the allowance for tape, and is under the fill limit. The narrowest that fits is chosen.
- A grommet is chosen exactly when some grommet's range includes the diameter that it's given. Of those, it's one whose range ends lowest.
- Spares move no wire, and overlap no wire or each other. With all of them added, the chosen sleeve still fits, and the chosen grommet isn't too tight.
- At the tape's pitch, its turns reach the end of the branch, and one fewer wouldn't. Its length is at least that of the branch, and of that many rings around the bundle, with π as 3.14159.

These are only tested:

- That the packing is compact. It's within 3% of the best known diameter in seven cases, and isn't always the tightest possible.
- That the search finishes without a panic, and that it finds the gaps. The count of spares is one that can be reached, and a cleverer placing may fit more.
- The tape's pitch, its layers' thickness and its exact length, the estimate, the percentages shown, and the bore that's suggested when no sleeve fits.
- That the right lists and settings reach those rules, and that the page shows their answers. Page tests read the figures and the drawn circles back.
- Entering, pasting, saving, opening and undoing. The printout has only been looked at.

## Other things that you'd notice

- A branch has up to 500 wires, from 0.1 to 50 mm. Sizes are in hundredths of a millimeter.
- The bundle's diameter is rounded up, and wires are kept about a micron apart. So seven 2 mm wires are 6.01 mm across.
- Tape moves along by *pitch* = width × (1 − overlap) at each turn, which takes √((πD)² + pitch²). D is measured over the tape, and the turns and the total are rounded up.
- Spares are drawn only if you ask. Counting stops at 300. If no sleeve fits, they're counted in the bundle's own gaps, with no fill limit.
- If two parts tie, the one that was listed first is chosen.
- Opening a file replaces the size lists too. Undo's history is lost at a reload, or when another tab saves.

## The code

In site/src, rules/ has the calculations and their claims, search/ has the unproved search for layouts and gaps, and views/ draws the page from state.stet. The English is in words.stet, and the Spanish is in site/catalogs.

The page uses Stet's look, data_table, zoomable, undo, dialog, toasts, uploads and icons. It leaves data_table's grid, since rows this short are quicker to edit as plain fields, and tabs, so that a change and its effects show together.
