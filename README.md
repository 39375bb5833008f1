# How Thick Is the Bundle

A wire harness calculator that runs in the browser, in English and Mexican Spanish. Lay out a harness's branches, and enter how many wires of each outside diameter go from one to another. The page packs the wires that run through each branch into a round bundle, and draws the selected one beside the usual estimate from area alone. It then chooses a sleeve from your size list, or takes your pick, chooses a grommet, works out the spiral tape, counts the spare wires that would fit, and adds up the parts to order.

An entry counts when you press Enter, leave its field or the page, or print. The size lists start as made-up examples, so edit them or paste your own from a spreadsheet. Your work stays in the browser, and you can undo a change, save the harness as a file, or print it.

    stet run --watch    # serves it at http://127.0.0.1:8080
    stet prove          # proves the claims
    stet test           # runs the tests, which need Node 22.15 or later and Chromium
                        # with --scripts, it checks paper, speed, taps and downloads too
    stet release        # writes a static site to site/dist

It's written in Stet, whose pages are experimental. It has only been tried in Chromium.

## The rules

The owner has settled these:

- **Spares move no wire.** The wires stay as drawn, in the middle of the sleeve, so the count is low, and "No room" doesn't mean that a larger sleeve is needed. The example has "No room" for a 2.1 mm spare, yet with seven more such wires entered it keeps its sleeve.
- **Entering the spares packs the bundle again,** and that can come out wider than they were drawn. The card warns you, and names the part, if entering exactly the counted spares would make the chosen sleeve stop fitting, or the chosen grommet stop sealing on the tape. It then doesn't say that more may fit. It doesn't try any other number of spares, or any other branch, and gives no warning where they'd make over 500 wires. All the other rules for spares are about them as drawn.
- **The tape's width and overlap are measured along the branch,** as its card says. Real tape lies at a slant, so it covers a little more of the branch than its width: 19.37 mm for the example's 19 mm. At exactly 50% overlap, that leaves a thin strip with a third layer, which the sleeve makes no allowance for.
- **A harness has 1 to 40 branches.** The first is the trunk, and every other leaves from the far end of another, never in a loop. The size lists are shared, and all else belongs to one branch. A new branch has the length and settings of the one that it leaves from, but no name, wires, grommet or pick.
- **A branch is removed with its own rows,** unless it's the trunk, another leaves from it, or another's row goes to it.
- **A new row of wires, sleeves or grommets comes into view,** however long or sorted the list, and what you type next replaces what's in its first field.
- **A click, a double click or a double tap removes just the one thing that you chose.**
- **A row's wires run through the branch where it's entered, the one that it goes to, and every one between.** Two branches that leave from the same one meet directly, so a wire between them doesn't enter that one. A row is only edited or cleared where it was entered.
- **A branch's bundle is all the wires that run through it.** One of over 500 wires has no answers, and the others keep theirs. Spares are counted for one branch alone.
- **A sleeve or a grommet that's switched off** isn't chosen, drawn or ordered, and doesn't limit the spares. Without a sleeve, the grommet sits on the tape, and spares are counted as when none fits. Its settings are kept.
- **A branch's sleeve is "Automatic", or your pick from the list.** The drawing, fill, grommet, spares, verdicts and parts follow a pick, and the overview and the printout mark it. It's one Undo step, is saved with the harness, and stays while you edit or switch the sleeve off. It moves no wire, and changes no other branch's answers.
- **A sleeve that doesn't fit can't be picked.** A pick that stops fitting is kept and called "Too narrow" or "Too full", and until it fits again the branch is treated as when none fits: no sleeve is drawn or ordered, and the parts are incomplete. Spares are still counted beside it, in the bundle's own gaps and with no fill limit.
- **A pick follows its row** when you edit or sort the list, and removing the row puts its branches back on "Automatic" in the same step. If you paste a new list, or "Keep my lists" sets aside a file's different ones, it passes to the first row with the same part number, even if only the grommets differ. If there's none, or the number is blank, it's "Automatic", and a message names those branches.
- **A pasted list's first line is skipped as a heading if it has no digits.** Any other line that can't be read refuses the whole list.
- **Spaces around anything that you paste or type are ignored,** no-break spaces too.
- **The parts to order are the sum of the branches' answers.** The list says that it's incomplete, and names the branches, if any has too many wires, or needs a part and gets none. Their other answers still count. A branch with no wires adds nothing.
- **A file has the whole harness,** and is refused if it has a loop, a route to a missing branch, or a pick that its own list lacks. An older file, or older work that's kept in the browser, opens on "Automatic". If it's from before there were harnesses, it's the only branch, with both parts on.
- **The size lists go with a harness's file,** but you're asked before they replace lists that you've edited.
- **You're asked before a file replaces a harness that's in no file.** That's whenever your branches differ from the example's, from the file's, and from those that you last saved or opened as a file in this browser. It would be replaced in every tab. If the question about the lists is due too, that carries the warning.
- **A diameter has one color throughout the harness,** and no other has that color, while there are up to twelve. A row with a quantity of 0 takes a color too.
- **Fill** is the area of the wires, with their insulation and without the tape, over the area of the sleeve's bore. A fill that's exactly at the limit isn't under it, and is refused.
- **The tape is on the wires,** and the sleeve has to clear the tape. The grommet sits on the sleeve, or on the tape if you say so.
- **The estimate** is 1.2 × √Σd², and you can change the factor.
- **The fill limit is the only margin.** The drawing is of straight, round wires pulled tight, and a real bundle is looser.

These are proved, for any calculation that finishes. The proofs cover the calculations. That the page hands them what you entered, and shows their answers, is only tested.

Branches and their wires:

- Of each diameter, a branch's bundle has exactly as many wires as are routed through it. It has the packing, sleeve, grommet and tape that those rows would get by themselves, whatever was packed before. It has no answers exactly when it has no wires, or over 500.
- A wire's route includes its two ends, and has no break where branches meet.
- Adding or editing a branch changes nothing that was entered in another. A new one has the settings of the one that it leaves from, with no name, wires, grommet or pick.
- Removing a branch removes only it and its own rows. If that's refused, the reason given is true.

The packing:

- It has exactly the wires entered, no two overlap, and all are inside the bundle's diameter. A circle with the same center that's 0.01 mm smaller would cut one. The search itself isn't proved. Each layout that it proposes is checked on every call, and if none passed, the wires would be laid in a row.
- The same wires give the same packing, however they're ordered or split into rows.

Sleeves and grommets:

- A sleeve is said to fit exactly when it encloses the bundle and its tape, and is under the fill limit. Picked or not, a branch never gets one that doesn't fit. The fill that's given is the true one, rounded down to 0.1%.
- On "Automatic", a branch whose sleeve is switched on gets the narrowest in your list that fits, and "None fits" means that none does. The bore that's then suggested is the least that would fit, if that's within the 2000 mm that can be entered.
- A branch with a pick gets that sleeve exactly when it's switched on and fits, and never gets another. Picking moves no wire in any branch, and changes no other branch's sleeve, grommet or tape.
- Editing the lists changes nothing that was entered in a branch, except that removing a picked row puts its branches on "Automatic". A pick knows its row by a hidden id, and that no two rows share one is only tested.
- When the list of sleeves is replaced, each pick passes to the first row with exactly its part number, apart from spaces around it, even if that row has another bore. If there's none, or the number is blank, it's "Automatic". Nothing else that was entered in a branch changes. The branches to name in the message are exactly those that had a pick, and now have none.
- A grommet is chosen exactly when it's switched on, and one in your list has a range that includes what it sits on: the chosen sleeve's outside, or the taped bundle. Of those, it's the one whose range ends lowest.
- If two parts tie, the one that was entered or pasted first is chosen, however you've sorted the table. The reason given for refusing a part is true.

Tape, with its width measured along the branch:

- The thickness allowed for it covers every layer that can lie on one spot, on both sides of the bundle. It's no more than that, if the branch is long enough for all the layers.
- Its pitch is exactly as in the formula below. Its turns reach the end of the branch, and one fewer wouldn't. Its length is at least what the formula gives for them, with π as 355/113, and is over by less than 1 cm plus 0.2 microns a turn.

Spares, as they're drawn:

- They're of the diameter that you entered, move no wire, and overlap no wire or each other. With "In the gaps only", or with no sleeve, the bundle doesn't grow.
- With all of them added where they're drawn, the chosen sleeve still fits, and the chosen grommet still seals. A pick that doesn't fit isn't chosen, so its fill limit doesn't hold them back.
- With the same sleeve and fill limit, more room never gives fewer. So "Up to the sleeve" never gives fewer than "In the gaps only".
- "Another would reach the fill limit" is true whenever it's given as the reason.

Spares, if you enter them:

- If there's no warning, and they make no more than 500 wires, then with exactly that count entered the chosen sleeve still fits and the chosen grommet still seals, however the rows are split. A grommet that's on the sleeve is judged on that same sleeve, though "Automatic" may then find a narrower one.
- A warning names exactly the parts that would be lost. There's none if there are no spares, or they'd make over 500 wires.
- "More may fit this sleeve if you enter them" is added exactly when there's no warning, a sleeve is chosen, and one more spare than the count would be under its fill limit. It's no promise that one does fit.

The parts to order:

- The amount of each sleeve, grommet and tape is exactly the sum of the branches' answers. No row of your lists, or size of tape, has two lines. Rows that share a part number aren't added together.
- The branches that are named as incomplete are exactly those that have too many wires, or need a part and get none. If none is named, each branch with wires has the sleeve and the grommet that it needs on the list.

Opening a file:

- It never replaces your branches without your agreeing, unless they're the example's, the file's, or those that were last in a file. You're warned exactly when they're none of those. Remembering the last file, and telling whether two picks are of the same part, are only tested.
- It never replaces size lists that you've edited, unless you choose that. You're asked about them exactly when your lists differ both from the example's and from the file's, in a part number, a size or the order.
- Your choice covers both lists, and all else comes from the file. If you keep different lists, its picks pass on by part number, even if only the grommets differ.

These are checked on every call, by a check that's proved:

- A harness has 1 to 40 branches that all lead back to the trunk, each row goes to one of them, and each pick is of a row in the list. A change, a file or kept work that would break that is refused.
- "No gap is left for another" and "The grommet has no room for another" are only given if no wire 0.01 mm thicker than a spare could be centered on any micron of the space allowed, which is a circle around the bundle's center. A tighter gap may be missed, such as the one of exactly 4 mm beside two 6 mm wires. If the search missed a wider one, the page would say "At least" instead.

These are only tested:

- That a route is the shortest way between its ends, and that each row is listed in just the branches on it. The tests compare generated harnesses with a plain search.
- That a branch can be added until there are 40, and moved wherever that makes no loop.
- The order of the parts' lines, and that there's none for a part that isn't used.
- That with 40 branches of 100 wires, selecting one, picking its sleeve or changing a setting takes under a second. test/large_harness.mjs times that, at 0.1 to 0.5 s. Most of that goes to packing the selected branch with its spares. The slowest case found takes about a second: 300 spares of 0.1 mm among a hundred 50 mm wires.
- That the packing is compact. It's within 3% of the best known diameter in seven cases, and isn't always the tightest possible. So one wire fewer can come out about 1% wider: ninety 2 mm wires are 21.37 mm, and ninety-one are 21.15 mm.
- That the calculation finishes without a panic, and that the search finds the gaps, so that "At least" only shows at 300. The count of spares is one that can be reached, and a cleverer placing may fit more.
- The estimate's formula, and the percentage of its circle that the bundle fills.
- That the page hands what you entered to `survey.of`, `Plan.of`, `entering.advice`, `Order.of` and `opening.open`, and shows their answers in the right words. No proof covers state.stet or the views. Page tests read the figures and the drawn circles back, and compare the browser's packing of the example with one made outside it.
- That a file either opens with every setting that's written in it, or is refused and changes nothing. The tests save generated harnesses, and delete, blank or add a name at every place in one harness's file and in generated older ones.
- That only sleeves that fit are offered for picking, that a pick is marked, and that it keeps its sleeve through a paste, a reload or a file.
- That a double click or tap on any button that removes does what one click does. test/double_tap.mjs tries that while the page is busy.
- Entering, adding a row, pasting, saving and undoing, and that up to twelve wire sizes each get a color of their own, which is the same in every branch.
- That from 320 pixels wide, no list scrolls sideways or cuts off a figure, and the zoom buttons keep clear of the drawing and its key. A name or a part number that's longer than its field scrolls within it, or in "Goes to" ends in "…".
- That the printout has the answers, their settings, every row of wires and the whole drawing, with no entry cut off. A lone branch's drawing is on the first sheet, and the example fits on that. With several, the overview and the parts come first. Its drawings are on white, with dark figures and outlines. test/printout.mjs checks the example's colors, and counts its sheets in a real PDF. The other tests apply the print styles, and don't see page breaks.

## Other things that you'd notice

- A branch has up to 500 wires, from 0.1 to 50 mm. Sizes are in hundredths of a millimeter.
- The page waits while it packs each bundle whose wires have changed, and packs them all when it opens. For 40 different bundles, that takes about 4 s with 100 wires each, and 9 s with 500. It also packs the selected branch with its spares, whenever either changes.
- A new branch gets the lowest number that's free, and keeps it. "Leaves from" doesn't offer a branch that would make a loop. A row with a quantity of 0 still keeps the branch that it goes to from being removed.
- Removing a branch selects the one that it left from. Opening a file, a reload or a change of language selects the trunk, and so does an Undo that takes away the selected branch.
- A button that removes ignores a tap that comes within half a second of another on the same spot.
- A branch whose rows were all entered elsewhere says so in one line, in place of its own list.
- "Sleeve choice" lists the sleeves in the order that they were entered or pasted, however you've sorted the table, and "the first row" goes by that order too. Part numbers have to match exactly, capitals included, but for spaces around them.
- While a branch has no wires, or too many, any sleeve can be picked, and the overview shows none.
- Colors go to the diameters in the order that they're listed in the harness. With over twelve, each branch colors its own diameters, so that those can still be told apart.
- A list shows no verdicts for a part that's switched off.
- A saved file is named after the trunk, or the first 200 bytes of its name.
- The bundle's diameter is rounded up, and wires are kept about a micron apart. So seven 2 mm wires are 6.01 mm across.
- Tape moves along by *pitch* = width × (1 − overlap) at each turn, which takes √((πD)² + pitch²). D is measured over the tape, and the turns and the total are rounded up.
- Spares are drawn only if you ask. Counting stops at 300. If no sleeve fits, they're counted in the bundle's own gaps, with no fill limit.
- On a screen up to 768 pixels wide, each branch, row of wires, sleeve and grommet is a card with labeled figures.
- A printout has the whole drawing, even if you've zoomed in. With several branches, the selected one starts a new sheet. A lone branch prints without the overview and the parts.
- When opening a file asks you something, Cancel, Escape or a reload changes nothing. One Undo reverses any other answer, even one that left everything as it was. If another tab's work makes more of the question due meanwhile, you're asked again.
- A harness counts as saved once you choose "Save file", since the page can't see whether the browser then keeps the download. After "Keep my lists", it counts as opened with the picks that it then has.
- In comparing branches, a pick goes by its part number, and by its sizes too if that's blank or shared.
- A file is refused before any question, and changes nothing, if it lacks anything that "Save file" writes or has a name that it never writes there. The message gives one such name, an unknown one before a missing one. A `null` is refused as missing. A branch on "Automatic" is written with no `picked_sleeve`, so that name may be left out. Work that's kept in the browser isn't held to that.
- Undo's history is lost at a reload, at a change of language, or when another tab saves.

## The code

In site/src, rules/ has the harness, the calculations and their claims, search/ proposes layouts and gaps for the rules to check, and views/ draws the page from state.stet. The lemmas that the claims need are in rules/proofs/ and search/proofs/. The English is in words.stet, and the Spanish is in site/catalogs.

The page uses Stet's look, data_table, nesting, zoomable, undo, dialog, toasts, uploads and icons. It leaves data_table's grid, since rows this short are quicker to edit as plain fields, tree_view, since the overview needs columns and has to print every row, combobox, since a plain select suits a short list of sleeves and a phone, and tabs, so that a change and its effects show together.
