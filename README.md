# How Thick Is the Bundle

This is a calculator for engineers who design wire harnesses. You lay out a harness's branches, and enter how many wires of each outside diameter go from one to another. The page packs each branch's wires into a round bundle, and draws it beside the usual estimate from area alone. It chooses a sleeve and a grommet from your size lists, works out the spiral tape, counts the spare wires that would fit, and adds up the parts to order.

It runs in the browser with no server, in English and Mexican Spanish, and has only been tried in Chromium. It's written in Stet, whose pages are experimental.

## Running it

You need Stet, Node 22.15 or later and, for the tests, Chromium.

    stet run --watch       # serves the page at http://127.0.0.1:8080
    stet prove             # proves the claims
    stet test              # runs the tests
    stet test --scripts    # also checks paper, speed, taps and downloads
    stet release           # writes a static site to site/dist

## Sizing a branch

A first visit shows an example of 46 wires, with made-up size lists. To size a branch of two 6 mm wires instead:

1. Choose "Clear wires", and then "Add a size".
2. Make the new row's outside diameter 6 and its quantity 2, and press Enter.

| Answer | What the page shows |
|-|-|
| Packed bundle | It's 12.00 mm across. The estimate of 10.18 mm is "1.82 mm too small for this packing". |
| Tape | It takes 5.14 m, and adds 0.52 mm to the diameter. |
| Sleeve | CT-13's 12.70 mm bore takes the 12.52 mm taped bundle, and is 44.6% full. |
| Grommet | GR-18 sits on the sleeve, which is 15.30 mm outside. |
| Spare wires | There's "Room for 24" of 1.30 mm, since another would reach the fill limit of 70%. |
| Parts to order | You need 1.200 m of CT-13, one GR-18 and 5.14 m of 19 × 0.13 mm tape. |

Now change "Fill limit" to 40. Your list of sleeves calls CT-13 "Too full", and the branch gets CT-15, at 30.3% full.

For real work, edit the size lists or paste your own from a spreadsheet. "Add a branch" grows the harness, and a row's "Goes to" says where its wires end.

## The rules

Each subject below gives its rules, and then what's proved of them. A proof covers every input for which the calculation finishes. **Whatever isn't called proved or checked is only tested.** That includes finishing without a panic, and everything between you and the calculations: handing them what you entered, and showing their answers in the right words.

### Branches and routes

- A harness has 1 to 40 branches. The first is the trunk, and every other leaves from the far end of another. "Leaves from" offers any branch that wouldn't make a loop. The size lists are shared, and all else belongs to one branch.
- A new branch gets the lowest free number, and keeps it. It has the length and settings of the one that it leaves from, but no name, wires, grommet or pick.
- A branch is removed with its own rows, unless it's the trunk, another leaves from it, or another's row goes to it, even with a quantity of 0.
- Removing a branch selects the one that it left from. The trunk is selected when you open a file, reload or change the language, and when an Undo takes away the selected branch.
- A row's wires run through the branch where it's entered, the one that it goes to, and every one between. Two branches that leave from the same one meet directly, so a wire between them doesn't enter that one.
- A row is only edited or cleared where it was entered. A branch whose rows were all entered elsewhere says so in one line, in place of its own list.

**Proved:** Adding, editing or removing a branch changes nothing that was entered in another. A new one has the settings described, and no name or wires. A reason for refusing to remove one is true. A route includes its two ends, and has no break where branches meet.

**Checked on every call, by a proved check:** There are 1 to 40 branches that all lead back to the trunk, each row goes to one of them, and each pick is of a row in the list. A change, a file or kept work that would break that is refused.

**Only tested:** A route is the shortest way between its ends, and a row is listed in just the branches on it. Every addition or move that the rules allow succeeds.

### The bundle

- A branch's bundle is all the wires that run through it, each from 0.1 to 50 mm. Sizes are in hundredths of a millimeter. A branch with no wires, or over 500, has no answers, and the others keep theirs.
- The wires are drawn straight, round and pulled tight, so a real bundle is looser. The fill limit is the only margin.
- Wires are kept about a micron apart, and the diameter is rounded up, so seven 2 mm wires are 6.01 mm across.
- The packing isn't always the tightest possible, so one wire fewer can come out about 1% wider. Ninety 2 mm wires are 21.37 mm, and ninety-one are 21.15 mm.
- The estimate is 1.2 × √Σd², and you can change the factor.
- Up to twelve diameters each have their own color throughout the harness. They take them in the order that they're listed, even with a quantity of 0. With over twelve, each branch colors its own.

**Proved:** A bundle has exactly the wires that are routed through its branch, no two overlap, and all are inside its diameter. A circle with the same center that's 0.01 mm smaller would cut one. The same wires get the same packing, however they're ordered or split into rows. A branch gets the packing, sleeve, grommet and tape that its wires would by themselves, whatever was packed before. It has no answers exactly when it has no wires, or over 500.

**Checked on every call:** The search for a layout isn't proved, so each one that it proposes is checked. If none passed, the wires would be laid in a row.

**Only tested:** The packing is within 3% of the best known diameter in seven cases, and the browser packs the example as native code does. The estimate, the colors and the share of its circle that the bundle fills are tested too.

### Tape

- The tape is on the wires. Its width and overlap are measured along the branch.
- Each turn moves along by *pitch* = width × (1 − overlap), and takes √((πD)² + pitch²), where D is measured over the tape. The turns and the total are rounded up.
- Real tape lies at a slant, so it covers a little more than its width: 19.37 mm for the first visit's 19 mm. At exactly 50% overlap, that leaves a thin strip with a third layer, which the sleeve makes no allowance for.

**Proved:** The thickness allowed covers every layer that can lie on one spot, on both sides of the bundle. It's no more than that, if the branch is long enough for all the layers. The pitch is exact, the turns reach the end of the branch, and one fewer wouldn't. The length is at least what the formula gives with π as 355/113, and is over by less than 1 cm plus 0.2 microns a turn.

### Sleeves and grommets

- *Fill* is the area of the wires, with their insulation and without the tape, over the area of the sleeve's bore. It's shown rounded down to 0.1%.
- A sleeve fits if it encloses the taped bundle and is under the fill limit. A fill that's exactly at the limit isn't under it.
- On "Automatic", a branch gets the narrowest sleeve in your list that fits. If none does, the page says "None fits", and gives the least bore that would.
- The grommet sits on the sleeve's outside, or on the tape if you say so or the sleeve is switched off. Of the grommets whose range includes that size, the branch gets the one whose range ends lowest.
- A tie goes to the part that was entered or pasted first, however you've sorted the table.
- A part that's switched off isn't chosen, drawn or ordered, has no verdicts in its list, and doesn't limit the spares. Its settings are kept.

**Proved:** The fill, whether a sleeve fits, and both choices are exactly as described, ties included. The reason given for refusing a part is true, and one that's switched off isn't chosen. A branch never gets a sleeve that doesn't fit, picked or not. The suggested bore is the least that would fit, if that's within the 2000 mm that can be entered.

### Picking a sleeve

- In place of "Automatic", you can pick a branch's sleeve from "Sleeve choice", which lists them in the order that they were entered or pasted. The drawing, fill, grommet, spares, verdicts and parts follow the pick, and the overview and the printout mark it.
- A pick is one Undo step, is saved with the harness, and stays while you edit the branch or switch its sleeve off.
- A sleeve that doesn't fit can't be picked. While a branch has no wires, or too many, any can be, and the overview shows none.
- A pick that stops fitting is kept, and is called "Too narrow" or "Too full". Until it fits again, the branch is treated as when none fits: no sleeve is drawn or ordered, and the parts are incomplete.
- A pick follows its row when you edit or sort the list. Removing the row puts its branches back on "Automatic" in the same step.
- When you paste sleeves, or "Keep my lists" sets aside a file's lists, even if only their grommets differ, a pick passes to the first row entered with the same part number, whatever its bore. The number has to match exactly, capitals included, but for spaces around it. If it's blank or nothing matches, the branch is on "Automatic", and a message names it.

**Proved:** A branch gets its pick exactly when the sleeve is switched on and fits, and never gets another. Picking moves no wire, and changes no other branch's sleeve, grommet or tape. When the lists are edited or replaced, each pick stays, passes on or is dropped as the last two rules say, and nothing else that was entered in a branch changes. The branches to name are exactly those that lost a pick.

**Only tested:** A pick knows its row by a hidden id, and no two rows share one. Only sleeves that fit are offered, and a pick is marked and outlasts a reload or a file.

### Spare wires

- Spares are counted for the selected branch alone, up to 300, and are drawn only if you ask.
- They move no wire, and the bundle stays in the middle of the sleeve. So the count can be reached, but a cleverer placing may fit more, and "No room" doesn't mean that a larger sleeve is needed. The first visit's example has "No room" for a 2.1 mm spare, yet keeps its sleeve with seven more such wires entered.
- If the sleeve is switched off, none fits or the pick doesn't, they're counted in the bundle's own gaps, with no fill limit.
- Entering the spares packs the bundle again, and that can come out wider than they were drawn. The card warns you, and names the part, if with exactly that count entered the chosen sleeve wouldn't fit, or the chosen grommet wouldn't seal on the tape. It tries no other count or branch, and gives no warning if there are no spares or they'd make over 500 wires.
- A grommet that's on the sleeve is judged on that same sleeve, though "Automatic" may find a narrower one once the spares are entered.
- The card says "More may fit this sleeve if you enter them" when there's no warning, a sleeve is chosen, and one more spare would be under its fill limit. That's no promise that one does fit.

**Proved of the spares as drawn:** They have the diameter that you entered, move no wire, and overlap nothing. With all of them added, the chosen sleeve still fits and the chosen grommet still seals. With "In the gaps only", or with no sleeve, the bundle doesn't grow. With the same sleeve and fill limit, more room never gives fewer, so "Up to the sleeve" never gives fewer than "In the gaps only". "Another would reach the fill limit" is true whenever it's given as the reason.

**Proved of entering them:** The warning and "More may fit" are given exactly as described. With no warning, and no more than 500 wires, the same sleeve and grommet still do once that count is entered, however the rows are split.

**Checked on every call, by a proved check:** "No gap is left for another" and "The grommet has no room for another" are only given if no wire 0.01 mm thicker than a spare could be centered on any micron of the space allowed, which is a circle around the bundle's center. A tighter gap may be missed, such as the one of exactly 4 mm beside two 6 mm wires. If the search missed a wider one, the page would say "At least" instead.

**Only tested:** The search finds the gaps, so "At least" only shows at 300.

### Parts to order

- The amounts are the sum of the branches' answers, and a branch with no wires adds nothing. Each row of your lists that's used has one line, even if it shares a part number, and so does each size of tape.
- The list says that it's incomplete, and names the branches, if any has too many wires, or needs a part and gets none. Their other answers still count.

**Proved:** The amounts are exact, no part has two lines, and exactly those branches are named. If none is, each branch with wires has the sleeve and the grommet that it needs on the list.

**Only tested:** The lines are in order, and there's none for a part that isn't used.

### Entering and undoing

- An entry counts when you press Enter, leave its field or the page, or print. Spaces around anything that you type or paste are ignored, no-break spaces too.
- A new row of wires, sleeves or grommets comes into view, however long or sorted the list, and what you type next replaces what's in its first field.
- A pasted list's first line is skipped as a heading if it has no digits. Any other line that can't be read refuses the whole list.
- A click, a double click or a double tap removes just the one thing that you chose. So a button that removes ignores a tap that comes within half a second of another on the same spot.
- Your work is kept in the browser, and you can undo a change. Undo's history is lost at a reload, at a change of language, or when another tab saves.

These are only tested.

### Files

- "Save file" writes the whole harness and its size lists. The file is named after the trunk, or the first 200 bytes of its name.
- A file is refused before any question, and changes nothing, if it has a loop, a route to a missing branch, or a pick that its own list lacks.
- It's also refused if it lacks anything that "Save file" writes, or has a name that's never written there. The message gives one such name, an unknown one before a missing one. A `null` counts as missing, and `picked_sleeve` may be left out for "Automatic". Work that's kept in the browser isn't held to this rule.
- An older file, or older kept work, opens on "Automatic". If it's from before there were harnesses, it's the only branch, with both parts on.
- You're asked whose lists to use if yours differ both from the example's and from the file's, in a part number, a size or the order. Your choice covers both lists, and all else comes from the file.
- You're asked before a file replaces your harness, which it does in every tab, if your branches differ from the example's, from the file's, and from those that you last saved or opened as a file in this browser. In that comparison a pick goes by its part number, and by its sizes too if that's blank or shared. If the question about the lists is due too, that carries the warning.
- A harness counts as saved once you choose "Save file", since the page can't see whether the browser keeps the download. After "Keep my lists", it counts as opened with the picks that it then has.
- Cancel, Escape or a reload leaves a question, and changes nothing. One Undo reverses any other answer, even one that changed nothing. If another tab's work makes more of the question due meanwhile, you're asked again.

**Proved:** Each question is asked exactly as described. Lists that you've edited are never replaced unless you choose that. Nor are your branches without your agreeing, unless they're the example's, the file's, or those that were last in a file. What opens is the file's harness, with the lists that you chose.

**Only tested:** The last file is remembered, and two picks of the same part are recognized. A file either opens with every setting that's written in it, or is refused.

### On a phone and on paper

- On a screen up to 768 pixels wide, each branch, row of wires, sleeve and grommet is a card with labeled figures.
- From 320 pixels wide, no list scrolls sideways or cuts off a figure, and the zoom buttons keep clear of the drawing and its key. A name or a part number that's longer than its field scrolls within it, or in "Goes to" ends in "…".
- A printout has the answers, their settings, every row of wires and the whole drawing, even if you've zoomed in, with no entry cut off. Its drawings are on white, with dark figures and outlines.
- A lone branch prints without the overview and the parts, with its drawing on the first sheet, and the first visit's example fits on that. With several, the overview and the parts come first, and the selected branch starts a new sheet.

These are only tested. Only test/printout.mjs sees page breaks, in a real PDF of the example.

### Speed

- The page waits while it packs each bundle whose wires have changed, and packs them all when it opens. For 40 different bundles, that takes about 4 s with 100 wires each, and 9 s with 500.
- With 40 branches of 100 wires, selecting one, picking its sleeve or changing a setting takes under a second, and usually 0.1 to 0.5 s. Most of that goes to packing the selected branch with its spares for the warning, which is done whenever either changes. The slowest case found takes about a second: 300 spares of 0.1 mm among a hundred 50 mm wires.

These are only measured, and test/large_harness.mjs tests the limit of a second.

## The code

In site/src, rules/ has the harness, the calculations and their claims, search/ proposes layouts and gaps for the rules to check, and views/ draws the page from state.stet. Longer lemmas are in the proofs/ folders. The English is in words.stet, and the Spanish is in site/catalogs.

A rule's own tests are beside it, as tape.tests is beside tape.stet, except that plan.tests covers sizing too, and harness.tests covers tree and picks. The tests share steps.tests and harnesses.tests, app.tests follows the example above, and the scripts are in test/.

| Subject | Its rules, in rules/ | Its page tests, in views/ |
|-|-|-|
| Branches and routes | harness, branch, tree, routes | overview, wire_list |
| The bundle | wires, bundle, packings, estimate, survey | drawing |
| Tape | tape | taping |
| Sleeves and grommets | sizing, sleeves, grommets | answers, sleeve_list, grommet_list |
| Picking a sleeve | picks, sizing, harness | picking |
| Spare wires | plan, spares, vacancy, entering_spares | answers |
| Parts to order | order | order_list |
| Entering and undoing | units, size_lists, pasted | typing, entry_table, paste, presses, toolbar, keeping |
| Files | harness_file, opening, older_form | open_file |
| On a phone and on paper | | phone, printing |

The page uses Stet's look, data_table, nesting, zoomable, undo, dialog, toasts, uploads and icons. It leaves out four parts that might fit:

- It doesn't use data_table's grid, since rows this short are quicker to edit as plain fields.
- It doesn't use tree_view, since the overview needs columns and has to print every row.
- It doesn't use combobox, since a plain select suits a short list of sleeves and a phone.
- It doesn't use tabs, so that a change and its effects show together.
