# Reviews

## 2027-01-08, at 396c030

One small bug was found. No packing, sleeve, grommet, tape or order was wrong for the wires listed.

### Bug: in a long list, a new row is added out of sight

- **Input:** a branch with 83 or more rows, such as 90 rows of 1 × 1.3 mm, with its list scrolled to the top. Click "Add a size", type 4.3 and press Enter.
- **Right answer:** one new row, in view and with the focus in its diameter, as happens with 82 rows or fewer. Each new row counts as a 2 mm wire until it's edited, and SPEC.md has the drawing contain exactly the wires entered. A trunk with two or three sizes for each of 40 branches has this many rows.
- **What it did:** the list didn't move, and the focus stayed on the button. The 4.3 went nowhere, and Enter added a second row. With no message, the bundle went from 90 wires to 92, two of them 2 mm wires in rows that she hasn't seen.

It's the same at 390 and 1920 pixels wide, and doesn't happen if the list is scrolled to its end. "Add a sleeve" with 83 sleeves, and "Add a grommet" with 100 grommets, also seem to do nothing while they add a row.

### For the owner to decide

Each of these was seen. They follow README.md or the ticket, but could hurt.

1. **"Keep my lists" can change a pick when only the grommets differ.** In the ticket's harness, rename CT-22 to CT-17, pick that 21.8 mm row for Left, and save. Remove GR-35, open the file and keep your lists. Left is still marked "Picked", but has the 17.2 mm row, and the order changes with it. Should picks stay as they are when the sleeves are the same?
2. **A paste can drop a pick without saying so.** Pick CT-17 for Left, and paste the same sleeves with a no-break space after each part number, as text from a web catalog can have. The list looks the same, but Left goes back to "Automatic" and CT-13. Should the page say which picks it dropped, or ignore such spaces?
3. **Spares are offered beside "Too full".** Pick CT-17 for Trunk, then set its fill limit to 50% and its spares to 0.5 mm. The Sleeve card says "Too full", and the next but one says "Room for 35", since spares have no fill limit while no sleeve fits. This belongs with README.md's open question.
4. **A row with a quantity of 0 uses up a color.** Give Right six more diameters, which makes twelve in the harness, and a row of 0 × 1.9. The 4.0 mm wire is then green in Left, brown in Right and yellow in Mirror. Should only diameters that have wires count?
5. **A first line with no digits is dropped from a paste.** "Loom, TBD, TBD" is taken for a heading, with no message, though on a later line it would refuse the list.

### What was tried

All but the last were in Chromium, on the built page.

- 1,800 random steps, compared after each with a model written for this review: wires, routes, branches, picks, switches, pastes, sorting, Undo and Redo. It checked the saved work, the drawn circles and their colors, each branch's answers, and the sleeves to order.
- 22 odd pastes, with inch marks, quotes, commas and repeated part numbers. 19 files that were edited by hand or cut short, an older file, unreadable kept work, and a picked row that a second copy of the page removed.
- Clicking or printing with an entry half typed, and editing a long list while it's sorted or scrolled.
- Real PDFs with up to 500 rows, and Spanish at 320 pixels with a pick that doesn't fit.
- The largest inputs. With 40 branches of 100 wires, a selection, a setting or a pick took under 0.1 s. The slowest was 500 different diameters in a 2000 mm sleeve, at 10 s to open and 6 s to rename.
- Outside the browser, 22,500 counts of spares, from 0.1 to 30 mm, never said "At least" below 300. In 1,500 mixes, one wire fewer was at worst 1.1% wider.

## 2027-01-08, at 15487e6

This looked where the review above didn't. Two bugs were found. That review's bug and questions are still open, since the code hasn't changed.

### Bug 1: entering the spares that there's room for can lose the sleeve

- **Input:** with the example's lists and settings, clear the wires, enter 9 × 4.1 mm, and set the spares to 2.1 mm. The bundle is 14.82 mm, with CT-15 and GR-18. The spares are "Room for 2", with "More may fit this sleeve if you enter them." Add a row of 2 × 2.1 mm.
- **Right answer:** CT-15 and GR-18 still, at 67.5% full. "Draw them" has just shown these eleven wires within 14.82 mm. README.md says of the spares, "With all of them added, the chosen sleeve still fits, and the chosen grommet still seals", and the card invites her to enter even more.
- **What it did:** the bundle became 14.98 mm, CT-15 became "Too narrow", and the order changed to CT-17 and GR-22. With CT-15 picked, the card said "You picked CT-15, but this bundle needs a bore of at least 15.50 mm", and the parts were incomplete, with no sleeve or grommet.

The proved rule holds for the spares as they're drawn, but neither it nor the card warns that entering them may take more room. The sleeve only changes when the bundle is already close to its bore, which happened in 5 of over 2,900 tries. Another is 11 × 3.1 mm with its five 1.1 mm spares, which goes from CT-13 to CT-15. The bundle grew by up to 3.1%: 9 × 5.2 and 8 × 4.3 mm are 22.55 mm with "Room for 20" of 1.3 mm "In the gaps only", and 23.26 mm with those entered.

### Bug 2: a double click on "Remove this branch" removes two branches

- **Input:** in the ticket's harness, add Door from Right, with a row of 12 × 2 mm, and add Lock from Door. With Lock selected, double-click "Remove this branch".
- **Right answer:** only Lock goes, since she never chose Door. A double click on a row's remove button takes just that row.
- **What it did:** it removed Lock, and then Door with its twelve wires, with no message. One Undo brings back only Door, and a second brings back Lock. The second branch is safe only if it's the trunk or another still needs it.

### For the owner to decide

This was seen. It follows README.md, but could hurt.

1. **Opening a file in a second tab loses the harness in the first for good.** Have the ticket's harness in one tab, never saved as a file. To compare, open the page in a second tab, and open a colleague's file there that has the same lists. Nothing is asked. The first tab now shows his harness too, with no message and with Undo disabled. Once the second tab is closed, nothing brings hers back. In a single tab, a click on "Español" disables Undo just after "Undo brings yours back". Should the page ask before it replaces a harness that isn't in a file, or keep the last one?

### What was tried

All but the first were in Chromium, on the released page, with mouse, key and touch events.

- Outside the browser, over 2,900 bundles were packed again with their own spares entered, and compared with the packing that had been drawn. Bug 1's input and its 3.1% case were then confirmed on the page.
- Double clicks on the buttons that add, remove, replace a list and keep the lists. Double taps, swipes and the wheel.
- The keyboard: Tab through 120 rows, filling in a new sleeve while its list is sorted, arrows in the selects, Escape and Ctrl+Z. Odd numbers, such as 1e1, +7, 1,200 and 0.125.
- Two tabs, a change of language with an entry half typed, the Back button, and editing while the browser's storage is full.
- Files with a byte order mark, in Latin-1 or UTF-16, with a setting twice, or with too many decimals. Saving with slashes, quotes and accents in the trunk's name. With a name of 300 characters no file was saved, which is too unlikely a name to count.
- PDFs made with a message or a dialog showing, and from a phone in Spanish with 100 rows that were entered elsewhere.
- A pasted catalog of 3,000 sleeves. Pasting, selecting, sorting and a setting each took under a second.
