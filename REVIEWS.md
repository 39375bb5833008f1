# Reviews

## 2027-01-08, at 396c030

One small bug was found. No packing, sleeve, grommet, tape or order was wrong for the wires listed.

### Bug: in a long list, a new row is added out of sight

- **Input:** a branch with 83 or more rows, such as 90 rows of 1 × 1.3 mm, with its list scrolled to the top. Click "Add a size", type 4.3 and press Enter.
- **Right answer:** one new row, in view and with the focus in its diameter, as happens with 82 rows or fewer. Each new row counts as a 2 mm wire until it's edited, and SPEC.md has the drawing contain exactly the wires entered. A trunk with two or three sizes for each of 40 branches has this many rows.
- **What it did:** the list didn't move, and the focus stayed on the button. The 4.3 went nowhere, and Enter added a second row. With no message, the bundle went from 90 wires to 92, two of them 2 mm wires in rows that she hasn't seen.

It's the same at 390 and 1920 pixels wide, and doesn't happen if the list is scrolled to its end. "Add a sleeve" with 83 sleeves, and "Add a grommet" with 100 grommets, also seem to do nothing while they add a row.

### For the owner to decide

Each of these was seen. They follow README.md or the ticket, but could hurt.

1. **"Keep my lists" can change a pick when only the grommets differ.** In the ticket's harness, rename CT-22 to CT-17, pick that 21.8 mm row for Left, and save. Remove GR-35, open the file and keep your lists. Left is still marked "Picked", but has the 17.2 mm row, and the order changes with it. Should picks stay as they are when the sleeves are the same?
2. **A paste can drop a pick without saying so.** Pick CT-17 for Left, and paste the same sleeves with a no-break space after each part number, as text from a web catalog can have. The list looks the same, but Left goes back to "Automatic" and CT-13. Should the page say which picks it dropped, or ignore such spaces?
3. **Spares are offered beside "Too full".** Pick CT-17 for Trunk, then set its fill limit to 50% and its spares to 0.5 mm. The Sleeve card says "Too full", and the next but one says "Room for 35", since spares have no fill limit while no sleeve fits. This belongs with README.md's open question.
4. **A row with a quantity of 0 uses up a color.** Give Right six more diameters, which makes twelve in the harness, and a row of 0 × 1.9. The 4.0 mm wire is then green in Left, brown in Right and yellow in Mirror. Should only diameters that have wires count?
5. **A first line with no digits is dropped from a paste.** "Loom, TBD, TBD" is taken for a heading, with no message, though on a later line it would refuse the list.

### What was tried

All but the last were in Chromium, on the built page.

- 1,800 random steps, compared after each with a model written for this review: wires, routes, branches, picks, switches, pastes, sorting, Undo and Redo. It checked the saved work, the drawn circles and their colors, each branch's answers, and the sleeves to order.
- 22 odd pastes, with inch marks, quotes, commas and repeated part numbers. 19 files that were edited by hand or cut short, an older file, unreadable kept work, and a picked row that a second copy of the page removed.
- Clicking or printing with an entry half typed, and editing a long list while it's sorted or scrolled.
- Real PDFs with up to 500 rows, and Spanish at 320 pixels with a pick that doesn't fit.
- The largest inputs. With 40 branches of 100 wires, a selection, a setting or a pick took under 0.1 s. The slowest was 500 different diameters in a 2000 mm sleeve, at 10 s to open and 6 s to rename.
- Outside the browser, 22,500 counts of spares, from 0.1 to 30 mm, never said "At least" below 300. In 1,500 mixes, one wire fewer was at worst 1.1% wider.
