# Dye trial pipetting sheet
A full-screen terminal form for a dye laboratory. You enter recipes (each dye as a percentage of the
fabric's weight), bath sizes, stock solutions and pipettes. It finds the doses that are too tiny to
measure or too large to fit, plans a few dilutions that the baths share, and writes a preparation
sheet in working order, with each bath's expected dosing error.

## Running it
    stet build
    tmp/main my-trial

Press `x` to try an example, and `5` to see its sheet. Each change is saved at once in the folder that
you name (`dye-trial` if you name none). Print `pipetting-sheet.txt` from there. To use the same
stocks and pipettes for another trial, copy the folder.

| Key | What it does |
|-|-|
| `1` to `5`, ← → | Turn to Baths, Stocks, Pipettes, Settings or the Sheet |
| ↑ ↓, Page Up, Page Down | Choose a row, or scroll the sheet |
| `a`, `e` or Enter, `c`, `d` | Add, edit, copy or delete |
| `u`, `q` | Undo, quit |
| Tab or ↑ ↓, Enter, Esc | In a dialog: move, save, cancel |

Numbers take a decimal comma or a point. Water is measured too, so list your dispenser or measuring
cylinder as a pipette. Here's one bath from the example's sheet:

    Rosé: 5 g in 100 mL, expected error 1.09 %
      [ ] Water          64 mL  with Dispenser
      [ ] D1 Gelb 1:100   1 mL  with P1000
      [ ] D2 Rot 1:200   35 mL  with Dispenser

## How sure it is
**Proved:** when a volume is split into transfers, they add up exactly to it, and each is within its
pipette's range and on its scale. The batches chosen for a dilution hold the amount that was asked
for, plus the spare.

**Checked on every plan,** by a check that's proved to accept exactly the plans that meet these rules
(src/plan.stet). No sheet can be made from a plan that hasn't passed it.
- Every transfer is within a listed pipette's range and on its scale.
- Each bath's doses and water add up exactly to its volume, with one dose of each dye in its recipe.
- Each dilution is made before it's used, is as strong as its label says, and is enough for all its
  uses, including further dilutions.
- Each bath is either planned or marked as not made.

**Only tested:** that the planner's plans pass that check, and that it refuses a bath only for the
reason that it gives; that each dose is within the allowed error, and the errors that are printed; the
sheet's text; the form; and saving. test/replay.py follows the printed sheets of the built program with
exact fractions. A slow model, src/model.tests, tries every mix on generated trials. It tests that no
bath is refused that could be made within the limit, that a refusal's figure is the least that would
do, and that none of a plan's dilutions can be left out. The search isn't sure to find the fewest
dilutions, though it matches trying every set on 300 series of one dye.

## The code
| In src/ | What it has |
|-|-|
| trial, example | What's entered |
| measure, rack | A volume as transfers, with one pipette or with several |
| plan, accuracy | A plan, its rules and its expected errors |
| mixing, dosing, planner | Making one dilution, dosing one bath, and sharing dilutions |
| wording, sheet | The sheet |
| entry, app, pages, view | The form |
| storage, main | The folder and the terminal |
