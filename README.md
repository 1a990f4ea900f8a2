# Dye trial pipetting sheet
This is a full-screen terminal form for a technician who tests shades on small swatches of fabric. You
enter your recipes, bath sizes, stock solutions and pipettes. A recipe gives each dye as a percentage of
the fabric's weight, and each auxiliary, such as salt or soda, in grams per liter of bath.

The form finds the doses that are too tiny to measure or too large to fit, and plans a few dilutions that
the baths share. It writes a preparation sheet in working order, with each bath's expected dosing error.

## Running it
Build the program, and start it with a folder for your trial:

    stet build
    tmp/main my-trial

It makes the folder if that's missing, and uses `dye-trial` if you name none. Each change is saved there
as soon as it's planned. What you've entered is in `trial.json`, and the sheet to print is
`pipetting-sheet.txt`. To use the same stocks and pipettes for another trial, copy the folder.

| Key | What it does |
|-|-|
| `1` to `5`, ← → | Turn to Baths, Stocks, Pipettes, Settings or the Sheet |
| ↑ ↓, Page Up, Page Down | Choose a row, or scroll the sheet |
| `a`, `e` or Enter, `c`, `d` | Add, edit, copy or delete |
| `u`, `q` | Undo, quit |
| Tab or ↑ ↓, Space, Enter, Esc | In a dialog: move, tick a box, save, cancel |

Numbers take a decimal comma or a point. No number takes a thousands separator, so write a thousand as
`1000`. Water is measured too, so list your dispenser or measuring cylinder as a pipette.

## From an empty folder to the printed sheet
Take the recipe "2 % Rot, liquor ratio 1:20, 50 g/L salt, 20 g/L soda after 30 minutes", for 5 g of
fabric. Start the form on a new folder:

    tmp/main my-trial

Then go down this table. In a dialog, Tab moves to the next field, and Enter saves.

| Press | To add | Fill in these fields, and then press Enter |
|-|-|-|
| `3`, `a` | A pipette | Name `Glass 10`, Smallest `1`, Largest `10`, Scale step `0.1`, Tolerance `0.05` |
| `a` | A dispenser | Name `Dispenser`, Smallest `10`, Largest `100`, Scale step `1`, Tolerance `0.3` |
| `2`, `a` | The dye | Name `Rot`, Strength `10` |
| `a` | The salt | Name `Salz`, Strength `200`, Space to tick Auxiliary |
| `a` | The soda | Name `Soda`, Strength `100`, Space to tick Auxiliary, Time `30` |
| `1`, `a` | The bath | Name `A`, Fabric `5`, Bath volume `1:20`, Beakers `1`, Rot `2`, Salz `50`, Soda `20` |

Press `5` to see the sheet, and `q` to quit. Then print `my-trial/pipetting-sheet.txt`, which says:

    DYE TRIAL PIPETTING SHEET
    1 of 1 bath planned, with 0 dilutions. The allowed error is 2 % for dyes
    and 5 % for auxiliaries.

    1. SET OUT THE STOCKS

      [ ] Rot 10 g/L    10 mL  will be drawn
      [ ] Salz 200 g/L  25 mL  will be drawn
      [ ] Soda 100 g/L  20 mL  will be drawn

    2. FILL THE BATHS

    A: 5 g in 100 mL, liquor ratio 1:20, expected error 0.50 %
      [ ] Water         45 mL  with Dispenser
      [ ] Salz 200 g/L  25 mL  with Dispenser
      [ ] Rot 10 g/L    10 mL  with Glass 10
    It holds 80 mL at the start, and gets the rest later.

    3. MAKE THE LATER ADDITIONS

    After 30 minutes
      [ ] A  Soda 100 g/L  20 mL  with Dispenser

    4. WHERE THE ERRORS COME FROM

      Bath  Ingredient  Recipe  As stock  Rounding  Pipettes
      A     Rot            2 %     10 mL    0.00 %   ±0.50 %
            Salz        50 g/L     25 mL    0.00 %   ±1.20 %
            Soda        20 g/L     20 mL    0.00 %   ±1.50 %

    A bath's expected error is the rounding plus the pipettes' share, for its
    worst dye.

The ratio is kept, so a new weight changes the volume and every dose. Auxiliaries have their own allowed
error under Settings, 5 % at first, and don't count in a bath's expected error.

## Pale shades
To see dilutions, start the form on another new folder, and press `x`. That fills in an example with six
shades. Here's one bath from its sheet, where D1 and D2 are dilutions that you've made by then:

    Rosé: 5 g in 100 mL, expected error 1.09 %
      [ ] Water          64 mL  with Dispenser
      [ ] D1 Gelb 1:100   1 mL  with P1000
      [ ] D2 Rot 1:200   35 mL  with Dispenser

## Several beakers
To dye a shade several times, enter its bath once, and give it from 1 to 6 Beakers. A blank means 1. The
fabric, the volume and the recipe are those of one beaker, and each step has a tick box for each:

    A: 3 beakers, each 5 g in 100 mL, liquor ratio 1:20, expected error 0.50 %
      [ ] [ ] [ ] Water         45 mL  with Dispenser
      [ ] [ ] [ ] Salz 200 g/L  25 mL  with Dispenser
      [ ] [ ] [ ] Rot 10 g/L    10 mL  with Glass 10
    Each holds 80 mL at the start, and gets the rest later.

The stocks to set out and the dilutions to make are for all the beakers, so here 30 mL of Rot is drawn.

## Saving
If the folder's trial is replaced while the form is open, as by copying another over it, the form leaves
that trial and its sheet alone. At your next change it says "Not saved: the trial was changed outside
this window". If you then quit, it prints your trial as JSON and exits with 1. With nothing unsaved it
exits with 0, and tells you to open the trial again before you print.

The form only looks when it saves and when it ends, and can't keep other programs out. A trial that's
copied in during the instant of a save may be overwritten, or be left with no sheet or this form's. If two
forms save in the same instant, one of them is refused, and the sheet may be missing until the trial is
opened again.

A large trial can take seconds or minutes to plan, and the form is frozen meanwhile. If you close the
window or send SIGTERM, the program finishes planning, saves your change and its sheet, and then ends.
Until then the trial counts as open in another window. That has these limits:
- Keys that you type while the form is frozen haven't been read yet, and are dropped.
- SIGKILL, a second SIGINT, a power cut or a shutdown that doesn't wait can lose a change that's still
  being planned or saved. The folder then has the old trial or the new, with its own sheet or none.
- If the save fails and the window is gone, there's nowhere to tell you or to print the trial.
- If the terminal has stopped taking output, the program waits until it goes on or is closed.

## Other limits
- A dilution's number can mean another strength after a change, so write its whole label on the bottle.
  If you delete Elfenbein from the example, `D2 Rot 1:200` becomes `D2 Rot 1:20`.
- Opening a trial erases any notes that you've typed into its sheet.
- Long names are cut off on the Stocks page and in a bath's dialog, so two that differ only at the end
  can look the same there. They can also make the sheet wider than 80 columns.
- Several stocks of each ingredient slow the planning, which you wait for at opening and at each change.
- A `trial.json` that's a symbolic link can't be saved.

## What is proved
A proof holds for every input, where a test tries only some.

**The plan behind the sheet** meets these rules, for any trial (src/plan.stet):
- Every transfer is within a listed pipette's range and on its scale.
- A planned bath has one dose of each dye and auxiliary in its recipe. Its doses, including the later
  ones, and its water add up exactly to its volume. Each of its beakers gets the same.
- Each dose's expected error is within the limit: the dyes' for a dye, and the auxiliaries' for an
  auxiliary. Even if the formula for that error were wrong, a dose that's pipetted exactly would hold
  the recipe's grams to within that limit. Both allow 0.00000001 % for the computer's rounding.
- Each dilution is made before it's used, is diluted exactly as its 1:n says, and is mixed in batches no
  larger than your largest batch. Something draws from it, and there's enough for every beaker, for
  further dilutions and for the spare.
- Each bath is either planned or marked as not made. It's only refused if the form has found no way to
  measure its volume, or if no doses are within the limit and leave room that it can measure as water.
  The doses that count are those from any stock or any dilution that it has found a mix for, with one
  pipette, at its nearest marks. So saving a dilution never costs a bath.

No sheet can be made from a plan that hasn't passed a check, which is proved to accept exactly the
plans that meet those rules. The planner's plan is proved to pass it.

**The schedule** lists each of a bath's doses once, at its stock's time (src/schedule.stet). The later
times are exactly those at which a planned bath gets something, earliest first. The volume at the start
is the water and the doses that aren't later.

**A step on the sheet** gets as many tick boxes as it asks for (src/sheet.stet).

**Each number that you type** is read exactly when a bath, a stock, a pipette or the settings are accepted
(src/entry/). A dye or an auxiliary is never left out unless its field is blank or zero. A liquor ratio
gives the weight times the ratio, to the nearest 0.1 mL with a half going up. A blank for Beakers is 1.

**Entering a stock** never moves another stock's time, unless the two had the same name before and still
do (src/entry/stock.stet).

**The form** always holds the sheet that's made from the trial as it now stands (src/app.stet). Before
each change it keeps a copy of the trial, and undo brings back just that.

**Only a save changes files,** apart from making and locking the folder (src/main.stet, src/storage.stet).
It first reads a file, and touches nothing unless that's missing or is recognized. It then removes a
file, writes the trial, and only then writes the sheet.

The proofs are about calls that finish, and don't show that planning does. Some indexes and sums are
checked as the program runs, and so is the table that water is measured from (src/rack.stet). If such a
check failed during an edit, the form would say so and stay as it was before that key. If it failed as a
trial is opened, the program would end, and leave the files alone.

## What is only tested
Nothing in this section is proved.

**The sheet and the screen.** Tests check that they show the plan rightly, with each step, label and
figure. That includes the order of the doses within a time, and that a step asks for a tick box for each
of its bath's beakers.
- test/replay.py follows the printed sheets of the built program with exact fractions, up to the last
  addition. It fills a beaker for each tick box, and no stock or dilution may run out.
- The panel under the baths is read back on generated screens from 80 by 24 up. Every figure and source
  is whole, and each dose is shown or counted.

**Errors, mixes and refusals.** Tests check that the formula for the expected error counts the tolerances
rightly, and that a bath's error is its worst dye's. They also check that the form finds which dilutions
can be mixed, their most exact mixes, and which volumes can be measured.
- A slow model, src/model.tests, tries every mix on generated trials, with baths and batches of up to
  5,000 mL. It tests that no bath is refused that could be made within the limit, that a refusal's
  reason is true and its figure the least that would do, and that none of a plan's dilutions can be
  left out. It works out doses, errors, strokes and water by itself, and tries every mark as an
  aliquot. Like the planner, it keeps a dose to the next marks or the most exact one.
- On generated trials, a bath in several beakers gets the same plan as that many copies of it.
- Another pipette or a larger batch never loses a dilution, or makes it less exact.
- The search isn't sure to find the fewest dilutions, though it matches trying every set on 300
  series of one dye.

**The keys and the dialogs.** Tests check what the keys do, what a dialog is filled in with, which entries
it accepts, and that they then reach the trial.
- A field is trimmed, its comma is read as a point, and a name is read as NOTES.md says.
- The right fields count as auxiliaries', and a recipe gets nothing that you left blank or zero.
- A name has one kind and one time. A stock that joins an auxiliary takes its time if that's left blank,
  and with another time it's refused and told why. Any other blank time is the start.

**The folder.** Tests check that each change gets saved, that a save uses the right files, and that just
the trial last read or written is recognized. They also check that saving survives faults and signals,
and that a trial from an earlier version keeps its sheet.

## The code
| In src/ | What it has |
|-|-|
| trial, example | What's entered |
| measure, rack | A volume as transfers, with one pipette or with several |
| plan, accuracy | A plan, its rules and its expected errors |
| mixing, bench | The ways to mix a dilution, and which ones a trial's pipettes can make |
| dosing, diluting, planner | Dosing one bath, making the dilutions for the doses, and sharing them |
| sure, proofs/ | Unwrapping what's proved to be there, and the lemmas of those three modules |
| schedule | When each dose goes into its bath |
| wording, sheet | The sheet |
| entry, entry/ | The four dialogs, and reading their names and numbers |
| app, pages, view | The form |
| storage, main | The folder and the terminal |
| older/ | Trials and sheets that earlier versions saved, for the tests |
