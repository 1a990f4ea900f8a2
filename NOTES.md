# Notes

## Open questions about the spec
None.

## Rules that must always hold
1. I can set every transfer on the pipette that's named: it's within its range and on its scale.
2. Each beaker's water, dyes and auxiliaries, including the later ones, add up exactly to its bath's
   volume.
3. I never run out of a dilution. It's made before I need it, and there's enough for all its uses,
   including every beaker and further dilutions. No batch of it is over my largest batch.
4. A dilution is as strong as its label says.
5. Each bath gets every dye and auxiliary of its recipe, within the error that I allow for its kind, or
   the sheet tells me why it can't be made. No bath goes missing, and no dye gets the auxiliaries' limit.
6. I make no dilution that I could have done without: none can be left out with every planned bath
   still within the limit from the solutions that remain. It needn't be the fewest of all sets.
7. What I've entered isn't lost, and the sheet that I print matches it.
8. One measure says whether a dose is exact enough: the expected error that the sheet would print for
   it. So if the form can plan a bath within some error, it doesn't refuse it when I allow that error.
9. The figure in "can only be dosed to within about" is the least error that the form can reach for
   that dose, rounded up. With that figure allowed, the dose is no longer too inexact.
10. From 80 by 24 up, the panel under the baths never cuts off a dose's figure or source, or leaves
    out a dose without saying so.
11. A number that I type is saved exactly or refused. Only a blank or a true zero leaves a dye or an
    auxiliary out.
12. Each auxiliary of a planned bath is on the sheet exactly once, at its time, and gives its g/L of the
    full bath. A bath that isn't made gets no additions.
13. A name is a dye or an auxiliary, never both, and keeps its kind while a recipe has it, even with no
    stock. All the stocks of an auxiliary have one time.
14. A bath with a liquor ratio has the volume that its weight and that ratio give.
15. Every beaker of a planned bath gets the same steps, with exactly one tick box for each of them.
16. The number of beakers that I enter is saved, and undo brings back the one before.
17. A change that I've entered is saved, or I'm told that it isn't. Saving never destroys a trial that
    this form hasn't seen.
18. While an auxiliary has a stock, adding, copying or renaming another never changes its time.
19. I can't give two baths, pipettes or ingredients names that differ only in their spaces.

## Other rules
- Water is a transfer, so it's also measured on the listed pipettes' scales, and nothing is "filled up
  to the mark".
- The expected error is the rounding to the scale, plus the pipettes' tolerances, including those of
  the dilutions that the dose went through. A bath's error is that of its worst dye, and 0 with none.
- The limit is compared with the error before it's rounded. So a dose of 1.004 % prints as 1.00 %, and
  isn't exact enough at 1 %.
- A bath that can't be made is named at the top of the sheet, and the other baths are still planned.
  It's given one reason, so once that's mended it may show another, such as its next dye.
- Anything that's dosed as a percentage of the fabric's weight can be entered as a dye, and anything
  in grams per liter of bath as an auxiliary, from 0.0001 to 1,000 g/L with up to four decimals.
- Auxiliaries follow the dyes' rules for stocks, dilutions, refusals, room and renaming. Their own limit,
  from 0.01 to 50 % and 5 % at first, stands wherever the dyes' does, and a refusal quotes the one missed.
- A bath whose auxiliaries would fill it by themselves isn't advised to be larger, since they grow with it.
- Auxiliaries are shown after the dyes. The sheet states both limits if any recipe has an auxiliary. A
  trial with no auxiliary in a recipe and no ratio has the sheet that it had before there were any.
- An auxiliary's time is 0 to 600 whole minutes, and blank or 0 is the start. Editing the time of a stock
  that stays with its auxiliary sets it for the others. A stock that's added, copied or renamed into an
  auxiliary takes that one's time if it's left blank. With another time it's refused, and the message
  gives the auxiliary's.
- An auxiliary's time is forgotten with its last stock, so a new one that's left blank goes in at the
  start. A dye with a time is refused until that's blank or 0.
- A bath is filled with water, the starting auxiliaries and then the dyes, and says what it holds if
  more comes later. Later additions have the next section, by time and then by bath. Within a bath and
  a time, auxiliaries go in the order that their first stocks now have on the Stocks page.
- A liquor ratio is 1:1 to 1:200, with up to one decimal. The volume is weight times ratio, to the
  nearest 0.1 mL with a half going up, and is refused if that's 0 or over 5,000 mL. Editing, copying and
  the next new bath keep the ratio, and typing a plain volume drops it.
- A bath has 1 to 6 beakers, and blank means 1. `2.0` is 2. Editing and copying show the number, a new
  bath starts with the last one's, and an older trial has one for each bath.
- The fabric, the volume, the recipe, the steps, the errors and a refusal's figures are those of one
  beaker, and the bath is listed, counted and refused once. The list has `3 × 5 g`, the heading
  "3 beakers, each 5 g in 100 mL", and the volume at the start "Each holds". With one beaker they don't.
- Several beakers are planned as that many copies of the bath would be. So what's drawn from a stock and
  made of a dilution is for them all, and a new number may change the mixes or the dilutions chosen.
- Among the additions for one time, the boxes begin at the left, and the other columns line up.
- Volumes are whole microliters, up to 5,000 mL. Fabric is up to 5,000 g, and a stock up to 1,000 g/L.
  A number with too many decimals is refused, and never rounded.
- A bath or a batch of `1.000` or `2,500` mL is refused, since that may be a thousands separator. A
  plus or leading zeros make no difference. `6.000` is 6 mL, since no bath holds 6 liters. A dialog
  fills in 1.125 mL as `1.1250`.
- A stock of `1.000` or `1,000` g/L is refused in the same way. `1.001` and `2.500` are taken as they
  stand, since no stock is over 1,000 g/L.
- `1.000` is 1 for fabric, a recipe, a pipette and the spare, as a balance shows it.
- A pipette's scale has a mark at each multiple of its step, and its range begins and ends on a mark.
- A dose or an aliquot is measured with one pipette, filled several times if need be. Water may take
  several pipettes.
- An aliquot is a round volume, an end of a pipette's range, or the volume that makes the most exact
  mix, such as 0.62 mL in 248 mL.
- A dose is rounded to the next mark up or down, and one that's right on a mark may move to either
  neighbor. It may also stop at the pipette's last full stroke, if that's less than one stroke's
  tolerance below those marks.
- A dose isn't cut short to fit a full bath, and doesn't go past its next marks to leave room for
  water, even within the limit. So with the example's pipettes, 0.925 mL of stock in a 1 mL bath is
  refused at 5 %.
- Stocks are taken to be exact, and there's no limit to them. The sheet says how much will be drawn.
- A dye may have several stocks, and a dose comes from one stock or one dilution.
- Dilutions are 1:2, 1:4, 1:5, 1:10, 1:20, 1:25, 1:40, 1:50, 1:100 and so on, up to 1:1,000,000. 1:100
  means one part of stock in 100 parts of solution.
- Fewer dilutions come first, as long as every dose stays within the allowed error. Among as many,
  smaller errors and fewer transfers are preferred. A bath is never given up to save a dilution.
- Repeated fillings of a pipette add their tolerances in full, and separate measurements add as
  squares. The water's tolerance counts in a dilution, but not in a bath, where it changes no dose.
- Which baths and dilutions are made goes by the most exact mixes. Each dilution is then mixed in the
  way that's the least work and keeps every dose within the limit. Work is the strokes, and one more
  for each batch. One more stroke, or a larger batch, is accepted for a mix that adds at most a third
  of the allowed error, or a tenth more than the most exact one.
- Doses are chosen first, and the mixes suit them, even where another dose would save a laborious mix.
- A dilution that needs more than the largest batch is mixed several times, and pooled.
- A bath with no dye and no auxiliary is a blank, and gets only water.
- Baths and pipettes need names of their own, ignoring case. Renaming a dye's only stock renames it in
  the recipes, unless another dye has the new name. That, or deleting the stock, leaves them alone, and
  their baths then say that there's no stock.
- U+00AD, U+200B, U+200C, U+200D, U+2060 and U+FEFF are dropped from a name that's typed or pasted,
  and each run of spaces then becomes one ordinary space, before it's checked. A space is any of
  Unicode's white space, including a pasted tab. A saved name stays as it is until it's changed, and is
  compared with a typed name as if it had been typed too. Letters that merely look alike make different
  names, and so do `Probe 1` and `Probe1`.
- The panel gives a dose's source without the dye's name, as `D1 1:100` or `10 g/L`. A name that doesn't
  fit beside the figures is shortened in the middle, and keeps more of its end than of its start.
- The panel grows with a bath's doses, until only the chosen bath's row is left above it. Then it says
  how many more are on the sheet. It has the star's note only when it shows a star.
- No line of the printed sheet breaks between a number and its mL, g, g/L or %, even inside a name.
- Undo goes back as far as the start of the session.
- A second form is turned away from a folder that's open, but not from a copy that has taken its place.
  A trial.json that can't be read at opening is left alone, and the program exits with 1.
- While a save fails, the form says so and keeps trying, and the folder may have no sheet. If it still
  fails at the end, the trial is printed as JSON, and the exit is 1.
- A trial counts as changed outside the window if its file differs by a byte from the one that the form
  last read or wrote, even if it's an earlier one of its own. Saving goes on once that file is back, or
  there's none. A missing trial is written at the next change, but a missing folder isn't made again.
- After a closed window, SIGTERM, SIGINT or SIGQUIT, the program takes as long as it needs to plan and
  save, and then ends by that signal.
- A change that was undone doesn't count as unsaved. Quitting also says to open the trial again if
  nothing is unsaved and its file can't be read.
