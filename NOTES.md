# Notes

## Open questions about the spec
None.

## Rules that must always hold
1. I can set every transfer on the pipette that's named: it's within its range and on its scale.
2. Each beaker's water, dyes and auxiliaries, including the later ones, add up exactly to its bath's
   volume.
3. I never run out of a dilution. It's made before I need it, and there's enough for all its uses,
   including every beaker and further dilutions. No batch of it is over my largest batch.
4. A dilution is as strong as its label says.
5. Each bath gets every dye and auxiliary of its recipe, within the error that I allow for its kind, or
   the sheet tells me why it can't be made. No bath goes missing, and no dye gets the auxiliaries' limit.
6. I make no dilution that I could have done without: none can be left out with every planned bath
   still within the limit from the solutions that remain. It needn't be the fewest of all sets.
7. What I've entered isn't lost. Each change is saved, or I'm told that it isn't, and undo brings back
   what was there before. The sheet that I print matches it. Saving never destroys a trial that this
   form hasn't seen.
8. One measure says whether a dose is exact enough: the expected error that the sheet would print for
   it. So if the form can plan a bath within some error, it doesn't refuse it when I allow that error.
   The figure in "can only be dosed to within about" is the least that it can reach for that dose,
   rounded up, and with that figure allowed, the dose is no longer too inexact.
9. Each auxiliary of a planned bath is on the sheet exactly once, at its time, and gives its g/L of the
   full bath. A bath that isn't made gets no additions.
10. Every beaker of a planned bath gets the same steps, with exactly one tick box for each of them.
11. A bath with a liquor ratio has the volume that its weight and that ratio give.
12. A number that I type is saved exactly or refused. Only a blank or a true zero leaves a dye or an
    auxiliary out.
13. A name means one thing. I can't give two baths, pipettes or ingredients names that differ only in
    case or in their spaces. A name is a dye or an auxiliary, never both, and keeps its kind while a
    recipe has it, even with no stock.
14. All the stocks of an auxiliary have one time. While it has a stock, adding, copying or renaming
    another never changes that time.
15. From 80 by 24 up, the panel under the baths never cuts off a dose's figure or source, or leaves
    out a dose without saying so.

## Other rules

### Numbers
- Volumes are whole microliters, up to 5,000 mL. Fabric is up to 5,000 g, and a stock up to 1,000 g/L.
  An auxiliary in a recipe is from 0.0001 to 1,000 g/L, with up to four decimals, and an allowed error
  is from 0.01 to 50 %. A number with too many decimals is refused, and never rounded.
- A bath's volume, the largest batch or a stock's strength is refused if it would also be in range with
  its point or comma read as a thousands separator. So `1.000` and `2,500` mL and `1,000` g/L are
  refused, even with a plus or leading zeros, while `6.000` mL and `1.001` g/L are taken as they stand.
  A dialog fills in 1.125 mL as `1.1250`. For fabric, a recipe, a pipette and the spare, `1.000` is 1,
  as a balance shows it.
- A liquor ratio is 1:1 to 1:200, with up to one decimal, and is refused if its volume comes to 0 or to
  over 5,000 mL. Typing a plain volume drops it.
- Editing and copying a bath keep its ratio and its beakers, and a new bath starts with the last one's.
  `2.0` beakers are 2, and a bath that was saved with no number has one.

### Names
- U+00AD, U+200B, U+200C, U+200D, U+2060 and U+FEFF are dropped from a name that's typed or pasted,
  and each run of spaces then becomes one ordinary space, before it's checked. A space is any of
  Unicode's white space, including a pasted tab. A saved name stays as it is until it's changed, and is
  compared with a typed name as if it had been typed too. Letters that merely look alike make different
  names, and so do `Probe 1` and `Probe1`.
- Renaming an ingredient's only stock renames it in the recipes, unless another ingredient has the new
  name. That, or deleting the stock, leaves them alone, and their baths then say that there's no stock.

### Times
- An auxiliary's time is 0 to 600 whole minutes, and blank or 0 is the start, which is all that a dye
  may have. Editing the time of a stock that stays with its auxiliary sets it for the others. A stock
  that's added, copied or renamed into an auxiliary takes that one's time if it's left blank. With
  another time it's refused, and the message gives the auxiliary's. The time is forgotten with the
  auxiliary's last stock.

### Doses
- Stocks are taken to be exact, and there's no limit to them. An ingredient may have several, and a
  dose comes from one stock or one dilution.
- A pipette's scale has a mark at each multiple of its step, and its range begins and ends on a mark.
- A dose or an aliquot is measured with one pipette, filled several times if need be. Water may take
  several pipettes, and nothing is "filled up to the mark".
- A dose is rounded to the next mark up or down, and one that's right on a mark may move to either
  neighbor. It may also stop at the pipette's last full stroke, if that's less than one stroke's
  tolerance below those marks.
- A dose isn't cut short to fit a full bath, and doesn't go past its next marks to leave room for
  water, even within the limit. So with the example's pipettes, 0.925 mL of stock in a 1 mL bath is
  refused at 5 %.
- Anything that's dosed as a percentage of the fabric's weight can be entered as a dye, and anything in
  grams per liter of bath as an auxiliary. Both follow the same rules for stocks, dilutions, refusals
  and room, each with its own limit.
- A bath with no dye and no auxiliary is a blank, and gets only water.

### Errors and refusals
- The expected error is the rounding to the scale, plus the pipettes' tolerances, including those of
  the dilutions that the dose went through. A bath with no dye has an error of 0.
- Repeated fillings of a pipette add their tolerances in full, and separate measurements add as
  squares. The water's tolerance counts in a dilution, but not in a bath, where it changes no dose.
- The limit is compared with the error before it's rounded. So a dose of 1.004 % prints as 1.00 %, and
  isn't exact enough at 1 %. A refusal quotes the limit that was missed.
- A bath that can't be made is named at the top of the sheet, and the other baths are still planned.
  It's given one reason, so once that's mended it may show another, such as its next dye.
- A bath whose auxiliaries would fill it by themselves isn't advised to be larger, since they grow with it.

### Dilutions
- Dilutions are 1:2, 1:4, 1:5, 1:10, 1:20, 1:25, 1:40, 1:50, 1:100 and so on, up to 1:1,000,000. 1:100
  means one part of stock in 100 parts of solution.
- An aliquot is a round volume, an end of a pipette's range, or the volume that makes the most exact
  mix, such as 0.62 mL in 248 mL.
- Fewer dilutions come first, as long as every dose stays within the allowed error. Among as many,
  smaller errors and fewer transfers are preferred.
- Which baths and dilutions are made goes by the most exact mixes. Each dilution is then mixed in the
  way that's the least work and keeps every dose within the limit. Work is the strokes, and one more
  for each batch. One more stroke, or a larger batch, is accepted for a mix that adds at most a third
  of the allowed error, or a tenth more than the most exact one.
- Doses are chosen first, and the mixes suit them, even where another dose would save a laborious mix.
- A dilution that needs more than the largest batch is mixed several times, and pooled.

### The sheet and the screen
- A bath is filled with water, the starting auxiliaries and then the dyes. Later additions go by time
  and then by bath. Within a bath and a time, auxiliaries go in the order that their first stocks now
  have on the Stocks page.
- A bath in several beakers is listed, counted and refused once, with the errors and a refusal's
  figures of one beaker. The list has `3 × 5 g`. A new number of beakers may change the mixes or the
  dilutions chosen.
- Among the additions for one time, the boxes begin at the left, and the other columns line up.
- A recipe's auxiliaries are shown after its dyes. The sheet states the auxiliaries' limit only if a
  recipe has one.
- No line of the printed sheet breaks between a number and its mL, g, g/L or %, even inside a name.
- The panel gives a dose's source without the ingredient's name, as `D1 1:100` or `10 g/L`. A name that
  doesn't fit beside the figures is shortened in the middle, and keeps more of its end than of its start.
- The panel grows with a bath's doses, until only the chosen bath's row is left above it. Then it says
  how many more are on the sheet. It has the star's note only when it shows a star.

### Saving
- Undo goes back as far as the start of the session.
- A second form is turned away from a folder that's open, but not from a copy that has taken its place.
  A trial.json that can't be read at opening is left alone, and the program exits with 1.
- While a save fails, the form says so and keeps trying, and the folder may have no sheet. If it still
  fails at the end, the trial is printed as JSON, and the exit is 1.
- A trial counts as changed outside the window if its file differs by a byte from the one that the form
  last read or wrote, even if it's an earlier one of its own. A change that was undone then doesn't
  count as unsaved. Saving goes on once that file is back, or there's none. A missing trial is written
  at the next change, but a missing folder isn't made again.
- Quitting also says to open the trial again if no save is due and its file can't be read.
- After a closed window, SIGTERM, SIGINT or SIGQUIT, the program takes as long as it needs to plan and
  save, and then ends by that signal.
