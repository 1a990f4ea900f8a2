# Reviews

## 2027-01-08, at f711152
I found no wrong volume, false figure or panic. The two bugs are in saving and in names.

### What I tried
All of it was on the built program.
- At 80 by 24: the ticket's cases 1, 2 and 4, odd spellings of Beakers, pastes, shortcut keys in a
  dialog, a mistake in a field that's scrolled away, long names, a panel of 25 doses, and paging the sheet.
- About 8,400 random trials with 1 to 6 beakers, half with everyday numbers and half with extreme ones.
  Each sheet was followed by test/replay.py's bench, and none failed or took over 4 s. For about 4,400
  "can only be dosed to within" refusals, the figure was enough for that dose, and 0.01 less wasn't.
- 1,000 baths with 30 dyes and 10 auxiliaries took 7.5 s.
- Closing the terminal, Ctrl-C, SIGTERM and SIGHUP right after a change all kept it. A trial.json that's
  empty, cut short, out of range or a link out of its folder is refused and left alone. A second form is
  turned away through a link to the folder, too.

### Bugs
1. **A trial that's replaced while the form is open is overwritten, with no warning.**
   - Input: open the folder `t`, which has bath A. Run `mv t old; cp -a old t`, as when filing a trial
     and starting the next from a copy. Open `t` in a second window, and add bath B. Add bath C in the
     first window, and quit both.
   - Right: B isn't lost (NOTES.md, rule 7), and "One folder can be open in only one form at a time". So
     one of the forms should refuse, or say that the folder has changed.
   - Seen: both forms take their bath, and exit with 0. `t` has A and C, `old` has A, and B is in no
     file. Until it quits, the second form still shows A and B, while the sheet to print has A and C.
   - It also happens with one form. Copy another trial over `t/trial.json` while it's open, and the
     next change replaces that trial. Quit with no change, and the folder is left with the new trial
     beside the old one's sheet.
2. **Names that differ only in their spaces count as different, and read the same.** This is minor.
   - Input: press `x`, and add the bath `Probe 1` with 1 % Gelb. Add `Probe  1`, with two spaces, and 2 %.
   - Right: the second is refused, or the sheet tells them apart. Baths "need names of their own", as
     the sheet goes by them, and NOTES.md excepts only letters that look alike.
   - Seen: both are taken, and both headings begin `Probe 1: 5 g in 100 mL`, over different doses.
   - A no-break space (U+00A0), as in pasted text, does the same to every kind of name. It gave two
     pipettes `Glass 10` with different scales, and two auxiliaries `Soda calc.` of 100 g/L, one at the
     start and one after 30 minutes, with a field each in a bath's dialog.

### For the owner to decide
These may be meant, but could hurt.
- **A copied stock can move another auxiliary's time.** With Salz at the start and Soda at 30 minutes,
  copy Soda, and change the name to Salz and the strength to 300. The copied time of 30 now holds for
  all Salz, so every bath's salt becomes a later addition. The form doesn't say that it has moved.
- **A stock of `1.000` g/L is saved as 1 g/L.** An undiluted liquid of 1000 g/L is allowed, and this
  would dose it 1,000 times too strongly. The same spelling is refused for a bath's volume.
- **Long names that differ at the end can't be told apart in two places.** The Stocks page cuts them at
  30 columns, so `Levafix Brillantrot E-4BA Charge 4711` and `… 4712` look the same. A bath's dialog cuts
  them at 45, and there a percentage could go to the wrong dye.
- **Six boxes make a step too wide for 80 columns with an ordinary trade name.** 0.013 % of `Levafix
  Brillantrot E-4BA` on 5 g in 100 mL, in six beakers, gives lines of 84 columns in the file. What's past
  the edge is the pipette's name. The screen wraps such a line, but a printer may cut it.
- **A bath with only auxiliaries is headed "expected error 0.00 %",** though 21 g/L of Salz has ±0.95 %
  in the table of errors.

## 2027-01-08, a second review, at 2d65c5e
The code is the same as above, so those findings stand. I found one more bug, which needs a very large
trial, and no wrong volume or panic.

### What I tried
All of it was on the built program.
- 300 runs of 300 random keys, on screens from 1 by 1 to 200 by 60. Undoing everything always brought back
  the first trial and its sheet, and reopening always gave the sheet that was saved.
- 1,500 everyday trials, each again with a looser limit, a larger batch, another pipette, another stock,
  and its lists reversed. All 9,000 sheets passed test/replay.py's bench, and no such change cost a bath.
  Five got one more dilution for the same baths, which README.md allows.
- Renaming a stock to a name in use, to a deleted one, and to another case or kind. A dye called Water,
  baths with no room for water, odd spellings of a percentage, and resizing with a dialog open.
- A trial.json of another program, or with an unknown or doubled field, too many decimals, or its contents
  twice. Each is refused and left alone. A copy made of hard links doesn't change its original.
- A save that fails and then recovers, a folder deleted while it's open, and piping the program into
  itself. Each is reported.

### Bugs
1. **In a trial that's slow to plan, closing the window loses a change that was entered.** It happens
   when planning has more than about 5 s left.
   - Input: a shade atlas of 512 baths of 5 g in 100 mL, with the default settings.
     - The baths have every combination of Gelb, Rot and Blau at 0.0003, 0.001, 0.003, 0.01, 0.03, 0.1, 0.3
       and 1 %. Each dye has stocks of 20, 10 and 5 g/L.
     - Every bath has four auxiliaries, at 1, 0.5, 30 and 10 g/L, each from a stock of 200 g/L.
     - The pipettes are the example's and three more, as smallest, largest, step and tolerance:
       (0.002, 0.02, 0.001, 0.0002), (0.02, 0.2, 0.001, 0.0016) and (0.5, 5, 0.01, 0.03).
     - Press `e`, add `x` to the name, and press Enter and `q`. Close the terminal 2 s later.
   - Right: the new name is saved. "Each change is saved at once" (README.md), and "What I've entered
     isn't lost" (NOTES.md, rule 7). A trial that's planned in 1 s does keep it.
   - Seen: the form freezes, with no word that it's working. The program ends under 6 s after the window
     closes, and trial.json has the old name. Planning this trial takes 16 s.
   - Without the levels 0.01 and 0.1 there are 216 baths, which take about 6 s. Closing at once lost the
     change in three tries of three. On another trial, SIGTERM lost it too, but Ctrl-C waited and saved.

### For the owner to decide
These may be meant, but could hurt.
- **Several stocks of each ingredient make planning slow,** and that's waited for at opening and at every
  change, even of a name. 96 random baths of 25 mL, each with four dyes and four auxiliaries, with twelve
  pipettes and a limit of 1 %, took 1.3 s with one stock of each, 8 s with two and 15 s with three. At
  0.7 %, three took 40 s. Six, in six beakers, took 7.5 minutes. 160 everyday trials of up to 48 baths each
  took at most 1.3 s.
- **A bottle's number can mean another strength after a small change.** Delete Elfenbein from the example,
  and D2 goes from `Rot 1:200` to `Rot 1:20`. Both sheets are right, but the form doesn't say that D2 has
  changed, and a sheet has no date or trial's name. A bottle already mixed and marked only "D2 Rot" would
  give a tenth of the dose.
- **Just opening a trial erases notes that were typed into pipetting-sheet.txt,** with no warning.
- **A trial.json that's a link to a file in its own folder opens, but can't be saved.** The first change
  removes the sheet, and the form says `Not saved: "t/trial.json": access is denied`, which doesn't point
  to the link.
