# Reviews

## 2027-01-08, at f711152
I found no wrong volume, false figure or panic. The two bugs are in saving and in names.

### What I tried
All of it was on the built program.
- At 80 by 24: the ticket's cases 1, 2 and 4, odd spellings of Beakers, pastes, shortcut keys in a
  dialog, a mistake in a field that's scrolled away, long names, a panel of 25 doses, and paging the sheet.
- About 8,400 random trials with 1 to 6 beakers, half with everyday numbers and half with extreme ones.
  Each sheet was followed by test/replay.py's bench, and none failed or took over 4 s. For about 4,400
  "can only be dosed to within" refusals, the figure was enough for that dose, and 0.01 less wasn't.
- 1,000 baths with 30 dyes and 10 auxiliaries took 7.5 s.
- Closing the terminal, Ctrl-C, SIGTERM and SIGHUP right after a change all kept it. A trial.json that's
  empty, cut short, out of range or a link out of its folder is refused and left alone. A second form is
  turned away through a link to the folder, too.

### Bugs
1. **A trial that's replaced while the form is open is overwritten, with no warning.**
   - Input: open the folder `t`, which has bath A. Run `mv t old; cp -a old t`, as when filing a trial
     and starting the next from a copy. Open `t` in a second window, and add bath B. Add bath C in the
     first window, and quit both.
   - Right: B isn't lost (NOTES.md, rule 7), and "One folder can be open in only one form at a time". So
     one of the forms should refuse, or say that the folder has changed.
   - Seen: both forms take their bath, and exit with 0. `t` has A and C, `old` has A, and B is in no
     file. Until it quits, the second form still shows A and B, while the sheet to print has A and C.
   - It also happens with one form. Copy another trial over `t/trial.json` while it's open, and the
     next change replaces that trial. Quit with no change, and the folder is left with the new trial
     beside the old one's sheet.
2. **Names that differ only in their spaces count as different, and read the same.** This is minor.
   - Input: press `x`, and add the bath `Probe 1` with 1 % Gelb. Add `Probe  1`, with two spaces, and 2 %.
   - Right: the second is refused, or the sheet tells them apart. Baths "need names of their own", as
     the sheet goes by them, and NOTES.md excepts only letters that look alike.
   - Seen: both are taken, and both headings begin `Probe 1: 5 g in 100 mL`, over different doses.
   - A no-break space (U+00A0), as in pasted text, does the same to every kind of name. It gave two
     pipettes `Glass 10` with different scales, and two auxiliaries `Soda calc.` of 100 g/L, one at the
     start and one after 30 minutes, with a field each in a bath's dialog.

### For the owner to decide
These may be meant, but could hurt.
- **A copied stock can move another auxiliary's time.** With Salz at the start and Soda at 30 minutes,
  copy Soda, and change the name to Salz and the strength to 300. The copied time of 30 now holds for
  all Salz, so every bath's salt becomes a later addition. The form doesn't say that it has moved.
- **A stock of `1.000` g/L is saved as 1 g/L.** An undiluted liquid of 1000 g/L is allowed, and this
  would dose it 1,000 times too strongly. The same spelling is refused for a bath's volume.
- **Long names that differ at the end can't be told apart in two places.** The Stocks page cuts them at
  30 columns, so `Levafix Brillantrot E-4BA Charge 4711` and `… 4712` look the same. A bath's dialog cuts
  them at 45, and there a percentage could go to the wrong dye.
- **Six boxes make a step too wide for 80 columns with an ordinary trade name.** 0.013 % of `Levafix
  Brillantrot E-4BA` on 5 g in 100 mL, in six beakers, gives lines of 84 columns in the file. What's past
  the edge is the pipette's name. The screen wraps such a line, but a printer may cut it.
- **A bath with only auxiliaries is headed "expected error 0.00 %",** though 21 g/L of Salz has ±0.95 %
  in the table of errors.
