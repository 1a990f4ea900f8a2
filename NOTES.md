# Notes

## Open questions about the spec
- **Is water a transfer too?** It's taken to be one, so water is also measured on the listed
  pipettes' scales, and nothing is "filled up to the mark". A measuring cylinder or a dispenser can
  be listed as a pipette.
- **What is the expected dosing error?** It's taken to be the rounding to the scale, plus the
  pipettes' tolerances, including those of the dilutions that the dose went through. A bath's error
  is that of its worst dye. The technician sets how much is allowed.
- **What happens to a bath that can't be made?** It's named at the top of the sheet with the reason,
  and the other baths are still planned.
- **Are salt, soda and other auxiliaries ingredients?** The spec names only dyes. Anything that's
  dosed as a percentage of the fabric's weight can be entered as a dye. Grams per liter of bath can't.

## Rules that must always hold
1. I can set every transfer on the pipette that's named: it's within its range and on its scale.
2. Each bath's ingredients and water add up exactly to its volume.
3. I never run out of a dilution. It's made before I need it, and there's enough for all its uses,
   including further dilutions.
4. A dilution is as strong as its label says.
5. Each bath gets every dye of its recipe, within the error that I allow, or the sheet tells me why
   it can't be made. No bath goes missing.
6. I make no dilution that I could have done without.
7. What I've entered isn't lost, and the sheet that I print matches it.
