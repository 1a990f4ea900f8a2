DYE TRIAL PIPETTING SHEET
3 of 3 baths planned, with 0 dilutions. The allowed error is 2 %.

1. SET OUT THE STOCKS

  [ ] Rot 10 g/L  15 mL  will be drawn

2. FILL THE BATHS

Probe 1: 5 g in 100 mL, expected error 1.00 %
  [ ] Water       95 mL  with Dispenser
  [ ] Rot 10 g/L   5 mL  with Glass 10

Probe 1: 5 g in 100 mL, expected error 0.50 %
  [ ] Water       90 mL  with Dispenser
  [ ] Rot 10 g/L  10 mL  with Glass 10

Probe 1: 5 g in 100 mL, expected error 0.00 %
  [ ] Water  100 mL  with Dispenser

3. WHERE THE ERRORS COME FROM

  Bath      Dye  Recipe  As stock  Rounding  Pipettes
  Probe 1   Rot     1 %      5 mL    0.00 %   ±1.00 %
  Probe  1  Rot     2 %     10 mL    0.00 %   ±0.50 %

A bath's expected error is the rounding plus the pipettes' share, for its
worst dye.
