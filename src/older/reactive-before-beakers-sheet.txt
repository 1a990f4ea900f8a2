DYE TRIAL PIPETTING SHEET
1 of 1 bath planned, with 0 dilutions. The allowed error is 2 % for dyes
and 5 % for auxiliaries.

1. SET OUT THE STOCKS

  [ ] Rot 10 g/L    10 mL  will be drawn
  [ ] Salz 200 g/L  25 mL  will be drawn
  [ ] Soda 100 g/L  20 mL  will be drawn

2. FILL THE BATHS

A: 5 g in 100 mL, liquor ratio 1:20, expected error 0.50 %
  [ ] Water         45 mL  with Dispenser
  [ ] Salz 200 g/L  25 mL  with Dispenser
  [ ] Rot 10 g/L    10 mL  with Glass 10
It holds 80 mL at the start, and gets the rest later.

3. MAKE THE LATER ADDITIONS

After 30 minutes
  [ ] A  Soda 100 g/L  20 mL  with Dispenser

4. WHERE THE ERRORS COME FROM

  Bath  Ingredient  Recipe  As stock  Rounding  Pipettes
  A     Rot            2 %     10 mL    0.00 %   ±0.50 %
        Salz        50 g/L     25 mL    0.00 %   ±1.20 %
        Soda        20 g/L     20 mL    0.00 %   ±1.50 %

A bath's expected error is the rounding plus the pipettes' share, for its
worst dye.
