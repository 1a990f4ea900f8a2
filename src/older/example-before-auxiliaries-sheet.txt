DYE TRIAL PIPETTING SHEET
6 of 6 baths planned, with 3 dilutions. The allowed error is 2 %.

1. SET OUT THE STOCKS

  [ ] Gelb 10 g/L   8.25 mL  will be drawn
  [ ] Rot 10 g/L    6.35 mL  will be drawn
  [ ] Blau 20 g/L  13.84 mL  will be drawn

2. MAKE THE DILUTIONS IN THIS ORDER, AND MIX EACH WELL

D1 Gelb 1:100 (0.1 g/L): make 100 mL, use 9 mL
  [ ] Water        99 mL  with Dispenser
  [ ] Gelb 10 g/L   1 mL  with P1000

D2 Rot 1:200 (0.05 g/L): make 200 mL, use 44.6 mL
  [ ] Water       100 mL  with Dispenser
  [ ] Water        99 mL  with Dispenser
  [ ] Rot 10 g/L    1 mL  with P1000

D3 Blau 1:200 (0.1 g/L): make 200 mL, use 17.5 mL
  [ ] Water        100 mL  with Dispenser
  [ ] Water         99 mL  with Dispenser
  [ ] Blau 20 g/L    1 mL  with P1000

3. FILL THE BATHS

Elfenbein: 5 g in 100 mL, expected error 1.20 %
  [ ] Water             97 mL  with Dispenser
  [ ] Water            0.4 mL  with P1000
  [ ] D1 Gelb 1:100  2 × 1 mL  with P1000
  [ ] D2 Rot 1:200     0.6 mL  with P1000

Rosé: 5 g in 100 mL, expected error 1.09 %
  [ ] Water          64 mL  with Dispenser
  [ ] D1 Gelb 1:100   1 mL  with P1000
  [ ] D2 Rot 1:200   35 mL  with Dispenser

Hellgrau: 5 g in 100 mL, expected error 1.07 %
  [ ] Water          75 mL  with Dispenser
  [ ] D1 Gelb 1:100   6 mL  with Glass 10
  [ ] D2 Rot 1:200    9 mL  with Glass 10
  [ ] D3 Blau 1:200  10 mL  with Glass 10

Lindgrün: 5 g in 100 mL, expected error 0.96 %
  [ ] Water            91 mL  with Dispenser
  [ ] Water          0.25 mL  with P1000
  [ ] Gelb 10 g/L    0.63 mL  with P1000
  [ ] Gelb 10 g/L    0.62 mL  with P1000
  [ ] D3 Blau 1:200   7.5 mL  with Glass 10

Oliv: 5 g in 100 mL, expected error 0.89 %
  [ ] Water              90 mL  with Dispenser
  [ ] Water            0.91 mL  with P1000
  [ ] Water             0.1 mL  with P1000
  [ ] Gelb 10 g/L         6 mL  with Glass 10
  [ ] Rot 10 g/L       0.68 mL  with P1000
  [ ] Rot 10 g/L       0.67 mL  with P1000
  [ ] Blau 20 g/L  2 × 0.82 mL  with P1000

Marine: 5 g in 100 mL, expected error 1.33 %
  [ ] Water             84 mL  with Dispenser
  [ ] Water            0.8 mL  with P1000
  [ ] Rot 10 g/L         4 mL  with Glass 10
  [ ] Blau 20 g/L  2 × 5.6 mL  with Glass 10

4. WHERE THE ERRORS COME FROM

  Bath       Dye     Recipe     As stock  Rounding  Pipettes
  Elfenbein  Gelb   0.004 %    * 0.02 mL    0.00 %   ±0.90 %
             Rot   0.0006 %   * 0.003 mL    0.00 %   ±1.20 %
  Rosé       Gelb   0.002 %    * 0.01 mL    0.00 %   ±0.90 %
             Rot    0.035 %     0.175 mL    0.00 %   ±1.09 %
  Hellgrau   Gelb   0.012 %    * 0.06 mL    0.00 %   ±1.07 %
             Rot    0.009 %   * 0.045 mL    0.00 %   ±0.87 %
             Blau    0.02 %    * 0.05 mL    0.00 %   ±0.83 %
  Lindgrün   Gelb    0.25 %      1.25 mL    0.00 %   ±0.96 %
             Blau   0.015 %  * 0.0375 mL    0.00 %   ±0.94 %
  Oliv       Gelb     1.2 %         6 mL    0.00 %   ±0.83 %
             Rot     0.27 %      1.35 mL    0.00 %   ±0.89 %
             Blau   0.655 %     1.637 mL   +0.15 %   ±0.73 %
  Marine     Rot      0.8 %         4 mL    0.00 %   ±1.25 %
             Blau     4.5 %     11.25 mL   -0.44 %   ±0.89 %

A bath's expected error is the rounding plus the pipettes' share, for its
worst dye.
* too tiny to measure from the stock
