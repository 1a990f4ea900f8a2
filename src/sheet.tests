import ./helpers { bath_of, hellgrau, trade_dyes, trial_of }
import ./planner
import ./trial { Name, Trial }

fn sheet_for(trial: Trial) -> Text { Sheet.new(planner.make_plan(trial)).text() }

test "the sheet has what's left out first, and then the work in order" {
  pale = bath_of([("Rot", 0.00001), ("Gelb", 1.226)])
  expected = """
    DYE TRIAL PIPETTING SHEET
    1 of 2 baths planned, with 2 dilutions. The allowed error is 2 %.

    NOT MADE: B. Its doses are too large to fit: they take 150 mL, and the
    bath holds 100 mL. Use a stronger stock or a larger bath.

    1. SET OUT THE STOCKS

      [ ] Gelb 10 g/L  6.1 mL  will be drawn
      [ ] Rot 10 g/L     1 mL  will be drawn

    2. MAKE THE DILUTIONS IN THIS ORDER, AND MIX EACH WELL

    D1 Rot 1:100 (0.1 g/L): make 100 mL, use 1 mL
      [ ] Water       99 mL  with Dispenser
      [ ] Rot 10 g/L   1 mL  with P1000

    D2 Rot 1:20000 (0.0005 g/L): make 200 mL, use 1 mL
      [ ] Water         100 mL  with Dispenser
      [ ] Water          99 mL  with Dispenser
      [ ] D1 Rot 1:100    1 mL  with P1000

    3. FILL THE BATHS

    A: 5 g in 100 mL, expected error 1.31 %
      [ ] Water            92 mL  with Dispenser
      [ ] Water           0.9 mL  with P1000
      [ ] D2 Rot 1:20000    1 mL  with P1000
      [ ] Gelb 10 g/L     6.1 mL  with Glass 10

    4. WHERE THE ERRORS COME FROM

      Bath  Dye      Recipe      As stock  Rounding  Pipettes
      A     Rot   0.00001 %  * 0.00005 mL    0.00 %   ±1.12 %
            Gelb    1.226 %       6.13 mL   -0.49 %   ±0.82 %

    A bath's expected error is the rounding plus the pipettes' share, for its
    worst dye.
    * too tiny to measure from the stock

    """
  expect sheet_for(trial_of([pale, bath_of([("Rot", 30)], name: "B")])) == expected
}

test "sections with nothing to do are left out" {
  blank = sheet_for(trial_of([bath_of([])]))
  expect blank.contains("1. FILL THE BATHS") and not blank.contains("2. ")
  expect sheet_for(Trial {}).lines().size == 2
}

test "a dilution that takes several batches says so" {
  var trial = trial_of([bath_of([("Rot", 0.002)])])
  trial.settings.spare = 400
  expect sheet_for(trial).contains("Mix this 3 times, 200 mL each, and pool the batches.")
}

test "a large round amount keeps its zeros" {
  expect sheet_for(trial_of([Bath { ..bath_of([("Rot", 2)], volume: 5000), fabric: 1000 }]))
    .contains("2 %   2000 mL")
}

test "a long heading keeps a volume with its unit" {
  expected = """
    D1 Remazol Brillantgelb 4GL gran 150% 1:100 (0.1 g/L): make 100 mL, use
    6 mL
      [ ] Water                                      99 mL  with Dispenser
      [ ] Remazol Brillantgelb 4GL gran 150% 10 g/L   1 mL  with P1000
    """
  expect sheet_for(hellgrau(trade_dyes)).contains(expected)
}

// As the names grow, each word of each heading and refusal comes to the end of a line.
test "no line breaks between a number and its unit, however long the names" {
  padding = "x".repeat(each(1..=80))
  dye = Name("{padding} 150 %")
  var trial = hellgrau([(dye, 0.012)])
  trial.baths[0].name = "{padding} (2  g/L)"
  trial.baths.push(bath_of([(dye, 30)], name: "{padding} too large"))
  trial.baths.push(bath_of([], volume: 100.001, name: "{padding} odd volume"))
  trial.settings.allowed_error = each(2, 0.1)

  for line in sheet_for(trial).lines() {
    first_word = line.trim().cut(' ').0.trim_chars(ascii_set(".,:)"))
    expect first_word is not "mL" | "g" | "g/L" | "%"
    expect not line.chars.any(char => char.is_unsafe_to_print())
  }
}
