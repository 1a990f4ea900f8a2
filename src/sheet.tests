import ./helpers {
  bath_a, bath_b, bath_of, hellgrau, in_beakers, only_a, reactive, trade_dyes, trial_of,
  with_auxiliaries,
}
import ./planner
import ./trial { Name, Stock, Trial }

fn sheet_for(trial: Trial) -> Text { Sheet.new(planner.make_plan(trial)).text() }

test "the sheet has what's left out first, and then the work in order" {
  pale = bath_of([("Rot", 0.00001), ("Gelb", 1.226)])
  expected = """
    DYE TRIAL PIPETTING SHEET
    1 of 2 baths planned, with 2 dilutions. The allowed error is 2 %.

    NOT MADE: B. Its doses are too large to fit: they take 150 mL, and the
    bath holds 100 mL. Use a stronger stock or a larger bath.

    1. SET OUT THE STOCKS

      [ ] Gelb 10 g/L  6.1 mL  will be drawn
      [ ] Rot 10 g/L     1 mL  will be drawn

    2. MAKE THE DILUTIONS IN THIS ORDER, AND MIX EACH WELL

    D1 Rot 1:100 (0.1 g/L): make 100 mL, use 1 mL
      [ ] Water       99 mL  with Dispenser
      [ ] Rot 10 g/L   1 mL  with P1000

    D2 Rot 1:20000 (0.0005 g/L): make 200 mL, use 1 mL
      [ ] Water         100 mL  with Dispenser
      [ ] Water          99 mL  with Dispenser
      [ ] D1 Rot 1:100    1 mL  with P1000

    3. FILL THE BATHS

    A: 5 g in 100 mL, expected error 1.31 %
      [ ] Water            92 mL  with Dispenser
      [ ] Water           0.9 mL  with P1000
      [ ] D2 Rot 1:20000    1 mL  with P1000
      [ ] Gelb 10 g/L     6.1 mL  with Glass 10

    4. WHERE THE ERRORS COME FROM

      Bath  Dye      Recipe      As stock  Rounding  Pipettes
      A     Rot   0.00001 %  * 0.00005 mL    0.00 %   ±1.12 %
            Gelb    1.226 %       6.13 mL   -0.49 %   ±0.82 %

    A bath's expected error is the rounding plus the pipettes' share, for its
    worst dye.
    * too tiny to measure from the stock

    """
  expect sheet_for(trial_of([pale, bath_of([("Rot", 30)], name: "B")])) == expected
}

test "sections with nothing to do are left out" {
  blank = sheet_for(trial_of([bath_of([])]))
  expect blank.contains("1. FILL THE BATHS") and not blank.contains("2. ")
  expect sheet_for(Trial {}).lines().size == 2
}

test "a dilution that takes several batches says so" {
  var trial = trial_of([bath_of([("Rot", 0.002)])])
  trial.settings.spare = 400
  expect sheet_for(trial).contains("Mix this 3 times, 200 mL each, and pool the batches.")
}

test "a large round amount keeps its zeros" {
  expect sheet_for(trial_of([Bath { ..bath_of([("Rot", 2)], volume: 5000), fabric: 1000 }]))
    .contains("2 %   2000 mL")
}

test "a long heading keeps a volume with its unit" {
  expected = """
    D1 Remazol Brillantgelb 4GL gran 150% 1:100 (0.1 g/L): make 100 mL, use
    6 mL
      [ ] Water                                      99 mL  with Dispenser
      [ ] Remazol Brillantgelb 4GL gran 150% 10 g/L   1 mL  with P1000
    """
  expect sheet_for(hellgrau(trade_dyes)).contains(expected)
}

// As the names grow, each word of each heading and refusal comes to the end of a line.
test "no line breaks between a number and its unit, however long the names" {
  padding = "x".repeat(each(1..=80))
  dye = Name("{padding} 150 %")
  var trial = hellgrau([(dye, 0.012)])
  trial.baths[0].name = "{padding} (2  g/L)"
  trial.baths.push(bath_of([(dye, 30)], name: "{padding} too large"))
  trial.baths.push(bath_of([], volume: 100.001, name: "{padding} odd volume"))
  trial.settings.allowed_error = each(2, 0.1)
  trial.baths[0].beakers = each(1, 3)

  for line in sheet_for(trial).lines() {
    first_word = line.trim().cut(' ').0.trim_chars(ascii_set(".,:)"))
    expect first_word is not "mL" | "g" | "g/L" | "%"
    expect not line.chars.any(char => char.is_unsafe_to_print())
  }
}

test "a reactive bath gets water, salt and dye, and then its soda later" {
  expected = """
    DYE TRIAL PIPETTING SHEET
    1 of 1 bath planned, with 0 dilutions. The allowed error is 2 % for dyes
    and 5 % for auxiliaries.

    1. SET OUT THE STOCKS

      [ ] Rot 10 g/L    10 mL  will be drawn
      [ ] Salz 200 g/L  25 mL  will be drawn
      [ ] Soda 100 g/L  20 mL  will be drawn

    2. FILL THE BATHS

    A: 5 g in 100 mL, liquor ratio 1:20, expected error 0.50 %
      [ ] Water         45 mL  with Dispenser
      [ ] Salz 200 g/L  25 mL  with Dispenser
      [ ] Rot 10 g/L    10 mL  with Glass 10
    It holds 80 mL at the start, and gets the rest later.

    3. MAKE THE LATER ADDITIONS

    After 30 minutes
      [ ] A  Soda 100 g/L  20 mL  with Dispenser

    4. WHERE THE ERRORS COME FROM

      Bath  Ingredient  Recipe  As stock  Rounding  Pipettes
      A     Rot            2 %     10 mL    0.00 %   ±0.50 %
            Salz        50 g/L     25 mL    0.00 %   ±1.20 %
            Soda        20 g/L     20 mL    0.00 %   ±1.50 %

    A bath's expected error is the rounding plus the pipettes' share, for its
    worst dye.

    """
  expect sheet_for(reactive([bath_a()])) == expected
}

// Returns the steps under the heading that begins like this, with single spaces and no pipettes.
fn steps_under(sheet: Str, heading: Str) -> List<Text> {
  paragraph = sheet.split_text("\n\n").first_where(text => text.starts_with(heading))
    else panic("no {heading} in {sheet}")
  paragraph.lines().filter_map(line => {
    step = try line.strip_prefix("  [ ] ")
    some(step.cut_text(" with ").0.words().list().join(" "))
  })
}

test "a bath that isn't made gets no additions, until a stronger stock makes room" {
  bath = Bath { ..bath_of([("Rot", 4)], volume: 50, name: "B"), ratio: 10 }
  var trial = reactive([with_auxiliaries(bath, [("Salz", 80), ("Soda", 30)])])
  if each(false, true) { trial.baths.push(bath_of([("Rot", 1)])) }
  refused = sheet_for(trial).replace("\n", " ")
  expect refused.contains("they take 55 mL, and the bath holds 50 mL.")
  expect not refused.contains("LATER") and not refused.contains("Soda")

  trial.stocks.push(Stock { name: "Soda", strength: 200, kind: :auxiliary, minutes: 30 })
  expect steps_under(sheet_for(trial), "B: ")
    == ["Water 2.5 mL", "Salz 200 g/L 20 mL", "Rot 10 g/L 2 × 10 mL"]
  expect steps_under(sheet_for(trial), "After 30 minutes") == ["B Soda 200 g/L 7.5 mL"]
}

test "a larger bath is only advised once the auxiliaries' strongest stocks leave room" {
  var trial = Trial {
    ..only_a(),
    baths: [with_auxiliaries(bath_of([("Rot", 12)]), [("Soda", 100)])],
  }

  expect sheet_for(trial)
    .replace("\n", " ")
    .trim()
    .ends_with("they take 160 mL, and the bath holds 100 mL. Use a stronger stock.")

  trial.stocks.push(Stock { ..trial.stocks[2], strength: 200 })
  expect sheet_for(trial)
    .replace("\n", " ")
    .trim()
    .ends_with(
      "they take 110 mL, and the bath holds 100 mL. Use a stronger stock or a larger bath."
    )
}

test "later additions go by time and then by bath, and share a dilution that's made first" {
  var trial = reactive([
    with_auxiliaries(bath_of([("Rot", 2)], name: "E"), [("Soda", 20), ("Säure", 0.02)]),
    with_auxiliaries(bath_of([], name: "F"), [("Soda", 10), ("Säure", 0.05)]),
  ])
  if each(false, true) { trial.stocks.reverse() }
  sheet = sheet_for(trial)
  expected = """
    4. MAKE THE LATER ADDITIONS

    After 30 minutes
      [ ] E  Soda 100 g/L  20 mL  with Dispenser
      [ ] F  Soda 100 g/L  10 mL  with Glass 10

    After 45 minutes
      [ ] E  D1 Säure 1:20  0.4 mL  with P1000
      [ ] F  D1 Säure 1:20    1 mL  with P1000

    5. WHERE
    """
  expect sheet.contains(expected)
  expect sheet.contains("2. MAKE THE DILUTIONS") and sheet.contains("with 1 dilution.")
  expect sheet.contains("D1 Säure 1:20 (5 g/L): make 8 mL, use 1.4 mL")
  expect sheet.contains("F: 5 g in 100 mL, expected error 0.00 %")
}

test "auxiliaries go by their first stocks, whatever the recipe's order or the stock that's used" {
  minutes: Minutes = each(0, 1)
  var trial = reactive([with_auxiliaries(bath_of([]), [("Salz", 50), ("Netzer", 10)])])
  trial.stocks.insert(0, Stock { name: "Netzer", strength: 1, kind: :auxiliary })
  for edit stock in trial.stocks {
    if stock.kind is :auxiliary { stock.minutes = minutes }
  }

  sheet = sheet_for(trial)
  if minutes == 0 {
    expect steps_under(sheet, "A: ")
      == ["Water 65 mL", "Netzer 100 g/L 10 mL", "Salz 200 g/L 25 mL"]
    expect not sheet.contains("at the start") and not sheet.contains("LATER")
  } else {
    expect steps_under(sheet, "After 1 minute\n")
      == ["A Netzer 100 g/L 10 mL", "A Salz 200 g/L 25 mL"]
  }
}

test "a bath that's all added later starts empty" {
  sheet = sheet_for(reactive([with_auxiliaries(bath_of([]), [("Soda", 100)])]))
  expect sheet.contains("expected error 0.00 %\nIt holds 0 mL at the start")
  expect steps_under(sheet, "After 30") == ["A Soda 100 g/L 100 mL"]
}

test "an auxiliary that no recipe has leaves the sheet as it was" {
  trial = reactive([bath_of([("Rot", 0.002)])])
  expect sheet_for(trial) == sheet_for(Trial { ..trial, stocks: trial.stocks[..1] })
}

test "a bath in three beakers has one beaker's steps with three boxes, and stocks for all" {
  expected = """
    DYE TRIAL PIPETTING SHEET
    1 of 1 bath planned, with 0 dilutions. The allowed error is 2 % for dyes
    and 5 % for auxiliaries.

    1. SET OUT THE STOCKS

      [ ] Rot 10 g/L    30 mL  will be drawn
      [ ] Salz 200 g/L  75 mL  will be drawn
      [ ] Soda 100 g/L  60 mL  will be drawn

    2. FILL THE BATHS

    A: 3 beakers, each 5 g in 100 mL, liquor ratio 1:20, expected error 0.50 %
      [ ] [ ] [ ] Water         45 mL  with Dispenser
      [ ] [ ] [ ] Salz 200 g/L  25 mL  with Dispenser
      [ ] [ ] [ ] Rot 10 g/L    10 mL  with Glass 10
    Each holds 80 mL at the start, and gets the rest later.

    3. MAKE THE LATER ADDITIONS

    After 30 minutes
      [ ] [ ] [ ] A  Soda 100 g/L  20 mL  with Dispenser

    4. WHERE THE ERRORS COME FROM

      Bath  Ingredient  Recipe  As stock  Rounding  Pipettes
      A     Rot            2 %     10 mL    0.00 %   ±0.50 %
            Salz        50 g/L     25 mL    0.00 %   ±1.20 %
            Soda        20 g/L     20 mL    0.00 %   ±1.50 %

    A bath's expected error is the rounding plus the pipettes' share, for its
    worst dye.

    """
  expect sheet_for(reactive([in_beakers(3, bath_a())])) == expected
}

test "later additions line up where baths have different numbers of boxes" {
  expected = """
    B: 5 g in 100 mL, expected error 0.50 %
      [ ] Water           70 mL  with Dispenser
      [ ] Rot 10 g/L  2 × 10 mL  with Glass 10
    It holds 90 mL at the start, and gets the rest later.

    3. MAKE THE LATER ADDITIONS

    After 30 minutes
      [ ] [ ] [ ] A  Soda 100 g/L  20 mL  with Dispenser
      [ ]         B  Soda 100 g/L  10 mL  with Glass 10

    """
  expect sheet_for(reactive([in_beakers(3, bath_a()), bath_b()])).contains(expected)
}

test "a step of two strokes still has one box for each beaker" {
  expected = """
    B: 2 beakers, each 5 g in 100 mL, expected error 0.50 %
      [ ] [ ] Water           70 mL  with Dispenser
      [ ] [ ] Rot 10 g/L  2 × 10 mL  with Glass 10
    Each holds 90 mL at the start, and gets the rest later.
    """
  expect sheet_for(reactive([in_beakers(3, bath_a()), in_beakers(2, bath_b())])).contains(expected)
}

test "a bath that isn't made is named once, with one beaker's figures, and draws nothing" {
  sized = Bath { ..bath_of([("Rot", 4)], volume: 50, name: "C"), ratio: 10 }
  bath = with_auxiliaries(sized, [("Salz", 80), ("Soda", 30)])
  sheet = sheet_for(reactive([bath_a(), in_beakers(4, bath)]))
  expect sheet.count("NOT MADE: C.") == 1 and sheet.contains("1 of 2 baths planned")
  expect sheet.replace("\n", " ").contains("they take 55 mL, and the bath holds 50 mL.")
  expect sheet.cut_text("1. SET OUT").1 == sheet_for(reactive([bath_a()])).cut_text("1. SET OUT").1
}

test "a blank in six beakers has one step, with six boxes" {
  expected = """
    A: 6 beakers, each 5 g in 100 mL, expected error 0.00 %
      [ ] [ ] [ ] [ ] [ ] [ ] Water  100 mL  with Dispenser

    """
  expect sheet_for(reactive([in_beakers(6, bath_of([]))])).ends_with(expected)
}

test "a dilution is made for all the beakers, and its own steps have one box" {
  expected = """
    D1 Rot 1:100 (0.1 g/L): make 100 mL, use 4 mL
      [ ] Water       99 mL  with Dispenser
      [ ] Rot 10 g/L   1 mL  with P1000
    """
  expect sheet_for(trial_of([in_beakers(4, bath_of([("Rot", 0.002)]))])).contains(expected)
}
