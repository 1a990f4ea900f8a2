import random
import ./accuracy
import ./example
import ./helpers { bath_of, cylinder, reactive, trial_of, with_auxiliaries }
import ./measure
import ./model { Model }
import ./plan { Factor, Problem }
import ./trial {
  Bath, ErrorPercent, Grams, GramsPerLiter, Ingredient, SpareMilliliters, Milliliters, Name,
  Percent, Pipette, Settings, Stock, Tolerance,
}
import ./wording

// Unlike the example's pipettes, this one's tolerance is more than its step.
const p200 = Pipette { name: "P200", smallest: 0.02, largest: 0.2, step: 0.001, tolerance: 0.0016 }

// Returns each dilution's ingredient, factor and parent's factor.
fn dilutions(trial: Trial) -> List<Text> {
  make_plan(trial).draft.dilutions.map(made => {
    "{trial.stocks[made.solution.stock].name} {made.solution.factor} from {made.parent.factor}"
  })
}

fn shades(percents: [Percent]) -> Trial {
  trial_of(percents.map(percent => bath_of([("Rot", percent)], name: "{percent}")))
}

fn allowing(allowed_error: ErrorPercent, trial: Trial) -> Trial {
  Trial { ..trial, settings: Settings { ..trial.settings, allowed_error } }
}

fn allowing_auxiliaries(auxiliary_error: ErrorPercent, trial: Trial) -> Trial {
  Trial { ..trial, settings: Settings { ..trial.settings, auxiliary_error } }
}

fn is_all_made(trial: Trial) -> Bool {
  make_plan(trial).draft.outcomes.all(outcome => outcome is :made(_))
}

test "doses that the stock can deliver need no dilution" {
  expect dilutions(shades([0.1, 1, 4])).is_empty() and is_all_made(shades([0.1, 1, 4]))
  expect dilutions(Trial {}).is_empty()
}

test "the example's pale shades share one dilution of each dye" {
  expect is_all_made(example.trial())
  expect make_plan(example.trial()).draft.dilutions.map(made => made.solution.stock) == [0, 1, 2]
}

test "a very tiny dose is diluted in two steps" {
  plan = make_plan(shades([0.00001]))
  expect plan.draft.outcomes is [:made(_)]
  expect plan.draft.dilutions is [first, second] and second.parent == first.solution
}

test "a bath that's nearly full gets a stronger dilution of its own" {
  roomy = bath_of([("Rot", 0.001)], name: "roomy")
  tight = bath_of([("Gelb", 19.8), ("Rot", 0.02)], name: "tight")
  expect is_all_made(trial_of([roomy, tight])) and dilutions(trial_of([roomy, tight])).size == 2
}

test "a weaker stock saves a dilution" {
  var trial = shades([0.002, 2])
  trial.stocks.push(Stock { name: "Rot", strength: 0.1 })
  expect is_all_made(trial) and dilutions(trial).is_empty()
}

test "a bath that can't be made costs no dilution, and doesn't stop the others" {
  plan = make_plan(trial_of([bath_of([("Gelb", 30), ("Rot", 0.001)]), bath_of([("Rot", 1)])]))
  expect plan.draft.outcomes is [:refused(:too_large(_, _)), :made(_)]
  expect plan.draft.dilutions.is_empty()
}

test "a dilution that many baths share is mixed in several batches" {
  var trial = shades([0.001, 0.05, 0.051, 0.052, 0.053, 0.054])
  trial.settings.largest_batch = 50
  trial.settings.spare = 60
  expect make_plan(trial).draft.dilutions is [only]
    and only.batches >= 2
    and only.mix.size <= 50_000
}

test "a dose that only just meets the limit is planned, with one dilution" {
  trial = allowing(1, shades([each(0.0017, 0.0043, 0.0033)]))
  expect is_all_made(trial) and dilutions(trial).size == 1
  check_plan(trial)
}

test "a dose that only just meets the limit after two steps of dilution is planned" {
  trial = allowing(1, shades([0.00045]))
  expect is_all_made(trial) and dilutions(trial).size == 2
  check_plan(trial)
}

test "five shades share one dilution at a tight limit" {
  trial = allowing(1, shades([0.0016, 0.008, 0.0082, 0.048, 0.27]))
  expect is_all_made(trial) and dilutions(trial).size == 1
  check_plan(trial)
}

test "a bath that's too inexact names a limit at which it's planned" {
  trial = allowing(0.25, shades([0.0017]))
  expect make_plan(trial).draft.outcomes is [:refused(problem)]
    and wording.explanation(trial, trial.baths[0], problem).contains("within about 0.96 %")
  expect is_all_made(allowing(each(0.96, 0.97, 0.98), trial))
  expect not is_all_made(allowing(0.95, trial))
}

test "a dose that's just over one full stroke needs no dilution" {
  // 0.201 mL takes two strokes, for 1.59 %. One stroke of 0.2 mL gives 1.29 %.
  var trial = allowing(1.5, shades([0.0402]))
  trial.pipettes.push(p200)
  expect is_all_made(trial) and dilutions(trial).is_empty()
}

test "listing a coarse cylinder doesn't cost a bath that the finer pipettes can make" {
  // 80 mL of water is most exact as 3 × 25 mL and 5 mL, though the cylinder takes one stroke.
  bulb = Pipette { name: "Bulb 25", smallest: 25, largest: 25, step: 25, tolerance: 0.03 }
  var trial = allowing(0.8, shades([0.0025]))
  trial.settings.largest_batch = 100
  trial.pipettes[2] = bulb
  expect is_all_made(trial)

  trial.pipettes.push(cylinder)
  expect is_all_made(trial)
}

test "a dilution that's exact enough from an odd aliquot needs no other before it" {
  // 1:400 is too inexact as 0.5 mL in 200 mL, but not as 0.62 mL in 248 mL.
  trial = allowing(1.25, shades([0.0005]))
  expect is_all_made(trial) and dilutions(trial) == ["Rot 400 from 1"]
}

test "a dose that's right on a mark can move to the one below, to leave room for water" {
  // Both are 0.91 mL of stock, which would leave too little water to measure.
  (fabric, percent) = each((Grams(5), Percent(0.182)), (Grams(1), Percent(0.91)))
  expect is_all_made(trial_of([Bath { ..bath_of([("Rot", percent)], volume: 1), fabric }]))
}

// Returns how many strokes it takes to make all the dilutions.
fn mixing_strokes(trial: Trial) -> Int {
  make_plan(trial).draft.dilutions.sum(made => {
    made.batches * (measure.stroke_count(made.mix.aliquot) + measure.stroke_count(made.mix.water))
  })
}

test "the most exact mix gives way to an easy one where the limit leaves room" {
  // This takes 1 mL of 1:25, which is most exact as 10 mL in 250 mL, and easier as 4 in 100.
  expect mixing_strokes(allowing(0.85, shades([0.008]))) == 4
  expect mixing_strokes(allowing(1.5, shades([0.008]))) == 2
}

test "a dilution that needs a laborious mix is passed over for one that doesn't" {
  var trial = allowing(1, shades([each(0.0033, 0.0054)]))
  trial.pipettes.push(Pipette { name: "Bulb", smallest: 5, largest: 5, step: 5, tolerance: 0.015 })
  expect mixing_strokes(trial) == 2
}

test "an auxiliary is dosed, diluted and refused by its own limit" {
  bath = with_auxiliaries(bath_of([("Rot", 2)], name: "C"), [("Netzer", 0.2)])
  trial = allowing(1, reactive([bath]))
  plan = make_plan(trial)
  :made(filling) = plan.draft.outcomes[0] else panic("it was refused")
  expect plan.draft.dilutions.is_empty()
  expect filling.doses[1].transfers == [measure.Transfer { pipette: 0, volume: 200, times: 1 }]
  expect wording.dose_rows(plan, bath, filling)[1].cells()[4] == "±3.00 %"
  expect wording.percent(accuracy.bath_error(plan, bath, filling)) == "0.50 %"

  expect dilutions(allowing_auxiliaries(2, trial)) is [only] and only.starts_with("Netzer")

  strict = allowing_auxiliaries(0.25, trial)
  expect make_plan(strict).draft.outcomes is [:refused(problem)]
    and wording.explanation(strict, bath, problem)
      .starts_with("Netzer can only be dosed to within about 0.76 %, and 0.25 % is allowed.")
}

test "the auxiliaries' limit changes nothing for dyes" (limit: ErrorPercent) {
  expect make_plan(allowing_auxiliaries(limit, example.trial())).draft
    == make_plan(example.trial()).draft
}

type Digit = Int where 1 <= it <= 9
type Exponent = Int where 0 <= it <= 5

// A dose of up to 9.9 %, at any order of magnitude.
data Amount { first: Digit, second: Digit, exponent: Exponent }

fn Amount.percent(self) -> Percent { Percent.units((@first * 10 + @second) * 10.pow(@exponent)) }

data Shade { gelb: Amount?, rot: Amount?, blau: Amount?, is_small: Bool }

fn trial_from(shades: [Shade]) -> Trial {
  trial_of(shades.first_items(6).map(shade => {
    var bath = bath_of([], volume: if shade.is_small { 25 } else { 100 })
    for (dye, wanted) in [("Gelb", shade.gelb), ("Rot", shade.rot), ("Blau", shade.blau)] {
      if wanted is some(amount) {
        bath.recipe.push(Ingredient { name: dye, amount: :percent(amount.percent()) })
      }
    }

    bath
  }))
}

// Making the plan at all shows that it passed the check of the rules.
fn check_plan(trial: Trial) {
  plan = make_plan(trial)
  with_everything = Model.new(trial)
  for at, outcome in plan.draft.outcomes {
    bath = trial.baths[at]
    expect (outcome is :made(_)) == with_everything.can_make(bath)

    // Sharing never costs a bath its place.
    alone = Trial { ..trial, baths: [bath] }
    expect is_all_made(alone) == (outcome is :made(_))

    if outcome is :refused(problem) { check_reason(trial, with_everything, bath, problem) }
    if outcome is :refused(:too_coarse(name, error)) {
      check_figure(alone, with_everything, name, error)
    }

    if outcome is :made(filling) {
      error = accuracy.bath_error(plan, bath, filling)
      expect error <= F64(trial.settings.allowed_error) + 1e-6
      expect is_all_made(allowing(tightest_limit(error), alone))
    }
  }

  solutions = plan.draft.dilutions.map(made => made.solution)
  for made in plan.draft.dilutions {
    expect plan.draft.drawn_from(made.solution) > 0
    expect made.mix.size <= trial.settings.largest_batch.units
    expect loses_a_bath(
      plan,
      with_everything.with_only(solutions.filter(other => other != made.solution)),
    )
  }
}

// What the sheet says of a refused bath has to be true.
fn check_reason(trial: Trial, model: Model, bath: Bath, problem: Problem) {
  doses = bath.recipe.map(ingredient => model.doses(bath, ingredient, model.limit(ingredient)))
  least = doses.sum(volumes => volumes.min() else 0)
  match problem {
    :no_pipettes => expect trial.pipettes.is_empty()
    :no_stock(name) => expect not trial.stocks.any(stock => stock.name == name)
    :volume_off_scale => expect not model.can_measure(bath.volume.units)
    :too_small(name) | :too_coarse(name, _) => expect bath.recipe.find_where(
      listed => listed.name == name
    ) is some(at) and doses[at].is_empty()
    :too_large(needed, of_auxiliaries) => {
      undiluted = undiluted_microliters(trial, bath)
      expect needed > F64(bath.volume.units)
      expect needed == F64(least) or (needed / undiluted - 1.0).abs() < 1e-12

      recipe = bath.recipe.filter(ingredient => ingredient.amount is :grams_per_liter(_))
      without_dyes = undiluted_microliters(trial, Bath { ..bath, recipe })
      expect (of_auxiliaries - without_dyes).abs() <= 1e-12 * without_dyes
    }
    :water_off_scale =>
      expect doses.all(volumes => not volumes.is_empty()) and least <= bath.volume.units
  }
}

// Returns the room that the recipe would take, with each ingredient from its strongest stock.
fn undiluted_microliters(trial: Trial, bath: Bath) -> F64 {
  bath.recipe.sum(ingredient => {
    stocks = trial.stocks.filter(stock => stock.name == ingredient.name)
    strongest = stocks.map(stock => stock.strength).max() else panic("each ingredient has a stock")
    model.grams_of(bath, ingredient) * 1e6 / F64(strongest)
  })
}

fn tightest_limit(error: F64) -> ErrorPercent {
  var hundredths = 1
  while not accuracy.is_allowed(error, ErrorPercent.units(hundredths)) { hundredths += 1 }
  ErrorPercent.units(hundredths)
}

// The figure that's printed for the trial's only bath has to be the least that would do for the
// ingredient.
fn check_figure(trial: Trial, model: Model, name: Name, error: F64) {
  bath = trial.baths[0]
  words = wording.explanation(trial, bath, :too_coarse(name, error))
  printed = words.words().filter_map(word => word.to_float())[0]

  ingredient =
    bath.recipe.first_where(listed => listed.name == name) else panic("it's in the recipe")
  expect words.words().filter_map(word => word.to_float())[1] == model.limit(ingredient)
  just_under = tightest_limit(min(printed - 0.01, 50.0))
  expect model.doses(bath, ingredient, F64(just_under)).is_empty()

  if printed > 50.0 { return }  // The form doesn't take such a limit.
  looser = match ingredient.kind() {
    :dye => allowing(tightest_limit(printed), trial)
    :auxiliary => allowing_auxiliaries(tightest_limit(printed), trial)
  }

  retried = make_plan(looser).draft.outcomes[0]
  expect not (retried is :refused(:too_coarse(named, _) | :too_small(named)) and named == name)
}

fn loses_a_bath(plan: Plan, model: Model) -> Bool {
  for at, bath in plan.trial.baths {
    if plan.draft.outcomes[at] is :made(_) and not model.can_make(bath) { return true }
  }

  false
}

test "every bath is within the allowed error, and every dilution is needed" (shades: [Shade]) {
  check_plan(trial_from(shades))
}

// The example's pipettes reach errors in this range, so here many doses are close to the limit.
test "plans agree with the slow model at limits from 0.5 to 1.5 %" (seed: u64) {
  var rng = random.new(seed)
  percents = List.filled_by(4, _ => Percent.units((10 + rng.below(90)) * 10.pow(rng.below(5))))
  check_plan(allowing(ErrorPercent.units(50 + rng.below(101)), shades(percents)))
}

test "plans agree with the slow model for doses just over a number of full strokes" (
  strokes: Digit,
  excess: Digit,
  allowed: Digit,
) {
  // 0.04 % is one stroke of the stock, and the excess is up to 0.00225 mL.
  percent = Percent.units(40_000 * strokes + 50 * excess)
  var trial = allowing(ErrorPercent.units(60 + 10 * allowed), shades([percent]))
  trial.pipettes = [p200]
  (trial.baths[0].volume, trial.settings.largest_batch) = (10, 10)
  check_plan(trial)
}

test "plans agree with the slow model on odd pipettes and a second stock" (
  shades: [Shade],
  scales: [(Digit, Digit, Digit, Bool)],
  allowed: Digit,
) {
  var trial = trial_from(shades.first_items(3))
  trial.stocks.push(Stock { name: "Rot", strength: 0.7 })
  trial.settings.allowed_error = ErrorPercent(allowed)
  trial.pipettes = scales.first_items(3).map(((digit, first_mark, marks, is_coarse)) => {
    step = digit * if is_coarse { 500 } else { 10 }
    Pipette {
      name: "P",
      smallest: Milliliters.units(step * first_mark),
      largest: Milliliters.units(step * (first_mark + marks * marks - 1)),
      step: Milliliters.units(step),
      tolerance: Tolerance.units(step),
    }
  })

  check_plan(trial)
}

test "plans agree with the slow model for any weight, strength, percentage, tolerance and limit" (
  fabric: Grams,
  strength: GramsPerLiter,
  percent: Percent,
  tolerance: Tolerance,
  allowed: ErrorPercent,
  spare: SpareMilliliters,
) {
  var trial = shades([percent])
  (trial.baths[0].fabric, trial.stocks[1].strength) = (fabric, strength)
  (trial.settings.allowed_error, trial.settings.spare) = (allowed, spare)
  trial.pipettes[1].tolerance = tolerance
  check_plan(trial)
}

// The amounts range from ones that need two dilutions to ones that don't fit in the bath.
fn drawn_reactive_bath(edit rng: random.Rng) -> Bath {
  var bath = bath_of([], volume: Milliliters.units(100 * (50 + rng.below(1500))))
  if rng.below(4) > 0 {
    percent = Percent.units((10 + rng.below(90)) * 10.pow(rng.below(6)))
    bath = bath_of([("Rot", percent)], bath.volume)
  }

  for name in reactive([]).auxiliaries() {
    per_liter = GramsPerLiter.units((1 + rng.below(99)) * 10.pow(rng.below(5)))
    if rng.below(2) == 0 { bath = with_auxiliaries(bath, [(name, per_liter)]) }
  }

  bath
}

test "plans agree with the slow model on recipes with auxiliaries" (seed: u64) {
  set_time_limit(120s)
  var rng = random.new(seed)
  var trial = reactive(List.filled_by(3, _ => drawn_reactive_bath(edit rng)))
  trial.stocks.push(Stock { name: "Soda", strength: 7, kind: :auxiliary, minutes: 30 })
  trial.settings.allowed_error = ErrorPercent.units(50 + rng.below(200))
  trial.settings.auxiliary_error = ErrorPercent.units(20 + rng.below(30) * rng.below(30))
  check_plan(trial)
}

// The example uses 44.6 mL of Rot 1:200, and 35 mL of that is for Rosé.
test "a dilution is made for all the beakers, in several batches if need be" {
  var trial = example.trial()
  trial.baths[1].beakers = 6
  draft = make_plan(trial).draft
  rot = draft.dilutions[1]
  expect draft.drawn_from(rot.solution) == 44_600 + 5 * 35_000
  expect rot.batches == 2 and rot.mix.size == 200_000
  check_plan(trial)
}

// Returns the trial as it had to be entered before there were beakers.
fn as_copies(trial: Trial) -> Trial {
  baths = trial.baths.flat_map(bath => List.filled(bath.beakers, Bath { ..bath, beakers: 1 }))
  Trial { ..trial, baths }
}

test "beakers get the doses, dilutions and stocks that as many copies of the bath do" (seed: u64) {
  set_time_limit(120s)
  var rng = random.new(seed)
  var trial = reactive(List.filled_by(3, _ => drawn_reactive_bath(edit rng)))
  for edit bath in trial.baths { bath.beakers = 1 + rng.below(6) }
  trial.settings.largest_batch = Milliliters(10 + rng.below(241))

  (draft, of_copies) = (make_plan(trial).draft, make_plan(as_copies(trial)).draft)
  expect draft.dilutions == of_copies.dilutions
  for stock in 0..trial.stocks.size {
    expect draft.drawn_from(Solution { stock }) == of_copies.drawn_from(Solution { stock })
  }

  var by_beaker = List<Outcome>()
  for at, outcome in draft.outcomes {
    of_one: Outcome = if outcome is :made(filling) {
      :made(Filling { ..filling, beakers: 1 })
    } else {
      outcome
    }

    by_beaker.grow_by(trial.baths[at].beakers, of_one)
  }

  expect by_beaker == of_copies.outcomes
}

// Plans one dose of this many microliters of stock, with batches too small for any dilution.
fn verdict_on(dose: Int, room: Int, allowed: ErrorPercent, fabric: Int, strength: Int) -> Text {
  var trial = allowing(allowed, shades([Percent.units(100 * dose * strength / fabric)]))
  (trial.baths[0].fabric, trial.baths[0].volume) = (Grams(fabric), Milliliters.units(room))
  (trial.stocks[1].strength, trial.settings.largest_batch) = (GramsPerLiter(strength), 0.1)
  check_plan(trial)
  :refused(problem) = make_plan(trial).draft.outcomes[0] else return "made"
  wording.explanation(trial, trial.baths[0], problem)
}

test "the same volume of stock gets the same verdict, whatever the weight and the strength" (
  marks: u8,
) {
  // The dose is on a mark or at the end of a range, and fills the bath or leaves too little room.
  dose = 100 + 10 * Int(marks)
  (room, allowed) = (dose + each(0, 10, 90), ErrorPercent.units(each(10, 500)))
  expected = verdict_on(dose, room, allowed, fabric: 5, strength: 10)
  for (fabric, strength) in [(1, 10), (2, 3), (4, 7)] {
    expect verdict_on(dose, room, allowed, fabric, strength) == expected
  }
}

const coarse_pipettes: List<Pipette> = [
  Pipette { name: "Glass 10", smallest: 1, largest: 10, step: 0.1, tolerance: 0.05 },
  Pipette { name: "Bulb 25", smallest: 25, largest: 25, step: 25, tolerance: 0.03 },
  Pipette { name: "Dispenser", smallest: 10, largest: 100, step: 1, tolerance: 0.3 },
  Pipette { name: "Narrow", smallest: 180, largest: 240, step: 3, tolerance: 1 },
  cylinder,
  Pipette { name: "Flask", smallest: 2500, largest: 2500, step: 2500, tolerance: 0.8 },
]

// The scales are coarse so that the rack's table stays small.
test "plans agree with the slow model for baths and batches of up to 5,000 mL" (seed: u64) {
  set_time_limit(120s)
  var rng = random.new(seed), trial = trial_of([])
  trial.pipettes = coarse_pipettes.filter(_ => rng.below(3) > 0)
  trial.settings = Settings {
    allowed_error: ErrorPercent.units(20 + rng.below(200)),
    largest_batch: large_volume(edit rng),
    spare: SpareMilliliters(rng.below(3).pow(10)),
  }

  for _ in 0..3 {
    recipe = trial.dyes().first_items(1 + rng.below(3)).map(dye => Ingredient {
      name: dye,
      amount: :percent(Percent.units((10 + rng.below(90)) * 10.pow(rng.below(6)))),
    })

    fabric = Grams(1 + rng.below(500))
    trial.baths.push(Bath { name: "A", fabric, volume: large_volume(edit rng), recipe })
  }

  check_plan(trial)
}

fn large_volume(edit rng: random.Rng) -> Milliliters {
  if rng.below(4) == 0 { 5000 } else { Milliliters(250 + 5 * rng.below(950)) }
}

test "the plan agrees with the slow model for the largest bath and batch on the finest scale" {
  set_time_limit(120s)
  var trial = allowing(1, trial_of([bath_of([("Rot", 0.000003), ("Gelb", 40)], volume: 4999.999)]))
  trial.pipettes.push(p200)
  trial.settings.largest_batch = 5000
  expect is_all_made(trial)
  check_plan(trial)
}

// A slow reference for a trial with only Rot in its recipes. It tries every set of dilutions, with
// the smallest sets first.
fn fewest_dilutions(trial: Trial) -> Int {
  bench = Bench.new(trial)
  Bench { rack, mixer, everything, .. } = bench
  demands = trial.baths.map(bath => Demand.new(trial, bath))
  possible = demands.filter(demand => demand.pick(everything, rack) is not none)

  var sets: List<List<Factor>> = [[]]
  loop {
    for factors in sets {
      shelf = List.filled(trial.stocks.size, mixer.reach(factors))
      if possible.all(demand => demand.pick(shelf, rack) is not none) { return factors.size }
    }

    sets = sets.flat_map(factors => {
      weaker = mixing.factors.filter(factor => factors.all(earlier => earlier < factor))
      weaker.map(factor => factors + [factor])
    })
  }
}

test "on 300 series of shades, it needs as few dilutions as trying every set does" {
  var rng = random.new(1)
  for _ in 0..300 {
    var trial =
      shades(List.filled_by(5, _ => Percent.units((10 + rng.below(90)) * 10.pow(rng.below(5)))))
    for edit bath in trial.baths { bath.volume = Milliliters(5 + rng.below(100)) }
    expect dilutions(trial).size == fewest_dilutions(trial)
  }
}

test "of the dilutions that would do, it takes one that's easy and exact" {
  plan = make_plan(shades([0.01]))
  expect plan.draft.outcomes is [:made(filling)]
    and filling.doses[0].transfers is [transfer]
    and transfer.times == 1
    and accuracy.bath_error(plan, plan.trial.baths[0], filling) < 1.0
}
