import ./helpers { bath_of, trial_of }
import ./mixing { Mixer }
import ./plan { Outcome }
import ./trial { Stock }

// Doses the trial's first bath, with these dilutions of each stock at hand.
fn outcome(trial: Trial, factors: [Factor] = []) -> Outcome {
  rack = Rack.new(trial.pipettes, 250_000)
  sources = Mixer.new(rack, trial.settings).reach(factors)
  shelf = trial.stocks.map(_ => sources)
  demand = Demand.new(trial, trial.baths[0])
  if demand.pick(shelf, rack) is some(picks) { return :made(demand.fill(picks, rack)) }
  :refused(demand.problem(trial, shelf, rack))
}

// Returns each dose's factor and volume, and then the water.
fn volumes(outcome: Outcome) -> (List<(Int, Int)>, Int) {
  :made(filling) = outcome else panic("it was refused: {outcome}")
  doses = filling.doses.map(dose => (Int(dose.solution.factor), measure.total(dose.transfers)))
  (doses, measure.total(filling.water))
}

test "doses are rounded to a mark, and water makes up the rest" {
  trial = trial_of([bath_of([("Gelb", 1.226), ("Rot", 0.1234)])])
  expect volumes(outcome(trial)) == ([(1, 6100), (1, 620)], 93_280)
}

test "a blank is all water, and a dose that fills the bath needs none" {
  expect volumes(outcome(trial_of([bath_of([])]))) == ([], 100_000)
  expect volumes(outcome(trial_of([bath_of([("Rot", 20)])]))) == ([(1, 100_000)], 0)
}

test "a dose that's too tiny for the stock comes from a dilution" {
  trial = trial_of([bath_of([("Rot", 0.002)])])
  expect outcome(trial) == :refused(:too_small("Rot"))
  expect volumes(outcome(trial, [100])) == ([(100, 1000)], 99_000)
}

test "a dose that's in range but not exact enough says how close it gets" {
  expect outcome(trial_of([bath_of([("Rot", 0.02)])])) is :refused(:too_coarse("Rot", error))
    and error.to_fixed(2) == "6.00"
}

test "doses that don't fit together are refused, unless there's a stronger stock" {
  var trial = trial_of([bath_of([("Gelb", 12), ("Rot", 12)])])
  expect outcome(trial) is :refused(:too_large(needed, _)) and needed.round() == 120_000.0
  trial.stocks.push(Stock { name: "Rot", strength: 100 })
  expect volumes(outcome(trial)) == ([(1, 60_000), (1, 6000)], 34_000)
}

test "a diluted dose may be what doesn't fit" {
  trial = trial_of([bath_of([("Gelb", 1.9), ("Rot", 0.002)], volume: 10)])
  expect outcome(trial, [100]) is :refused(:too_large(_, _))
  expect volumes(outcome(trial, [50])) == ([(1, 9500), (50, 500)], 0)
}

test "a dose gives way when the water would be too little to measure" {
  // The nearest mark for Rot is 0.45 mL, which would leave 0.05 mL.
  trial = trial_of([bath_of([("Gelb", 1.899), ("Rot", 0.09)], volume: 10)])
  expect volumes(outcome(trial)) == ([(1, 9400), (1, 450)], 150)
  expect outcome(trial_of([bath_of([("Rot", 0.19)], volume: 1)])) == :refused(:water_off_scale)
}

test "a missing stock, missing pipettes and a volume between marks are each named" {
  expect outcome(trial_of([bath_of([("Grün", 1)])])) == :refused(:no_stock("Grün"))
  expect outcome(Trial { baths: [bath_of([])] }) == :refused(:no_pipettes)
  expect outcome(trial_of([bath_of([("Rot", 1)], volume: 100.005)])) == :refused(:volume_off_scale)
}
