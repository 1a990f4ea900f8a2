import random
import ./example
import ./model { Model }
import ./plan { Solution }
import ./trial { Milliliters, Stock, Tolerance, Trial }

fn mixer(settings: Settings = Settings {}) -> Mixer {
  Mixer.new(Rack.new(example.trial().pipettes, settings.largest_batch.units), settings)
}

// Returns the aliquot, the water and the number of batches.
fn prepared(factor: Factor, drawn: Size, settings: Settings = Settings {}) -> (Int, Int, Int) {
  mix = mixer(settings).easiest_first(factor, drawn, :dye)[0]
  (measure.total(mix.aliquot), measure.total(mix.water), mixer(settings).batches(mix, drawn))
}

test "the factors are round numbers" {
  expect factors[..9] == [2, 4, 5, 10, 20, 25, 40, 50, 100] and factors.last() == 1_000_000
}

test "a batch grows with what's drawn from it, and with the spare" {
  expect prepared(10, 5000) == (10_000, 90_000, 1)
  expect prepared(10, 5000, Settings { allowed_error: 3 }) == (1000, 9000, 1)
  expect prepared(10, 8001, Settings { allowed_error: 3 }) == (10_000, 90_000, 1)
}

test "how much scatter is slight goes by the limit for the stock's kind" {
  expect mixer().easiest_first(10, 5000, :dye)[0].size == 100_000
  expect mixer().easiest_first(10, 5000, :auxiliary)[0].size == 10_000
}

test "more than the largest batch is mixed several times" {
  expect prepared(10, 600_000) == (25_000, 225_000, 3)
}

test "a dilution that's too weak for one step needs another before it" {
  expect mixer().reach([10_000]).size == 1
  expect mixer().reach([10_000, 100]).map(source => (source.factor, source.parent))
    == [(1, 1), (100, 1), (10_000, 100)]
}

test "a dilution comes straight from the stock when that's more exact" {
  expect mixer().reach([10, 100]).map(source => source.parent) == [1, 1, 1]
}

test "there's always a mix that scatters no more than the doses counted on" (drawn: u32) {
  (shared, pipettes) = (mixer(), example.trial().pipettes)
  for source in shared.reach(factors)[1..] {
    mixes = shared.easiest_first(source.factor / source.parent, drawn, :dye)
    expect mixes.any(mix => accuracy.mix_scatter(mix, pipettes) <= source.scatter + 1e-9)
  }
}

// It has up to 10 marks, holds up to 50 mL, and is right to within 0.1 to 2 % of that.
fn any_pipette(edit rng: random.Rng) -> Pipette {
  (step, marks) = ([100, 500, 1000, 5000][rng.below(4)], 1 + rng.below(10))
  Pipette {
    name: "P",
    smallest: Milliliters.units(step * (1 + rng.below(marks))),
    largest: Milliliters.units(step * marks),
    step: Milliliters.units(step),
    tolerance: Tolerance.units(step * marks * (1 + rng.below(20)) / 100),
  }
}

fn everything(pipettes: [Pipette], largest_batch: Milliliters) -> List<Source> {
  Mixer.new(Rack.new(pipettes, largest_batch.units), Settings { largest_batch }).reach(factors)
}

// She could always leave the new pipette in the drawer, or mix the smaller batch.
test "another pipette or a larger batch never loses a dilution, or makes it less exact" (
  seed: u64,
) {
  var rng = random.new(seed), pipettes = List<Pipette>(), largest_batch = 50
  var before = List<Source>()
  for _ in 0..6 {
    pipettes.insert(rng.below(pipettes.size + 1), any_pipette(edit rng))
    largest_batch += 25 * rng.below(2)
    now = everything(pipettes, Milliliters(largest_batch))
    for was in before {
      expect now.any(source => source.factor == was.factor and source.scatter <= was.scatter + 1e-9)
    }

    before = now
  }
}

test "it finds each dilution that any mixes can make, and as exactly as they can" (seed: u64) {
  var rng = random.new(seed)
  trial = Trial {
    stocks: [Stock { name: "Rot", strength: 10 }],
    pipettes: List.filled_by(1 + rng.below(4), _ => any_pipette(edit rng)),
    settings: Settings { largest_batch: Milliliters(1 + rng.below(300)) },
  }

  found = everything(trial.pipettes, trial.settings.largest_batch)
  model = Model.new(trial)
  expect found.map(source => Solution { stock: 0, factor: source.factor }) == model.scatters.keys()
  for at, least in model.scatters.values() {
    expect (found[at].scatter - 100.0 * least).abs() < 1e-9
  }
}
