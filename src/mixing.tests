import ./example

fn mixer(settings: Settings = Settings {}) -> Mixer {
  Mixer.new(Rack.new(example.trial().pipettes, settings.largest_batch.units), settings)
}

// Returns the aliquot, the water and the number of batches.
fn prepared(factor: Factor, drawn: Size, settings: Settings = Settings {}) -> (Int, Int, Int) {
  mix = mixer(settings).easiest_first(factor, drawn)[0]
  (measure.total(mix.aliquot), measure.total(mix.water), mixer(settings).batches(mix, drawn))
}

test "the factors are round numbers" {
  expect factors[..9] == [2, 4, 5, 10, 20, 25, 40, 50, 100] and factors.last() == 1_000_000
}

test "a batch grows with what's drawn from it, and with the spare" {
  expect prepared(10, 5000) == (10_000, 90_000, 1)
  expect prepared(10, 5000, Settings { allowed_error: 3 }) == (1000, 9000, 1)
  expect prepared(10, 8001, Settings { allowed_error: 3 }) == (10_000, 90_000, 1)
}

test "more than the largest batch is mixed several times" {
  expect prepared(10, 600_000) == (25_000, 225_000, 3)
}

test "a dilution that's too weak for one step needs another before it" {
  expect mixer().reach([10_000]).size == 1
  expect mixer().reach([10_000, 100]).map(source => (source.factor, source.parent))
    == [(1, 1), (100, 1), (10_000, 100)]
}

test "a dilution comes straight from the stock when that's more exact" {
  expect mixer().reach([10, 100]).map(source => source.parent) == [1, 1, 1]
}

test "there's always a mix that scatters no more than the doses counted on" (drawn: u32) {
  (shared, pipettes) = (mixer(), example.trial().pipettes)
  for source in shared.reach(factors)[1..] {
    mixes = shared.easiest_first(source.factor / source.parent, drawn)
    expect mixes.any(mix => accuracy.mix_scatter(mix, pipettes) <= source.scatter + 1e-9)
  }
}
