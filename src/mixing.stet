// The ways to make one solution from another, and which solutions that puts within reach.
import ./accuracy
import ./measure { Microliters }
import ./plan { Factor, Mix, max_factor }
import ./rack { Rack }
import ./trial { Settings }

// The dilutions that are considered: 1:2, 1:4, 1:5, 1:10, 1:20, 1:25 and so on.
pub const factors: List<Factor> = round_numbers(max_factor)[1..].map(number => Factor(number))

// Returns 1, 2, 2.5, 4 and 5 times each power of ten, where that's a whole number.
fn round_numbers(limit: Int) -> List<Int> {
  var numbers = List<Int>(), power = 1
  while power <= limit {
    for tenths in [10, 20, 25, 40, 50] {
      if tenths * power % 10 == 0 and tenths * power / 10 <= limit {
        numbers.push(tenths * power / 10)
      }
    }

    power *= 10
  }

  numbers
}

// Doses are chosen before it's known how much of a dilution they'll need. So they count on
// `scatter`, which none of these mixes exceeds.
data Step { scatter: F64, mixes: List<Mix> }

// `steps` has each ratio that can be mixed in one batch.
pub type Mixer { steps: Map<Int, Step>, spare: Int }

pub fn Mixer.new(rack: Rack, settings: Settings) -> Mixer {
  var ratios = Set<Int>()
  for factor in factors {
    ratios.add(factor)
    for parent in factors {
      if parent < factor and factor % parent == 0 { ratios.add(factor / parent) }
    }
  }

  var steps = Map<Int, Step>()
  for ratio in ratios {
    mixes = mixes_for(rack, ratio, settings.largest_batch.units)
    best = mixes.min_by(mix => accuracy.mix_scatter(mix, rack.pipettes)) else continue

    // A third of the allowed error costs the dose little, and leaves a choice of batch sizes.
    least = accuracy.mix_scatter(best, rack.pipettes)
    scatter = max(1.1 * least, F64(settings.allowed_error) / 3.0)
    good_enough = mixes.filter(mix => accuracy.mix_scatter(mix, rack.pipettes) <= scatter)
    steps[ratio] = Step { scatter, mixes: good_enough }
  }

  Mixer { steps, spare: settings.spare.units }
}

// An aliquot is a round volume or an end of its pipette's range. The water goes in with the fewest
// strokes, or with any one pipette, which may be more exact.
fn mixes_for(rack: Rack, ratio: Int, largest_batch: Microliters) -> List<Mix> {
  var volumes = Set.of(round_numbers(largest_batch))
  for pipette in rack.pipettes {
    volumes.extend([pipette.smallest.units, pipette.largest.units])
  }

  var mixes = List<Mix>()
  for volume in volumes {
    size = volume * ratio
    if size > largest_batch { continue }
    quickest_water = rack.measure(size - volume) else continue
    waters = with_one_pipette(rack, size - volume) + [quickest_water]
    for aliquot in with_one_pipette(rack, volume) {
      for water in waters { mixes.push(Mix { size, aliquot, water }) }
    }
  }

  mixes
}

fn with_one_pipette(rack: Rack, volume: Microliters) -> List<List<measure.Transfer>> {
  var ways = List<List<measure.Transfer>>()
  for index in 0..rack.pipettes.size {
    if measure.split(rack.pipettes, index, volume) is some(transfers) { ways.push(transfers) }
  }

  ways
}

// A solution that can be made, from the one whose factor is `parent`.
pub data Source { factor: Factor, parent: Factor, scatter: F64 }

// Returns the stock itself, and each wanted dilution that can be made from it or from a stronger
// one of them. Each takes the parent that leaves it the most exact.
pub fn Mixer.reach(self, wanted: [Factor]) -> List<Source> {
  var sources: List<Source> = [Source { factor: 1, parent: 1, scatter: 0.0 }]
  for factor in wanted.sorted() {
    routes = sources.filter_map(parent => {
      if factor % parent.factor != 0 { return none }
      step = try @steps.get(factor / parent.factor)
      some(Source {
        factor,
        parent: parent.factor,
        scatter: accuracy.combine(parent.scatter, step.scatter),
      })
    })

    if routes.min_by(route => route.scatter) is some(best) { sources.push(best) }
  }

  sources
}

// Returns the mix that covers `drawn` microliters and the spare with the least work, and how many
// batches of it that takes.
pub fn Mixer.prepare(self, source: Source, drawn: Size) -> (Mix, Size) {
  claim result.1 * result.0.size >= drawn + @spare

  needed = drawn + @spare
  step = @steps.get(source.factor / source.parent) else panic("the source came from `reach`")
  easiest = step.mixes.min_by(mix => {
    strokes = measure.stroke_count(mix.aliquot) + measure.stroke_count(mix.water)
    (needed.ceil_div(mix.size), strokes, Int(mix.size))
  }) else panic("a step has a mix")

  (easiest, needed.ceil_div(easiest.size))
}
