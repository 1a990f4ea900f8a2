// The ways to make one solution from another, and which solutions that puts within reach.
import ./accuracy
import ./measure { Microliters }
import ./plan { Factor, Mix, max_factor }
import ./rack { Rack }
import ./trial { ErrorPercent, Settings }

// The dilutions that are considered: 1:2, 1:4, 1:5, 1:10, 1:20, 1:25 and so on.
pub const factors: List<Factor> = round_numbers(max_factor)[1..].map(number => Factor(number))

// Returns 1, 2, 2.5, 4 and 5 times each power of ten, where that's a whole number.
fn round_numbers(limit: Int) -> List<Int> {
  var numbers = List<Int>(), power = 1
  while power <= limit {
    for tenths in [10, 20, 25, 40, 50] {
      if tenths * power % 10 == 0 and tenths * power / 10 <= limit {
        numbers.push(tenths * power / 10)
      }
    }

    power *= 10
  }

  numbers
}

// A mix, and how much it adds to the scatter of a solution's strength.
data Way { mix: Mix, scatter: F64 }

// The ways to dilute by one ratio.
data Step { most_exact: Way, ways: List<Way> }

// `steps` has each ratio that can be mixed in one batch.
pub type Mixer { steps: Map<Int, Step>, spare: Int, allowed: ErrorPercent }

pub fn Mixer.new(rack: Rack, settings: Settings) -> Mixer {
  var ratios = Set<Int>()
  for factor in factors {
    ratios.add(factor)
    for parent in factors {
      if parent < factor and factor % parent == 0 { ratios.add(factor / parent) }
    }
  }

  var steps = Map<Int, Step>()
  for ratio in ratios {
    ways = mixes_for(rack, ratio, settings.largest_batch.units).map(mix => {
      Way { scatter: accuracy.mix_scatter(mix, rack.pipettes), mix }
    })

    most_exact = ways.min_by(way => way.scatter) else continue
    steps[ratio] = Step { most_exact, ways }
  }

  Mixer { steps, spare: settings.spare.units, allowed: settings.allowed_error }
}

// An aliquot is a round volume or an end of its pipette's range. The water goes in with the fewest
// strokes, or with any one pipette, which may be more exact.
fn mixes_for(rack: Rack, ratio: Int, largest_batch: Microliters) -> List<Mix> {
  var volumes = Set.of(round_numbers(largest_batch))
  for pipette in rack.pipettes {
    volumes.extend([pipette.smallest.units, pipette.largest.units])
  }

  var mixes = List<Mix>()
  for volume in volumes {
    size = volume * ratio
    if size > largest_batch { continue }
    quickest_water = rack.measure(size - volume) else continue
    waters = with_one_pipette(rack, size - volume) + [quickest_water]
    for aliquot in with_one_pipette(rack, volume) {
      for water in waters { mixes.push(Mix { size, aliquot, water }) }
    }
  }

  mixes
}

fn with_one_pipette(rack: Rack, volume: Microliters) -> List<List<measure.Transfer>> {
  var ways = List<List<measure.Transfer>>()
  for index in 0..rack.pipettes.size {
    if measure.split(rack.pipettes, index, volume) is some(transfers) { ways.push(transfers) }
  }

  ways
}

// A solution that can be made, from the one whose factor is `parent`. `scatter` is the least that
// any mix gives it.
pub data Source { factor: Factor, parent: Factor, scatter: F64 }

// Returns the stock itself, and each wanted dilution that can be made from it or from a stronger
// one of them. Each takes the parent that leaves it the most exact.
pub fn Mixer.reach(self, wanted: [Factor]) -> List<Source> {
  var sources: List<Source> = [Source { factor: 1, parent: 1, scatter: 0.0 }]
  for factor in wanted.sorted() {
    routes = sources.filter_map(parent => {
      if factor % parent.factor != 0 { return none }
      step = try @steps.get(factor / parent.factor)
      some(Source {
        factor,
        parent: parent.factor,
        scatter: accuracy.combine(parent.scatter, step.most_exact.scatter),
      })
    })

    if routes.min_by(route => route.scatter) is some(best) { sources.push(best) }
  }

  sources
}

fn Mixer.step(self, ratio: Int) -> read Step {
  @steps.get(ratio) else panic("the ratio came from `reach`")
}

// Returns the mix that `reach` counts on.
pub fn Mixer.most_exact(self, ratio: Int) -> Mix { @step(ratio).most_exact.mix }

// Of the mixes that are exact enough, returns the one that covers `drawn` microliters and the spare
// with the least work, and how many batches of it that takes.
pub fn Mixer.prepare(
  self,
  ratio: Int,
  drawn: Size,
  is_exact_enough: fn(Mix) -> Bool,
) -> (Mix, Size) {
  claim result.1 * result.0.size >= drawn + @spare

  needed = drawn + @spare
  ways = @easiest_first(@step(ratio), needed)
  easiest = ways.first_where(way => is_exact_enough(way.mix))
    else panic("the most exact mix is exact enough")

  (easiest.mix, needed.ceil_div(easiest.mix.size))
}

// One more stroke, or a larger batch, is worth it for a mix that costs the doses little. This only
// orders the mixes. Whether one is exact enough is up to the errors of the doses.
fn Mixer.easiest_first(self, step: Step, needed: Int) -> List<Way> {
  slight = max(1.1 * step.most_exact.scatter, F64(@allowed) / 3.0)
  step.ways.sorted_by(way => {
    Way { mix, scatter } = way
    batches = needed.ceil_div(mix.size)
    handicap = if scatter <= slight { 0 } else { 1 }
    (work(mix, batches) + handicap, max(scatter, slight), batches, Int(mix.size))
  })
}

// Counts the strokes, and one more for mixing each batch.
pub fn work(mix: Mix, batches: Int) -> Int {
  batches * (measure.stroke_count(mix.aliquot) + measure.stroke_count(mix.water) + 1)
}
