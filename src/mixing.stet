// The ways to make one solution from another, and which solutions that puts within reach.
import ./accuracy
import ./measure { Microliters, Transfer, can_be_set, volume_of }
import ./plan { Factor, Mix, max_factor }
import ./rack { Rack }
import ./trial { Kind, Pipette, Settings }

// The dilutions that are considered: 1:2, 1:4, 1:5, 1:10, 1:20, 1:25 and so on.
pub const factors: List<Factor> = round_numbers(max_factor)[1..].map(number => Factor(number))

// Returns 1, 2, 2.5, 4 and 5 times each power of ten, where that's a whole number.
fn round_numbers(limit: Int) -> List<Int> {
  var numbers = List<Int>(), power = 1
  while power <= limit {
    for tenths in [10, 20, 25, 40, 50] {
      if tenths * power % 10 == 0 and tenths * power / 10 <= limit {
        numbers.push(tenths * power / 10)
      }
    }

    power *= 10
  }

  numbers
}

// Whether the mix can be measured, fits in one batch, and dilutes by exactly this ratio.
pub spec fn is_mix(mix: Mix, ratio: Int, pipettes: [Pipette], largest_batch: Int) -> Bool {
  mix.size <= largest_batch
    and can_be_set(mix.aliquot, pipettes)
    and can_be_set(mix.water, pipettes)
    and volume_of(mix.aliquot) + volume_of(mix.water) == mix.size
    and volume_of(mix.aliquot) * ratio == mix.size
}

// A mix, and how much it adds to the scatter of a solution's strength.
data Way { mix: Mix, scatter: F64 }

// The ways to dilute by one ratio.
data Step { most_exact: Way, ways: List<Way> }

// `steps` has each ratio that can be mixed in one batch.
pub type Mixer {
  pub readonly pipettes: ProofOnly<List<Pipette>>,
  pub readonly settings: Settings,
  steps: Map<Int, Step>,
}
  claim every ratio, step in @steps {
    is_step(step, ratio, @pipettes, @settings.largest_batch.units)
  }

spec fn is_step(step: Step, ratio: Int, pipettes: [Pipette], largest_batch: Int) -> Bool {
  every way in step.ways { is_mix(way.mix, ratio, pipettes, largest_batch) }
    and any way in step.ways { way.mix == step.most_exact.mix }
    and identical(step.most_exact.scatter, accuracy.scatter_of_mix(step.most_exact.mix, pipettes))
}

pub fn Mixer.new(rack: Rack, settings: Settings) -> Mixer {
  claim result.pipettes == rack.pipettes and result.settings == settings

  var ratios = Set<Int>()
  for factor in factors {
    ratios.add(factor)
    for parent in factors {
      if parent < factor and factor % parent == 0 { ratios.add(factor / parent) }
    }
  }

  largest_batch = settings.largest_batch.units
  exact_rack = Rack.new(rack.pipettes, largest_batch, :least_tolerance)
  var steps = Map<Int, Step>()
  for ratio in ratios {
    ways = mixes_for(rack, exact_rack, ratio, largest_batch).map(mix => {
      Way { scatter: accuracy.mix_scatter(mix, rack.pipettes), mix }
    })

    most_exact = ways.min_by(way => way.scatter) else continue
    steps[ratio] = Step { most_exact, ways }
  }

  Mixer { pipettes: proof_only(rack.pipettes), settings, steps }
}

// An aliquot is a round volume, an end of its pipette's range, or the most exact of all. The water
// goes in with any one pipette, with the fewest strokes, or with the least tolerance.
fn mixes_for(rack: Rack, exact_rack: Rack, ratio: Int, largest_batch: Microliters) -> List<Mix> {
  proved require exact_rack.pipettes == rack.pipettes

  claim every mix in result { is_mix(mix, ratio, rack.pipettes, largest_batch) }

  var volumes = Set.of(round_numbers(largest_batch))
  for pipette in rack.pipettes {
    volumes.extend([pipette.smallest.units, pipette.largest.units])
  }

  if most_exact_aliquot(exact_rack, ratio, largest_batch) is some(volume) { volumes.add(volume) }

  var mixes = List<Mix>()
  for volume in volumes {
    size = volume * ratio
    if size > largest_batch { continue }
    var waters = with_one_pipette(rack, size - volume)
    waters.push_unique(rack.measure(size - volume) else continue)
    waters.push_unique(exact_rack.measure(size - volume) else continue)
    for aliquot in with_one_pipette(rack, volume) {
      for water in waters { mixes.push(Mix { size, aliquot, water }) }
    }
  }

  mixes
}

// Tries every mark, and returns the volume that scatters the least.
fn most_exact_aliquot(exact_rack: Rack, ratio: Int, largest_batch: Microliters) -> Microliters? {
  var best: Microliters? = none, least = F64.infinity()
  for pipette in exact_rack.pipettes {
    for volume in pipette.smallest.units..=largest_batch / ratio by pipette.step.units {
      strokes = measure.strokes_for(pipette, volume) else continue
      of_aliquot = measure.stroke_tolerance(pipette, strokes) / F64(volume)
      if of_aliquot >= least { continue }

      water = volume * (ratio - 1)
      tolerance = exact_rack.least_tolerance(water) else continue
      scatter = accuracy.combine(of_aliquot, tolerance / F64(water))

      // The margin keeps float noise from favoring a multiple of the same mix.
      if scatter < least - 1e-15 { (best, least) = (volume, scatter) }
    }
  }

  best
}

fn with_one_pipette(rack: Rack, volume: Microliters) -> List<List<Transfer>> {
  claim every way in result { can_be_set(way, rack.pipettes) and volume_of(way) == volume }

  var ways = List<List<Transfer>>()
  for index in 0..rack.pipettes.size {
    if measure.split(rack.pipettes, index, volume) is some(transfers) { ways.push(transfers) }
  }

  ways
}

// A solution that can be made, from the one whose factor is `parent`. `scatter` is the least that
// any mix gives it.
pub data Source { factor: Factor, parent: Factor, scatter: F64 }

// The stock comes first, and each of the others is made from one that's before it.
pub spec fn Mixer.is_series(self, sources: [Source]) -> Bool {
  sources.size > 0
    and sources[0].factor == 1
    and identical(sources[0].scatter, 0.0)
    and every later in 0..sources.size {
      every earlier in 0..later { sources[earlier].factor < sources[later].factor }
    }
    and every source in sources {
      if source.factor > 1 {
        factors.has(source.factor) and any parent in sources { @is_made_from(source, parent) }
      }
    }
}

pub spec fn Mixer.is_made_from(self, source: Source, parent: Source) -> Bool {
  mix = @best_mix(source.factor / parent.factor) else return false
  source.parent == parent.factor
    and parent.factor < source.factor
    and source.factor % parent.factor == 0
    and identical(
      source.scatter,
      accuracy.combine(accuracy.scatter_of_mix(mix, @pipettes), parent.scatter),
    )
}

pub spec fn Mixer.best_mix(self, ratio: Int) -> Mix? {
  step = @steps.get(ratio) else return none
  step.most_exact.mix
}

// Returns the stock itself, and each wanted dilution that can be made from it or from a stronger
// one of them. Each takes the parent that leaves it the most exact.
pub fn Mixer.reach(self, wanted: [Factor]) -> List<Source> {
  claim @is_series(result)

  var sources: List<Source> = [Source { factor: 1, parent: 1, scatter: 0.0 }]
  for at, factor in factors {
    invariant @is_series(sources)
    invariant every source in sources {
      every later in factors[at..] { source.factor < later }
    }

    if not wanted.has(factor) { continue }
    routes = sources.filter_map(parent => {
      if factor % parent.factor != 0 { return none }
      step = try @steps.get(factor / parent.factor)
      some(Source {
        factor,
        parent: parent.factor,
        scatter: accuracy.combine(step.most_exact.scatter, parent.scatter),
      })
    })

    if routes.min_by(route => route.scatter) is some(best) { sources.push(best) }
  }

  sources
}

fn Mixer.step(self, ratio: Int) -> read Step {
  proved require @best_mix(ratio) is not none

  @steps.get(ratio) else never
}

// Returns the mix that `reach` counts on.
pub fn Mixer.most_exact(self, ratio: Int) -> Mix {
  proved require @best_mix(ratio) is not none

  claim @best_mix(ratio) == some(result)
  claim is_mix(result, ratio, @pipettes, @settings.largest_batch.units)

  @step(ratio).most_exact.mix
}

// Returns how many batches cover `drawn` microliters and the spare.
pub fn Mixer.batches(self, mix: Mix, drawn: Size) -> Size {
  claim result * mix.size >= drawn + @settings.spare.units

  (drawn + @settings.spare.units).ceil_div(mix.size)
}

// Returns the mixes for this ratio, beginning with the one that covers `drawn` microliters with the
// least work. One more stroke, or a larger batch, is worth it for a mix that costs the doses
// little. This only orders the mixes. Whether one is exact enough is up to the errors of the doses.
pub fn Mixer.easiest_first(self, ratio: Int, drawn: Size, kind: Kind) -> List<Mix> {
  proved require @best_mix(ratio) is not none

  claim every mix in result { is_mix(mix, ratio, @pipettes, @settings.largest_batch.units) }
  claim any mix in result { @best_mix(ratio) == some(mix) }

  step = @step(ratio)
  slight = max(1.1 * step.most_exact.scatter, F64(@settings.allowed_for(kind)) / 3.0)
  ways = step.ways.sorted_by(way => {
    Way { mix, scatter } = way
    batches = @batches(mix, drawn)
    handicap = if scatter <= slight { 0 } else { 1 }
    (work(mix, batches) + handicap, max(scatter, slight), batches, Int(mix.size))
  })

  var mixes = List<Mix>()
  for way in take ways { mixes.push(take way.mix) }
  mixes
}

// Counts the strokes, and one more for mixing each batch.
pub fn work(mix: Mix, batches: Int) -> Int {
  batches * (measure.stroke_count(mix.aliquot) + measure.stroke_count(mix.water) + 1)
}
