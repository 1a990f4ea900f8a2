// A slow model of which baths can be made from a set of dilutions. It tries every mix, parent and
// mark, and works out the errors in grams, as NOTES.md describes them. It judges the
// planner's errors, strokes and water too, so it takes only types from the planner's modules.
import ./plan { Factor, Solution }
import ./trial { Bath, Ingredient, Pipette, Stock, Trial }
import ./water_model { Tolerances }

// `steps` has each ratio that can be mixed, and `scatters` each solution that can be made. Both say
// how far its strength may be off at best, as a fraction.
pub type Model {
  trial: Trial,
  waters: Frozen<Tolerances>,
  steps: Map<Int, F64>,
  pub readonly scatters: Map<Solution, F64>,
}

const round_numbers: List<Int> = [1, 2, 4, 5]
  + [1, 10, 100, 1000, 10_000, 100_000].flat_map(power => {
    [10, 20, 25, 40, 50].map(number => number * power)
  })

const factors: List<Int> = round_numbers.filter(number => number <= 1_000_000)

// It starts with every dilution that can be made.
pub fn Model.new(trial: Trial) -> Model {
  var ratios = Set<Int>(), dilutions = List<Solution>()
  for factor in factors[1..] {
    for parent in factors {
      if parent < factor and factor % parent == 0 { ratios.add(factor / parent) }
    }

    for stock in 0..trial.stocks.size { dilutions.push(Solution { stock, factor: Factor(factor) }) }
  }

  var largest = trial.settings.largest_batch
  for bath in trial.baths { largest = max(largest, bath.volume) }
  waters = Tolerances.new(trial.pipettes, largest.units)

  var steps = Map<Int, F64>()
  for ratio in ratios {
    if least_scatter(trial, waters, ratio) is some(least) { steps[ratio] = least }
  }

  Model { trial, waters: Frozen.of(waters), steps, scatters: Map() }.with_only(dilutions)
}

pub fn Model.with_only(self, dilutions: [Solution]) -> Model {
  var scatters = Map<Solution, F64>()
  for stock in 0..@trial.stocks.size { scatters[Solution { stock }] = 0.0 }
  for solution in dilutions.sorted_by(dilution => dilution.factor) {
    found = scatters.filter_map((parent, inherited) => {
      if parent.stock != solution.stock or solution.factor % parent.factor != 0 { return none }
      some(inherited.hypot(try @steps.get(solution.factor / parent.factor)))
    })

    if found.min_by(scatter => scatter) is some(least) { scatters[solution] = least }
  }

  Model { ..self, scatters }
}

// Tries every aliquot that dilutes by this ratio, with the most exact water. The strength is
// aliquot / size, and the two terms are how much of it each liquid's tolerance can change.
fn least_scatter(trial: Trial, waters: Tolerances, ratio: Int) -> F64? {
  var least: F64? = none
  for pipette in trial.pipettes {
    step = pipette.step.units
    for aliquot in step..=trial.settings.largest_batch.units / ratio by step {
      size = aliquot * ratio
      of_water = waters.of(size - aliquot) else continue
      (_, of_aliquot) = water_model.with_one(pipette, aliquot) else continue
      by_aliquot = microliters_off(of_aliquot) * (1.0 / F64(aliquot) - 1.0 / F64(size))
      scatter = by_aliquot.hypot(microliters_off(of_water) / F64(size))
      least = min(scatter, least else scatter)
    }
  }

  least
}

fn microliters_off(tolerance: Int) -> F64 { F64(tolerance) / 10.0 }

pub fn Model.can_measure(self, volume: Int) -> Bool { @waters.value.of(volume) is not none }

pub fn Model.can_make(self, bath: Bath) -> Bool {
  doses = bath.recipe.map(ingredient => @doses(bath, ingredient, @limit(ingredient)))
  @can_fill(bath.volume.units, doses)
}

pub fn Model.limit(self, ingredient: Ingredient) -> F64 {
  F64(
    if ingredient.amount is :percent(_) {
      @trial.settings.allowed_error
    } else {
      @trial.settings.auxiliary_error
    }
  )
}

fn Model.can_fill(self, room: Int, doses: [List<Int>]) -> Bool {
  if room < 0 or doses.any(volumes => volumes.is_empty()) { return false }
  first = doses.first() else return @can_measure(room)
  first.any(volume => @can_fill(room - volume, doses[1..]))
}

// Returns each volume, of any solution, that doses the ingredient within `allowed` percent.
pub fn Model.doses(self, bath: Bath, ingredient: Ingredient, allowed: F64) -> List<Int> {
  var volumes = Set<Int>()
  for solution, scatter in @scatters {
    stock = @trial.stocks[solution.stock]
    if stock.name != ingredient.name { continue }
    target = Target { bath, ingredient, stock, factor: solution.factor, scatter }
    for pipette in @trial.pipettes { volumes.extend(target.marks(pipette, allowed)) }
  }

  volumes.keys()
}

// One ingredient, to be dosed from one solution.
data Target { bath: Bath, ingredient: Ingredient, stock: Stock, factor: Int, scatter: F64 }

// Returns the grams that the recipe asks for.
pub fn grams_of(bath: Bath, ingredient: Ingredient) -> F64 {
  match ingredient.amount {
    :percent(percent) => F64(bath.fabric) * F64(percent) / 100.0
    :grams_per_liter(per_liter) => F64(per_liter) * (F64(bath.volume.units) / 1e6)
  }
}

// In percent.
fn Target.error(self, volume: Int, tolerance: Int) -> F64 {
  wanted = grams_of(@bath, @ingredient)
  grams_per_microliter = F64(@stock.strength) / F64(@factor) / 1e6
  given = F64(volume) * grams_per_microliter
  spread = (microliters_off(tolerance) * grams_per_microliter).hypot(given * @scatter)
  100.0 * ((given - wanted).abs() + spread) / wanted
}

// A dose goes to the next mark up or down, or to whichever of the pipette's marks is the most
// exact. The ideal volume is kept as a fraction, to tell when it's right on a mark.
fn Target.marks(self, pipette: Pipette, allowed: F64) -> List<Int> {
  numerator = match @ingredient.amount {
    :percent(percent) => i128(@bath.fabric.units) * percent.units * @factor
    :grams_per_liter(per_liter) => i128(@bath.volume.units) * per_liter.units * @factor * 100
  }

  denominator = i128(@stock.strength.units) * 100
  ideal = F64(numerator) / F64(denominator)
  (room, leeway) = (@bath.volume.units, ideal * allowed / 100.0 + 1.0)
  if ideal - leeway > F64(room) { return [] }

  step = pipette.step.units
  first = ((ideal - leeway) / F64(step)).to_int() else panic("it fits in the bath")
  last = ((ideal + leeway) / F64(step)).to_int() else panic("it nearly fits in the bath")
  var errors = List<(Int, F64)>()
  for mark in max(first, 1)..=last {
    (_, tolerance) = water_model.with_one(pipette, mark * step) else continue
    errors.push((mark * step, @error(mark * step, tolerance)))
  }

  candidates = [
    errors.last_where(((volume, _)) => denominator * volume < numerator),
    errors.first_where(((volume, _)) => denominator * volume == numerator),
    errors.first_where(((volume, _)) => denominator * volume > numerator),
    errors.min_by(((_, error)) => error),
  ]

  candidates.filter_map(candidate => {
    (volume, error) = try candidate
    if volume <= room and error <= allowed + 1e-9 { some(volume) } else { none }
  })
}
