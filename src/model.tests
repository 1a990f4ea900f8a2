// A slow model of which baths can be made from a set of dilutions. It tries every mix, parent and
// mark, and goes only by the errors that the sheet would print. It judges mixing, dosing and the
// planner, so it mustn't call them.
import ./accuracy { DoseError }
import ./measure { Microliters, Transfer }
import ./plan { Factor, Mix, Solution }
import ./rack { Rack }
import ./trial { Bath, Ingredient, Pipette, Trial }

// `scatters` has each solution that can be made, and how exact it is at best.
pub type Model { trial: Trial, rack: Rack, scatters: Map<Solution, F64> }

const round_numbers: List<Int> = [1, 2, 4, 5]
  + [1, 10, 100, 1000, 10_000].flat_map(power => {
    [10, 20, 25, 40, 50].map(number => number * power)
  })
  + [1_000_000]

pub fn every_dilution(trial: Trial) -> List<Solution> {
  var dilutions = List<Solution>()
  for stock in 0..trial.stocks.size {
    for factor in round_numbers[1..] { dilutions.push(Solution { stock, factor: Factor(factor) }) }
  }

  dilutions
}

// Baths and batches may hold up to 250 mL.
pub fn Model.new(trial: Trial, dilutions: [Solution]) -> Model {
  var model = Model { trial, rack: Rack.new(trial.pipettes, 250_000), scatters: Map() }
  for stock in 0..trial.stocks.size { model.scatters[Solution { stock }] = 0.0 }
  for solution in dilutions.sorted_by(dilution => dilution.factor) {
    var found = List<F64>()
    for parent, inherited in model.scatters {
      if parent.stock != solution.stock or solution.factor % parent.factor != 0 { continue }
      for mix in model.mixes(solution.factor / parent.factor) {
        found.push(accuracy.combine(accuracy.mix_scatter(mix, trial.pipettes), inherited))
      }
    }

    if found.min_by(scatter => scatter) is some(least) { model.scatters[solution] = least }
  }

  model
}

fn Model.mixes(self, ratio: Int) -> List<Mix> {
  var volumes = copy round_numbers, mixes = List<Mix>()
  for pipette in @trial.pipettes {
    volumes.extend([pipette.smallest.units, pipette.largest.units])
  }

  for volume in volumes {
    size = volume * ratio
    if size > @trial.settings.largest_batch.units { continue }
    var waters = @with_one_pipette(size - volume)
    if @rack.measure(size - volume) is some(quickest) { waters.push(quickest) }
    for aliquot in @with_one_pipette(volume) {
      for water in waters { mixes.push(Mix { size, aliquot, water }) }
    }
  }

  mixes
}

fn Model.with_one_pipette(self, volume: Microliters) -> List<List<Transfer>> {
  ways = List.filled_by(@trial.pipettes.size, at => measure.split(@trial.pipettes, at, volume))
  ways.filter_map(way => way)
}

pub fn Model.can_make(self, bath: Bath) -> Bool {
  @can_fill(bath.volume.units, bath.recipe.map(ingredient => @doses(bath, ingredient)))
}

fn Model.can_fill(self, room: Int, doses: [List<Int>]) -> Bool {
  if room < 0 or doses.any(volumes => volumes.is_empty()) { return false }
  first = doses.first() else return @rack.can_measure(room)
  first.any(volume => @can_fill(room - volume, doses[1..]))
}

// Returns each volume, of any solution, that doses the ingredient within the allowed error.
pub fn Model.doses(self, bath: Bath, ingredient: Ingredient) -> List<Int> {
  var volumes = Set<Int>()
  for solution, scatter in @scatters {
    stock = @trial.stocks[solution.stock]
    if stock.dye != ingredient.dye { continue }
    ideal = bath.ideal_microliters(ingredient, stock) * F64(solution.factor)
    for pipette in @trial.pipettes {
      volumes.extend(@marks(pipette, ideal, scatter, bath.volume.units))
    }
  }

  volumes.keys()
}

// A dose goes to the next mark up or down, or to whichever of the pipette's marks is the most
// exact.
fn Model.marks(self, pipette: Pipette, ideal: F64, scatter: F64, room: Int) -> List<Int> {
  allowed = @trial.settings.allowed_error
  leeway = ideal * F64(allowed) / 100.0 + 1.0
  if ideal - leeway > F64(room) { return [] }

  step = pipette.step.units
  first = ((ideal - leeway) / F64(step)).to_int() else panic("it fits in the bath")
  last = ((ideal + leeway) / F64(step)).to_int() else panic("it nearly fits in the bath")
  var within = List<(Microliters, F64)>()
  for mark in max(first, 1)..=last {
    volume = Microliters(mark * step)
    strokes = measure.strokes_for(pipette, volume) else continue
    error = DoseError(ideal, volume, measure.stroke_tolerance(pipette, strokes), scatter).expected()
    if accuracy.is_allowed(error, allowed) { within.push((volume, error)) }
  }

  (most_exact, _) = within.min_by(((_, error)) => error) else return []
  nearest = measure.nearest_volumes(pipette, ideal)
  within
    .filter(((volume, _)) => volume <= room and (volume == most_exact or nearest.has(volume)))
    .map(((volume, _)) => Int(volume))
}
