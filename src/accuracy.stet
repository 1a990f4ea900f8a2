// The expected dosing error. All errors are in percent of the amount that the recipe asks for.
import ./measure { tolerance_of, volume_of }
import ./plan { Dilution, Dose, Filling, Mix, Plan, Solution }
import ./trial { Bath, ErrorPercent, Ingredient, Pipette, Trial }

// `rounding` is known in advance, and comes from having to stop at a mark. `scatter` may go either
// way, and comes from the pipettes' tolerances.
pub data DoseError { rounding: F64, scatter: F64 }

// `tolerance` is that of the strokes that deliver `volume`, and `source_scatter` that of the
// solution's strength.
pub fn DoseError.new(ideal: F64, volume: F64, tolerance: F64, source_scatter: F64) -> DoseError {
  DoseError {
    rounding: 100.0 * (volume - ideal) / ideal,
    scatter: combine(100.0 * tolerance / ideal, source_scatter * volume / ideal),
  }
}

pub fn DoseError.expected(self) -> F64 { @rounding.abs() + @scatter }

// The margin keeps an error that's exactly at the limit from being refused for its last bit.
pub fn is_allowed(error: F64, allowed: ErrorPercent) -> Bool { error <= F64(allowed) + 1e-9 }

// Separate measurements are seldom all off the same way, so they add up as squares.
pub fn combine(first: F64, second: F64) -> F64 { (first * first + second * second).sqrt() }

// Returns how much one step of dilution adds to the scatter of a solution's strength.
pub fn mix_scatter(mix: Mix, pipettes: [Pipette]) -> F64 {
  claim identical(result, scatter_of_mix(mix, pipettes))

  (aliquot, water) = (F64(measure.total(mix.aliquot)), F64(measure.total(mix.water)))
  of_aliquot = measure.tolerance(mix.aliquot, pipettes) / aliquot
  of_water = measure.tolerance(mix.water, pipettes) / water
  100.0 * water / (aliquot + water) * combine(of_aliquot, of_water)
}

pub spec fn scatter_of_mix(mix: Mix, pipettes: [Pipette]) -> F64 {
  (aliquot, water) = (F64(volume_of(mix.aliquot)), F64(volume_of(mix.water)))
  of_aliquot = F64(tolerance_of(mix.aliquot, pipettes)) / 10.0 / aliquot
  of_water = F64(tolerance_of(mix.water, pipettes)) / 10.0 / water
  100.0 * water / (aliquot + water) * combine(of_aliquot, of_water)
}

// The stocks are taken to be exact. The dilutions are in working order.
pub fn solution_scatter(pipettes: [Pipette], dilutions: [Dilution], solution: Solution) -> F64 {
  claim identical(result, scatter_of(pipettes, dilutions, solution))

  at = dilutions.find_where(made => made.solution == solution) else return 0.0
  inherited = solution_scatter(pipettes, dilutions[..at], dilutions[at].parent)
  combine(mix_scatter(dilutions[at].mix, pipettes), inherited)
}

pub spec fn scatter_of(pipettes: [Pipette], dilutions: [Dilution], solution: Solution) -> F64 {
  at = dilutions.find_where(made => made.solution == solution) else return 0.0
  inherited = scatter_of(pipettes, dilutions[..at], dilutions[at].parent)
  combine(scatter_of_mix(dilutions[at].mix, pipettes), inherited)
}

// Works out the error of a dose from the transfers that the sheet will list.
pub fn dose_error(
  trial: Trial,
  dilutions: [Dilution],
  bath: Bath,
  ingredient: Ingredient,
  dose: Dose,
) -> DoseError {
  claim identical(result, error_of(trial, dilutions, bath, ingredient, dose))

  of_stock = bath.ideal_microliters(ingredient, trial.stocks[dose.solution.stock])
  DoseError(
    of_stock * F64(dose.solution.factor),
    F64(measure.total(dose.transfers)),
    measure.tolerance(dose.transfers, trial.pipettes),
    solution_scatter(trial.pipettes, dilutions, dose.solution),
  )
}

pub spec fn error_of(
  trial: Trial,
  dilutions: [Dilution],
  bath: Bath,
  ingredient: Ingredient,
  dose: Dose,
) -> DoseError {
  require dose.solution.stock < trial.stocks.size

  of_stock = bath.ideal_microliters(ingredient, trial.stocks[dose.solution.stock])
  DoseError(
    of_stock * F64(dose.solution.factor),
    F64(volume_of(dose.transfers)),
    F64(tolerance_of(dose.transfers, trial.pipettes)) / 10.0,
    scatter_of(trial.pipettes, dilutions, dose.solution),
  )
}

pub fn dose_errors(plan: Plan, bath: Bath, filling: Filling) -> List<DoseError> {
  List.filled_by(filling.doses.size, at => {
    dose_error(plan.trial, plan.draft.dilutions, bath, bath.recipe[at], filling.doses[at])
  })
}

// A bath is as far off as its worst dye, whatever its auxiliaries' errors.
pub fn bath_error(plan: Plan, bath: Bath, filling: Filling) -> F64 {
  var worst = 0.0
  for at, error in dose_errors(plan, bath, filling) {
    if bath.recipe[at].kind() is :dye { worst = max(worst, error.expected()) }
  }

  worst
}
