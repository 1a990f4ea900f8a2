// The expected dosing error. All errors are in percent of the dye that the recipe asks for.
import ./measure
import ./plan { Dilution, Dose, Filling, Mix, Plan, Solution }
import ./trial { Bath, ErrorPercent, Pipette }

// `rounding` is known in advance, and comes from having to stop at a mark. `scatter` may go either
// way, and comes from the pipettes' tolerances.
pub data DoseError { rounding: F64, scatter: F64 }

// `tolerance` is that of the strokes that deliver `volume`, and `source_scatter` that of the
// solution's strength.
pub fn DoseError.new(ideal: F64, volume: Int, tolerance: F64, source_scatter: F64) -> DoseError {
  DoseError {
    rounding: 100.0 * (F64(volume) - ideal) / ideal,
    scatter: combine(100.0 * tolerance / ideal, source_scatter * F64(volume) / ideal),
  }
}

pub fn DoseError.expected(self) -> F64 { @rounding.abs() + @scatter }

// The margin keeps an error that's exactly at the limit from being refused for its last bit.
pub fn is_allowed(error: F64, allowed: ErrorPercent) -> Bool { error <= F64(allowed) + 1e-9 }

// Separate measurements are seldom all off the same way, so they add up as squares.
pub fn combine(first: F64, second: F64) -> F64 { (first * first + second * second).sqrt() }

// Returns how much one step of dilution adds to the scatter of a solution's strength.
pub fn mix_scatter(mix: Mix, pipettes: [Pipette]) -> F64 {
  (aliquot, water) = (F64(measure.total(mix.aliquot)), F64(measure.total(mix.water)))
  of_aliquot = measure.tolerance(mix.aliquot, pipettes) / aliquot
  of_water = measure.tolerance(mix.water, pipettes) / water
  100.0 * water / (aliquot + water) * combine(of_aliquot, of_water)
}

// The stocks are taken to be exact.
pub fn solution_scatter(pipettes: [Pipette], dilutions: [Dilution], solution: Solution) -> F64 {
  dilution = dilutions.first_where(made => made.solution == solution) else return 0.0
  inherited = solution_scatter(pipettes, dilutions, dilution.parent)
  combine(mix_scatter(dilution.mix, pipettes), inherited)
}

// Works out the error of each dose from the transfers that the sheet will list.
pub fn dose_errors(plan: Plan, bath: Bath, filling: Filling) -> List<DoseError> {
  List.filled_by(filling.doses.size, at => {
    Dose { solution, transfers } = filling.doses[at]
    of_stock = bath.ideal_microliters(bath.recipe[at], plan.trial.stocks[solution.stock])
    DoseError(
      of_stock * F64(solution.factor),
      measure.total(transfers),
      measure.tolerance(transfers, plan.trial.pipettes),
      solution_scatter(plan.trial.pipettes, plan.draft.dilutions, solution),
    )
  })
}

// A bath is as far off as its worst dye.
pub fn bath_error(plan: Plan, bath: Bath, filling: Filling) -> F64 {
  var worst = 0.0
  for error in dose_errors(plan, bath, filling) { worst = max(worst, error.expected()) }
  worst
}
