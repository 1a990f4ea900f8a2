// A plan for a trial, and the rules that it has to meet. A Plan only comes from `Plan.checked`, so
// no sheet is written for one that breaks a rule.
import ./accuracy { dose_error, error_of, is_allowed }
import ./bench { Bench }
import ./dosing { Demand, is_possible }
import ./measure { Microliters, Transfer, can_be_set, total, volume_of }
import ./trial { Bath, Beakers, Ingredient, Name, Pipette, Trial }

pub const max_factor = 1_000_000

pub type Factor = Int where 1 <= it <= max_factor

// One of the trial's stocks, made `factor` times weaker. With a factor of 1 it's the stock itself.
pub data Solution { stock: Size, factor: Factor = 1 }

// `aliquot` is drawn from the parent, and makes up one batch of `size` together with `water`.
pub data Mix { size: Microliters, aliquot: List<Transfer>, water: List<Transfer> }
pub data Dilution { solution: Solution, parent: Solution, mix: Mix, batches: Size }

pub data Dose { solution: Solution, transfers: List<Transfer> }

// Each of the beakers gets these doses and this water. The doses are in the order of the recipe.
pub data Filling { doses: List<Dose>, water: List<Transfer>, beakers: Beakers }

// Why a bath can't be made.
pub type Problem =
  | no_pipettes
  | no_stock(Name)
  | volume_off_scale
  // The microliters that its doses take at the least, and that its auxiliaries take undiluted.
  | too_large(needed: F64, of_auxiliaries: F64)
  | too_small(Name)                     // even from the weakest solution that can be made
  | too_coarse(name: Name, error: F64)  // the least error that's possible, in percent
  | water_off_scale

pub type Outcome = made(Filling) | refused(Problem)

// The dilutions are in working order, and the outcomes in the order of the trial's baths.
pub data Draft { dilutions: List<Dilution>, outcomes: List<Outcome> }

pub type Plan { pub readonly trial: Trial, pub readonly draft: Draft, bench: ProofOnly<Bench> }
  claim follows_the_rules(@trial, @draft)
  claim @bench.trial == @trial and refuses_only_the_impossible(@bench, @draft.outcomes)

pub fn Plan.checked(bench: Bench, take draft: Draft) -> Plan? {
  claim (result is not none)
    == (follows_the_rules(bench.trial, draft)
      and refuses_only_the_impossible(bench, draft.outcomes))
  claim if result is some(plan) { plan.trial == bench.trial and identical(plan.draft, draft) }

  if not is_sound(bench.trial, draft) or not are_refusals_needed(bench, draft.outcomes) {
    return none
  }

  Plan { trial: bench.trial, draft, bench: proof_only(bench) }
}

// No bath is given up if there's a way to make it, from any of the solutions that can be mixed.
pub spec fn refuses_only_the_impossible(bench: Bench, outcomes: [Outcome]) -> Bool {
  every at, bath in bench.trial.baths {
    if outcomes.get(at) is some(:refused(_)) {
      not is_possible(bench.trial, bath, bench.everything, bench.rack)
    }
  }
}

pub spec fn follows_the_rules(trial: Trial, draft: Draft) -> Bool {
  draft.outcomes.size == trial.baths.size
    and every at in 0..draft.outcomes.size {
      if draft.outcomes[at] is :made(filling) {
        fills_the_bath(trial, draft.dilutions, trial.baths[at], filling)
      }
    }
    and every at in 0..draft.dilutions.size {
      can_be_made(trial, draft.dilutions[..at], draft.dilutions[at])
        and is_enough(trial, draft, draft.dilutions[at])
        and all_uses(draft, draft.dilutions[at].solution) > 0
    }
}

// Each ingredient of the recipe has its dose, and every beaker is exactly full.
pub spec fn fills_the_bath(trial: Trial, made: [Dilution], bath: Bath, filling: Filling) -> Bool {
  filling.beakers == bath.beakers
    and filling.doses.size == bath.recipe.size
    and every at in 0..filling.doses.size {
      is_dose_of(trial, made, bath, bath.recipe[at], filling.doses[at])
    }
    and can_be_set(filling.water, trial.pipettes)
    and filling.doses.sum(dose => volume_of(dose.transfers)) + volume_of(filling.water)
      == bath.volume.units
}

// It's from a solution of that ingredient, and its expected error is within the limit for its kind.
spec fn is_dose_of(
  trial: Trial,
  made: [Dilution],
  bath: Bath,
  ingredient: Ingredient,
  dose: Dose,
) -> Bool {
  is_at_hand(trial, made, dose.solution)
    and trial.stocks[dose.solution.stock].name == ingredient.name
    and can_be_set(dose.transfers, trial.pipettes)
    and is_allowed(
      error_of(trial, made, bath, ingredient, dose).expected(),
      trial.settings.allowed_for(ingredient.kind()),
    )
}

// It's a new solution, made from one that's already there in batches that aren't too large, and is
// as strong as its label says.
pub spec fn can_be_made(trial: Trial, earlier: [Dilution], dilution: Dilution) -> Bool {
  is_at_hand(trial, earlier, dilution.parent)
    and not is_at_hand(trial, earlier, dilution.solution)
    and dilution.solution.stock == dilution.parent.stock
    and dilution.mix.size <= trial.settings.largest_batch.units
    and can_be_set(dilution.mix.aliquot, trial.pipettes)
    and can_be_set(dilution.mix.water, trial.pipettes)
    and volume_of(dilution.mix.aliquot) + volume_of(dilution.mix.water) == dilution.mix.size
    and volume_of(dilution.mix.aliquot) * dilution.solution.factor
      == dilution.mix.size * dilution.parent.factor
}

spec fn is_enough(trial: Trial, draft: Draft, dilution: Dilution) -> Bool {
  dilution.batches * dilution.mix.size
    >= all_uses(draft, dilution.solution) + trial.settings.spare.units
}

spec fn all_uses(draft: Draft, solution: Solution) -> Int {
  uses_in_baths(draft.outcomes, solution) + uses_in_dilutions(draft.dilutions, solution)
}

pub spec fn uses_in_baths(outcomes: [Outcome], solution: Solution) -> Int {
  outcomes.sum(outcome => uses_in_bath(outcome, solution))
}

pub spec fn uses_in_dilutions(dilutions: [Dilution], solution: Solution) -> Int {
  dilutions.sum(child => {
    if child.parent == solution { child.batches * volume_of(child.mix.aliquot) } else { 0 }
  })
}

pub spec fn uses_in_bath(outcome: Outcome, solution: Solution) -> Int {
  :made(filling) = outcome else return 0
  in_one_beaker =
    filling.doses.sum(dose => if dose.solution == solution { volume_of(dose.transfers) } else { 0 })
  filling.beakers * in_one_beaker
}

pub spec fn is_at_hand(trial: Trial, made: [Dilution], solution: Solution) -> Bool {
  solution.stock < trial.stocks.size
    and (solution.factor == 1 or any dilution in made { dilution.solution == solution })
}

// No swatch gets the wrong shade. The grams in each dose are the recipe's share of the fabric's
// weight or of the full bath, give or take the limit for its kind. This is worked out without the
// formula for the expected error or the planner's choice of limit, so a slip in those can't let a
// wrong amount through. The margin is for float noise.
pub proof fn gives_the_recipe(plan: Plan, row: Size, at: Size) {
  require row < plan.trial.baths.size, at < plan.trial.baths[row].recipe.size

  claim if plan.draft.outcomes[row] is :made(filling) {
    has_the_grams(
      plan.trial,
      plan.trial.baths[row],
      plan.trial.baths[row].recipe[at],
      filling.doses[at],
    )
  }

  bath = plan.trial.baths[row]
  if plan.draft.outcomes[row] is :made(filling) {
    dose = filling.doses[at]
    prove 0 <= volume_of(dose.transfers) <= bath.volume.units
    exact_enough_is_close(plan.trial, plan.draft.dilutions, bath, bath.recipe[at], dose)
  }
}

spec fn has_the_grams(trial: Trial, bath: Bath, ingredient: Ingredient, dose: Dose) -> Bool {
  stock = trial.stocks.get(dose.solution.stock) else return false
  given = F64(volume_of(dose.transfers)) * F64(stock.strength) / F64(dose.solution.factor) / 1e6
  (wanted, allowed) = match ingredient.amount {
    :percent(percent) => (F64(bath.fabric) * F64(percent) / 100.0, trial.settings.allowed_error)
    :grams_per_liter(strength) =>
      (F64(bath.volume) * F64(strength) / 1000.0, trial.settings.auxiliary_error)
  }

  stock.name == ingredient.name and (given / wanted - 1.0).abs() * 100.0 <= F64(allowed) + 1e-8
}

proof fn exact_enough_is_close(
  trial: Trial,
  made: [Dilution],
  bath: Bath,
  ingredient: Ingredient,
  dose: Dose,
) {
  require is_dose_of(trial, made, bath, ingredient, dose)
  require 0 <= volume_of(dose.transfers) <= bath.volume.units

  claim has_the_grams(trial, bath, ingredient, dose) by { cases ingredient.amount }

  error = error_of(trial, made, bath, ingredient, dose)
  prove error.scatter >= 0.0
  prove is_allowed(error.rounding.abs(), trial.settings.allowed_for(ingredient.kind()))
}

// Returns how many microliters of the solution go into beakers and further dilutions.
pub fn Draft.drawn_from(self, solution: Solution) -> Int {
  claim result == all_uses(self, solution)

  @outcomes.sum(outcome => outcome.drawn_from(solution)) + drawn_by_dilutions(@dilutions, solution)
}

pub fn drawn_by_dilutions(dilutions: [Dilution], solution: Solution) -> Int {
  claim result == uses_in_dilutions(dilutions, solution)

  dilutions.sum(child => {
    if child.parent == solution { child.batches * total(child.mix.aliquot) } else { 0 }
  })
}

fn Outcome.drawn_from(self, solution: Solution) -> Int {
  claim result == uses_in_bath(self, solution)

  :made(filling) = self else return 0
  filling.beakers
    * filling.doses.sum(dose => if dose.solution == solution { total(dose.transfers) } else { 0 })
}

fn are_refusals_needed(bench: Bench, outcomes: [Outcome]) -> Bool {
  claim result == refuses_only_the_impossible(bench, outcomes)

  for at, bath in bench.trial.baths {
    if outcomes.get(at) is not some(:refused(_)) { continue }
    if Demand.new(bench.trial, bath).pick(bench.everything, bench.rack) is not none { return false }
  }

  true
}

fn is_sound(trial: Trial, draft: Draft) -> Bool {
  claim result == follows_the_rules(trial, draft)

  if draft.outcomes.size != trial.baths.size { return false }
  for at, outcome in draft.outcomes {
    :made(filling) = outcome else continue
    if not is_sound_filling(trial, draft.dilutions, trial.baths[at], filling) { return false }
  }

  for at, dilution in draft.dilutions {
    if not is_sound_dilution(trial, draft.dilutions[..at], dilution) { return false }
    drawn = draft.drawn_from(dilution.solution)
    if drawn <= 0 { return false }
    if dilution.batches * dilution.mix.size < drawn + trial.settings.spare.units { return false }
  }

  true
}

fn is_sound_filling(trial: Trial, made: [Dilution], bath: Bath, filling: Filling) -> Bool {
  claim result == fills_the_bath(trial, made, bath, filling)

  if filling.beakers != bath.beakers or filling.doses.size != bath.recipe.size { return false }
  for at, dose in filling.doses {
    if not exists(trial, made, dose.solution) { return false }
    if trial.stocks[dose.solution.stock].name != bath.recipe[at].name { return false }
    if not are_on_scale(dose.transfers, trial.pipettes) { return false }
    error = dose_error(trial, made, bath, bath.recipe[at], dose).expected()
    if not is_allowed(error, trial.settings.allowed_for(bath.recipe[at].kind())) { return false }
  }

  dosed = filling.doses.sum(dose => total(dose.transfers))
  are_on_scale(filling.water, trial.pipettes) and dosed + total(filling.water) == bath.volume.units
}

fn is_sound_dilution(trial: Trial, earlier: [Dilution], dilution: Dilution) -> Bool {
  claim result == can_be_made(trial, earlier, dilution)

  Dilution { solution, parent, mix, .. } = dilution
  exists(trial, earlier, parent)
    and not exists(trial, earlier, solution)
    and solution.stock == parent.stock
    and mix.size <= trial.settings.largest_batch.units
    and are_on_scale(mix.aliquot, trial.pipettes)
    and are_on_scale(mix.water, trial.pipettes)
    and total(mix.aliquot) + total(mix.water) == mix.size
    and total(mix.aliquot) * solution.factor == mix.size * parent.factor
}

fn exists(trial: Trial, made: [Dilution], solution: Solution) -> Bool {
  claim result == is_at_hand(trial, made, solution)

  solution.stock < trial.stocks.size
    and (solution.factor == 1 or made.any(dilution => dilution.solution == solution))
}

fn are_on_scale(transfers: [Transfer], pipettes: [Pipette]) -> Bool {
  claim result == can_be_set(transfers, pipettes)

  transfers.all(transfer => {
    pipette = pipettes.get(transfer.pipette) else return false
    pipette.smallest.units <= transfer.volume <= pipette.largest.units
      and transfer.volume % pipette.step.units == 0
  })
}
