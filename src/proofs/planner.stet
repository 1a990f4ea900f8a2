// What ties a bath's transfers to the choices that the dilutions were made for.
part of planner

// All that a filling needs, as long as the dilutions supply the choices.
spec fn is_filled_from(
  trial: Trial,
  bath: Bath,
  shelf: Shelf,
  choices: [Choice],
  filling: Filling,
) -> Bool {
  filling.beakers == bath.beakers
    and filling.doses.size == bath.recipe.size
    and every at, dose in filling.doses {
      any choice in choices {
        is_choice(trial, bath, bath.recipe[at], shelf, choice) and carries_out(trial, dose, choice)
      }
    }
    and can_be_set(filling.water, trial.pipettes)
    and filling.doses.sum(dose => volume_of(dose.transfers)) + volume_of(filling.water)
      == bath.volume.units
}

proof fn draws_as_picked(trial: Trial, doses: [Dose], picks: [Choice], solution: Solution) {
  require doses.size == picks.size,
    every at in 0..picks.size { carries_out(trial, doses[at], picks[at]) }

  claim doses.sum(dose => if dose.solution == solution { volume_of(dose.transfers) } else { 0 })
    == uses_in_doses(picks, solution)
}

proof fn draws_for_each_beaker(picks: [Choice], beakers: Size, solution: Solution) {
  claim uses_in_doses(picks.repeat(beakers), solution) == beakers * uses_in_doses(picks, solution)

  if beakers > 0 { draws_for_each_beaker(picks, beakers - 1, solution) }
}
