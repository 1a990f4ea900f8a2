// Plans a whole trial. It starts with every dilution that could be made, which shows which baths
// are possible at all, and then does without as many dilutions as it can. Both go by the most exact
// mixes, and easier ones are only taken where the doses leave room for them.
part proofs/planner

import ./bench { Bench, can_be_mixed }
import ./diluting { uses_in_doses }
import ./dosing { Choice, Demand, Shelf, carries_out, is_choice, is_exact_from, is_possible }
import ./measure { can_be_set, volume_of }
import ./mixing
import ./plan {
  Dose, Draft, Filling, Outcome, Plan, Solution, fills_the_bath, follows_the_rules,
  refuses_only_the_impossible, uses_in_bath, uses_in_baths,
}
import ./sure { sure }
import ./trial { Bath, Trial }

// `demands` has the baths that can be made, and the shelf always serves them all.
type Search { bench: read Bench, demands: List<Demand>, shelf: Shelf }
  claim can_be_mixed(@bench.trial, @bench.mixer, @shelf)
  claim every demand in @demands { demand.trial == @bench.trial }
  claim serves(@bench, @demands, @shelf)

spec fn serves(bench: Bench, demands: [Demand], shelf: Shelf) -> Bool {
  every demand in demands { is_possible(bench.trial, demand.bath, shelf, bench.rack) }
}

// The draft is proved to pass the check. That still runs, so that the tests catch a slip before it
// gets as far as the prover.
pub fn make_plan(trial: Trial) -> Plan {
  claim result.trial == trial

  bench = Bench.new(trial)
  sure(Plan.checked(bench, propose(bench)))
}

fn propose(bench: Bench) -> Draft {
  claim follows_the_rules(bench.trial, result)
  claim refuses_only_the_impossible(bench, result.outcomes)

  Bench { trial, rack, everything, .. } = bench
  demands = trial.baths.map(bath => Demand.new(trial, bath))
  shelf = lean_shelf(bench, demands)

  var outcomes = List<Outcome>(), doses = List<Choice>()
  for at, demand in demands {
    invariant outcomes.size == at and refuses_only_the_impossible(bench, outcomes)
    invariant every row, outcome in outcomes {
      if outcome is :made(filling) {
        is_filled_from(trial, trial.baths[row], shelf, doses, filling)
      }
    }

    invariant every solution: Solution {
      uses_in_baths(outcomes, solution) == uses_in_doses(doses, solution)
    }

    picks = demand.pick(shelf, rack) else {
      outcomes.push(:refused(demand.problem(trial, everything, rack)))
      continue
    }

    filling = demand.fill(picks, rack)
    in_all_beakers = picks.repeat(demand.bath.beakers)
    prove every solution: Solution {
      uses_in_bath(:made(filling), solution) == uses_in_doses(in_all_beakers, solution)
    } by {
      draws_as_picked(trial, filling.doses, picks, solution)
      draws_for_each_beaker(picks, filling.beakers, solution)
    }

    outcomes.push(:made(filling))
    doses.append(in_all_beakers)
  }

  dilutions = diluting.of_all_stocks(bench, shelf, doses)

  // The dilutions supply every choice, and so every dose.
  prove every row, outcome in outcomes {
    if outcome is :made(filling) { fills_the_bath(trial, dilutions, trial.baths[row], filling) }
  }

  Draft { dilutions, outcomes }
}

// Returns a shelf that serves every bath that can be made at all, with few dilutions.
fn lean_shelf(bench: Bench, all_demands: [Demand]) -> Shelf {
  proved require every demand in all_demands { demand.trial == bench.trial }

  claim can_be_mixed(bench.trial, bench.mixer, result)
  claim every demand in all_demands {
    if is_possible(bench.trial, demand.bath, bench.everything, bench.rack) {
      is_possible(bench.trial, demand.bath, result, bench.rack)
    }
  }

  var demands = List<Demand>()
  for at, demand in all_demands {
    invariant every earlier in all_demands[..at] {
      if is_possible(bench.trial, earlier.bath, bench.everything, bench.rack) {
        any kept in demands { kept.bath == earlier.bath }
      }
    }

    if demand.pick(bench.everything, bench.rack) is not none { demands.push(demand) }
  }

  var search = Search { bench, demands, shelf: bench.everything }
  search.economize()
  search.shelf
}

// The ingredients compete for room in the baths, so a change to one may allow a change to another.
// It ends at a shelf that has nothing to drop or merge, and that exchanging leads back to.
fn Search.economize(edit self) {
  names = @bench.trial.ingredient_names()
  var lean_shelves = List<Shelf>()
  while not lean_shelves.has(@shelf) {
    before = copy @shelf
    for name in names { @drop_unneeded(name) }
    for name in names { @merge_two(name) }
    if @shelf != before { continue }

    lean_shelves.push(before)
    for name in names { @exchange_each(name) }
  }
}

// Returns the ingredient's dilutions that are on the shelf, with the weakest first.
fn Search.dilutions_of(self, name: Str) -> List<Solution> {
  var solutions = List<Solution>()
  for index, stock in @bench.trial.stocks {
    if stock.name != name { continue }
    for source in @shelf[index][1..] {
      solutions.push(Solution { stock: index, factor: source.factor })
    }
  }

  solutions.sorted_by(solution => {
    (F64(@bench.trial.stocks[solution.stock].strength) / F64(solution.factor), -solution.factor)
  })
}

// Returns the shelf as it would be with these dilutions of the ingredient.
fn Search.shelf_with(self, name: Str, solutions: [Solution]) -> Shelf {
  claim @is_variant(name, result)

  var shelf = copy @shelf
  for index, stock in @bench.trial.stocks {
    if stock.name != name { continue }
    wanted = solutions.filter(solution => solution.stock == index).map(solution => solution.factor)
    shelf[index] = @bench.mixer.reach(wanted)
  }

  shelf
}

// Whether the shelf differs from the search's own only in this ingredient.
spec fn Search.is_variant(self, name: Str, shelf: Shelf) -> Bool {
  can_be_mixed(@bench.trial, @bench.mixer, shelf) and every index, stock in @bench.trial.stocks {
    if stock.name != name { identical(shelf[index], @shelf[index]) }
  }
}

// A tenth of what a stroke costs in a dose. That's enough to steer away from a dilution that needs
// a laborious mix, and otherwise leaves the choice to the doses.
const mixing_stroke_cost = 0.04

// Returns the cost of the ingredient's baths and dilutions, or none if a bath can't be made.
fn Search.cost(self, name: Str, shelf: Shelf) -> F64? {
  proved require @is_variant(name, shelf)

  claim (result is not none) == serves(@bench, @demands, shelf)

  doses = try @doses_in_baths_with(name, shelf)
  var work = 0
  for index, stock in @bench.trial.stocks {
    if stock.name != name { continue }
    own = doses.filter(dose => dose.solution.stock == index)
    dilutions = diluting.dilute(@bench, index, shelf[index], own)
    work += dilutions.sum(made => mixing.work(made.mix, made.batches))
  }

  doses.sum(dose => dose.cost) + mixing_stroke_cost * F64(work)
}

// Returns the doses of every beaker, or none if one of those baths can't be made. The other baths
// aren't affected.
fn Search.doses_in_baths_with(self, name: Str, shelf: Shelf) -> List<Choice>? {
  proved require @is_variant(name, shelf)

  claim (result is not none) == serves(@bench, @demands, shelf)
  claim if result is some(doses) {
    every dose in doses { is_exact_from(shelf, dose) }
  }

  var doses = List<Choice>()
  for demand in @demands {
    if not demand.needs(name) { continue }
    picks = try demand.pick(shelf, @bench.rack)
    doses.append(picks.repeat(demand.bath.beakers))
  }

  doses
}

// Going from the weakest, a dilution stays only if some dose is too tiny for the stronger ones. So
// what stays takes the least room in the baths, and can serve the most of them.
fn Search.drop_unneeded(edit self, name: Str) {
  for unneeded in @dilutions_of(name) {
    others = @dilutions_of(name).filter(solution => solution != unneeded)
    shelf = @shelf_with(name, others)
    if @doses_in_baths_with(name, shelf) is not none { @shelf = shelf }
  }
}

// Looks for one dilution that can do the work of two.
fn Search.merge_two(edit self, name: Str) {
  kept = @dilutions_of(name)
  for at, first in kept {
    for second in kept[at + 1..] {
      others = kept.filter(solution => solution != first and solution != second)
      if @add_best(name, others, F64.infinity()) { return }
    }
  }
}

// What's left after dropping is only just weak enough, so a neighbor is often more exact for free.
fn Search.exchange_each(edit self, name: Str) {
  for outgoing in @dilutions_of(name) {
    others = @dilutions_of(name).filter(solution => solution != outgoing)
    cost = sure(@cost(name, @shelf))

    // The margin keeps float noise from making a dilution that costs the same look cheaper.
    if others.size < @dilutions_of(name).size { _ = @add_best(name, others, cost - 1e-6) }
  }
}

// Puts `others` on the shelf together with the dilution that completes them at the least cost, if
// there's one that costs less than `limit`.
fn Search.add_best(edit self, name: Str, others: List<Solution>, limit: F64) -> Bool {
  var best: Shelf? = none, least_cost = limit
  for stock in 0..@bench.trial.stocks.size {
    if @bench.trial.stocks[stock].name != name { continue }
    for factor in mixing.factors {
      candidate = Solution { stock, factor }
      if others.has(candidate) { continue }
      shelf = @shelf_with(name, copy others + [candidate])
      cost = @cost(name, shelf) else continue
      if cost < least_cost { (best, least_cost) = (shelf, cost) }
    }
  }

  @shelf = best else return false
  true
}
