// How to make the dilutions that the chosen doses draw on: each one's mix, and how many batches.
part proofs/diluting

import ./accuracy { is_allowed, scatter_of }
import ./bench { Bench, can_be_mixed }
import ./dosing { Choice, Shelf, is_exact_from }
import ./mixing { Mixer, Source, is_mix }
import ./plan { Dilution, Solution, can_be_made, is_at_hand, uses_in_dilutions }
import ./trial { Trial }

// Each dilution can be made from those before it, is drawn from, and is enough.
pub spec fn are_prepared(trial: Trial, dilutions: [Dilution], doses: [Choice]) -> Bool {
  every at in 0..dilutions.size {
    can_be_made(trial, dilutions[..at], dilutions[at])
      and is_right_amount(trial, dilutions, doses, dilutions[at])
  }
}

spec fn is_right_amount(
  trial: Trial,
  dilutions: [Dilution],
  doses: [Choice],
  made: Dilution,
) -> Bool {
  drawn = uses_in_doses(doses, made.solution) + uses_in_dilutions(dilutions, made.solution)
  drawn > 0 and made.batches * made.mix.size >= drawn + trial.settings.spare.units
}

pub spec fn uses_in_doses(doses: [Choice], solution: Solution) -> Int {
  doses.sum(dose => if dose.solution == solution { dose.draw.volume } else { 0 })
}

// The dose's solution is there, and is mixed exactly enough to keep it within the limit.
pub spec fn is_supplied(trial: Trial, dilutions: [Dilution], dose: Choice) -> Bool {
  is_at_hand(trial, dilutions, dose.solution) and keeps_the_limit(trial, dilutions, dose)
}

spec fn keeps_the_limit(trial: Trial, dilutions: [Dilution], dose: Choice) -> Bool {
  scatter = scatter_of(trial.pipettes, dilutions, dose.solution)
  is_allowed(dose.draw.error(scatter), dose.allowed)
}

// Returns the dilutions of every stock, in working order.
pub fn of_all_stocks(bench: Bench, shelf: Shelf, doses: [Choice]) -> List<Dilution> {
  proved require can_be_mixed(bench.trial, bench.mixer, shelf)
  proved require every dose in doses { is_exact_from(shelf, dose) }

  claim are_prepared(bench.trial, result, doses)
  claim every dose in doses { is_supplied(bench.trial, result, dose) }

  var dilutions = List<Dilution>()
  for stock in 0..shelf.size {
    // The stocks are done one by one, and each leaves the earlier ones as they were.
    invariant are_prepared(bench.trial, dilutions, doses)
    invariant every dose in doses {
      if dose.solution.stock < stock { is_supplied(bench.trial, dilutions, dose) }
    }

    own = doses.filter(dose => dose.solution.stock == stock)
    more = dilute(bench, stock, in_use(bench.mixer, shelf[stock], own), own)

    proof stocks_are_apart(bench.trial, dilutions, more, stock, doses)
    dilutions.append(more)
  }

  dilutions
}

// Returns the stock, and the dilutions that a dose comes from or passes through. The search should
// have dropped any other, but no rule of a plan relies on that.
fn in_use(mixer: Mixer, sources: [Source], doses: [Choice]) -> List<Source> {
  proved require mixer.is_series(sources)

  claim mixer.is_series(result) and are_used(result, doses)
  claim every source in sources {
    if is_dosed(source, doses) { is_among(source, result) }
  }

  var used = List<Source>()
  for at, source in reverse sources {
    invariant is_rising(used)
    invariant every kept in used { is_among(kept, sources[at..]) and is_used(kept, used, doses) }
    invariant every passed in sources[at..] {
      if is_used(passed, used, doses) { is_among(passed, used) }
    }

    if source.factor == 1
        or doses.any(dose => dose.solution.factor == source.factor)
        or used.any(child => child.parent == source.factor) {
      used.insert(0, source)
    }
  }

  used
}

// The doses were chosen for the most exact mixes, so this starts with those. Each then gives way to
// the easiest that keeps every dose within the limit. A dilution's size depends on those that are
// made from it, so that goes from the last to the first.
pub fn dilute(bench: Bench, stock: Size, sources: [Source], doses: [Choice]) -> List<Dilution> {
  proved require stock < bench.trial.stocks.size and bench.mixer.is_series(sources)
  proved require every dose in doses { dose.solution.stock == stock and is_exact_in(sources, dose) }

  claim every made in result { made.solution.stock == stock }
  claim if are_used(sources, doses) { are_prepared(bench.trial, result, doses) }
  claim every dose in doses { is_supplied(bench.trial, result, dose) }

  var dilutions = sources[1..].map(source => Dilution {
    solution: Solution { stock, factor: source.factor },
    parent: Solution { stock, factor: source.parent },
    mix: bench.mixer.most_exact(source.factor / source.parent),
    batches: 0,
  })

  proof scatters_as_counted(bench, stock, sources, dilutions, sources.size - 1)
  for at in reverse 0..dilutions.size {
    invariant follow(bench.trial, stock, sources, dilutions)
    invariant every made in dilutions[..at] { is_most_exact(bench.mixer, made) }
    invariant if are_used(sources, doses) {
      every made in dilutions[at..] { is_right_amount(bench.trial, dilutions, doses, made) }
    }

    invariant every dose in doses { keeps_the_limit(bench.trial, dilutions, dose) }

    spec before = dilutions
    solution = dilutions[at].solution
    drawn = doses.sum(dose => if dose.solution == solution { Int(dose.draw.volume) } else { 0 })
      + plan.drawn_by_dilutions(dilutions, solution)
    prove if are_used(sources, doses) { drawn > 0 } by {
      is_drawn_from(bench, stock, sources, dilutions, doses, at)
    }

    ease(bench, edit dilutions, at, drawn, doses)
    proof only_parent_is_affected(before, dilutions, at)
  }

  proof can_all_be_made(bench, stock, sources, dilutions)
  dilutions
}

// Gives one dilution the easiest mix that keeps the doses within the limit, in batches that cover
// `drawn`. There is one, since the mix that it has now would do.
fn ease(bench: Bench, edit dilutions: List<Dilution>, at: Size, drawn: Size, doses: [Choice]) {
  require at < dilutions.size
  proved require is_most_exact(bench.mixer, dilutions[at])
  proved require every dose in doses { keeps_the_limit(bench.trial, dilutions, dose) }

  claim differs_only_in_mix(old dilutions, dilutions, at) and has_a_mix(bench.trial, dilutions[at])
  claim dilutions[at].batches * dilutions[at].mix.size >= drawn + bench.trial.settings.spare.units
  claim every dose in doses { keeps_the_limit(bench.trial, dilutions, dose) }

  ratio = dilutions[at].solution.factor / dilutions[at].parent.factor
  kind = bench.trial.stocks[dilutions[at].solution.stock].kind
  mixes = bench.mixer.easiest_first(ratio, drawn, kind)
  for tried, mix in mixes {
    invariant mixes[tried..].has((old dilutions)[at].mix)

    dilutions[at].mix = mix
    dilutions[at].batches = bench.mixer.batches(mix, drawn)
    prove if mix == (old dilutions)[at].mix {
      every dose in doses { keeps_the_limit(bench.trial, dilutions, dose) }
    } by {
      prove every dose in doses { keeps_the_limit(bench.trial, dilutions, dose) } by {
        batches_do_not_scatter(bench.trial, old dilutions, dilutions, dose.solution)
      }
    }

    if doses.all(dose => is_within_limit(bench.trial, dilutions, dose)) { return }
  }

  // The loop has returned by the time that it reaches the mix that the dilution had.
  prove false
}

// This is the error that a sheet with these dilutions would print for the dose.
fn is_within_limit(trial: Trial, dilutions: [Dilution], dose: Choice) -> Bool {
  claim result == keeps_the_limit(trial, dilutions, dose)

  scatter = accuracy.solution_scatter(trial.pipettes, dilutions, dose.solution)
  is_allowed(dose.draw.error(scatter), dose.allowed)
}
