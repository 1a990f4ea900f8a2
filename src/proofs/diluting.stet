// Why the dilutions that are made from a series of sources meet the rules of a plan.
part of diluting

spec fn is_among(source: Source, sources: [Source]) -> Bool {
  any other in sources { identical(other, source) }
}

spec fn is_rising(sources: [Source]) -> Bool {
  every later in 0..sources.size {
    every earlier in 0..later { sources[earlier].factor < sources[later].factor }
  }
}

spec fn is_dosed(source: Source, doses: [Choice]) -> Bool {
  any dose in doses { dose.solution.factor == source.factor }
}

spec fn is_used(source: Source, sources: [Source], doses: [Choice]) -> Bool {
  source.factor == 1 or is_dosed(source, doses) or any child in sources {
    child.factor > source.factor and child.parent == source.factor
  }
}

spec fn are_used(sources: [Source], doses: [Choice]) -> Bool {
  every source in sources { is_used(source, sources, doses) }
}

spec fn is_exact_in(sources: [Source], dose: Choice) -> Bool {
  any source in sources {
    source.factor == dose.solution.factor
      and is_allowed(dose.draw.error(source.scatter), dose.allowed)
  }
}

spec fn has_a_mix(trial: Trial, made: Dilution) -> Bool {
  is_mix(
    made.mix,
    made.solution.factor / made.parent.factor,
    trial.pipettes,
    trial.settings.largest_batch.units,
  )
}

spec fn is_most_exact(mixer: Mixer, made: Dilution) -> Bool {
  mixer.best_mix(made.solution.factor / made.parent.factor) == some(made.mix)
}

// There's a dilution for each source but the stock itself.
spec fn follow(trial: Trial, stock: Size, sources: [Source], dilutions: [Dilution]) -> Bool {
  dilutions.size + 1 == sources.size and every at, made in dilutions {
    made.solution == Solution { stock, factor: sources[at + 1].factor }
      and made.parent == Solution { stock, factor: sources[at + 1].parent }
      and has_a_mix(trial, made)
  }
}

spec fn differs_only_in_mix(before: [Dilution], after: [Dilution], at: Size) -> Bool {
  at < before.size
    and after.size == before.size
    and after == before.with_item_at(at, after[at])
    and after[at].solution == before[at].solution
    and after[at].parent == before[at].parent
}

// With the most exact mixes, each of the first `count` dilutions scatters as its source says.
proof fn scatters_as_counted(
  bench: Bench,
  stock: Size,
  sources: [Source],
  dilutions: [Dilution],
  count: Int,
) {
  require bench.mixer.is_series(sources), follow(bench.trial, stock, sources, dilutions)
  require every made in dilutions { is_most_exact(bench.mixer, made) }
  require 0 <= count <= dilutions.size

  claim every source in sources[..count + 1] {
    identical(
      scatter_of(bench.trial.pipettes, dilutions[..count], Solution {
        stock,
        factor: source.factor,
      }),
      source.scatter,
    )
  }

  if count > 0 {
    scatters_as_counted(bench, stock, sources, dilutions, count - 1)
  }
}

proof fn batches_do_not_scatter(
  trial: Trial,
  before: [Dilution],
  after: [Dilution],
  solution: Solution,
) {
  require before.size == after.size,
    every at in 0..before.size {
      before[at].solution == after[at].solution
        and before[at].parent == after[at].parent
        and before[at].mix == after[at].mix
    }

  decreases before.size

  claim identical(
    scatter_of(trial.pipettes, before, solution),
    scatter_of(trial.pipettes, after, solution),
  )

  if before.find_where(made => made.solution == solution) is some(at) {
    batches_do_not_scatter(trial, before[..at], after[..at], before[at].parent)
  }
}

// A dilution that no dose draws from has a child, which is drawn from and so has a batch.
proof fn is_drawn_from(
  bench: Bench,
  stock: Size,
  sources: [Source],
  dilutions: [Dilution],
  doses: [Choice],
  at: Int,
) {
  require bench.mixer.is_series(sources), follow(bench.trial, stock, sources, dilutions)
  require 0 <= at < dilutions.size, is_used(sources[at + 1], sources, doses)
  require every dose in doses { dose.solution.stock == stock }
  require every made in dilutions[at + 1..] { is_right_amount(bench.trial, dilutions, doses, made) }

  claim uses_in_doses(doses, dilutions[at].solution)
      + uses_in_dilutions(dilutions, dilutions[at].solution)
    > 0
}

proof fn only_parent_is_affected(before: [Dilution], after: [Dilution], at: Size) {
  require differs_only_in_mix(before, after, at)

  claim every solution: Solution {
    if solution != before[at].parent {
      uses_in_dilutions(after, solution) == uses_in_dilutions(before, solution)
    }
  }
}

proof fn can_all_be_made(bench: Bench, stock: Size, sources: [Source], dilutions: [Dilution]) {
  require stock < bench.trial.stocks.size
  require bench.mixer.is_series(sources), follow(bench.trial, stock, sources, dilutions)

  claim every at in 0..dilutions.size { can_be_made(bench.trial, dilutions[..at], dilutions[at]) }
  claim every source in sources {
    is_at_hand(bench.trial, dilutions, Solution { stock, factor: source.factor })
  }
}

// The dilutions of one stock neither draw on those of another, nor change their errors.
proof fn stocks_are_apart(
  trial: Trial,
  first: [Dilution],
  second: [Dilution],
  stock: Size,
  doses: [Choice],
) {
  require every made in first { made.solution.stock < stock }, are_prepared(trial, first, doses)
  require every made in second { made.solution.stock == stock }, are_prepared(trial, second, doses)

  claim are_prepared(trial, first + second, doses)
  claim every dose in doses {
    if dose.solution.stock < stock and is_supplied(trial, first, dose)
        or dose.solution.stock == stock and is_supplied(trial, second, dose) {
      is_supplied(trial, first + second, dose)
    }
  }

  both = first + second
  prove every made in first { made.parent.stock < stock }
  prove every made in second { made.parent.stock == stock }
  prove every made in second { uses_in_dilutions(first, made.solution) == 0 }
  prove every dose in doses {
    part = if dose.solution.stock == stock { second } else { first }
    identical(
      scatter_of(trial.pipettes, both, dose.solution),
      scatter_of(trial.pipettes, part, dose.solution),
    )
  } by {
    scatters_are_apart(trial, first, second, stock, dose.solution)
  }
}

proof fn scatters_are_apart(
  trial: Trial,
  first: [Dilution],
  second: [Dilution],
  stock: Size,
  solution: Solution,
) {
  require every made in first { made.solution.stock != stock }
  require every made in second { made.solution.stock == stock and made.parent.stock == stock }
  decreases second.size

  claim identical(
    scatter_of(trial.pipettes, first + second, solution),
    scatter_of(trial.pipettes, if solution.stock == stock { second } else { first }, solution),
  )

  if second.find_where(made => made.solution == solution) is some(at) {
    scatters_are_apart(trial, first, second[..at], stock, second[at].parent)
  }
}
