// Plans a whole trial. It starts with every dilution that could be made, which shows which baths
// are possible at all, and then does without as many dilutions as it can.
import ./dosing { Demand, Shelf }
import ./mixing { Mixer }
import ./plan { Dilution, Draft, Outcome, Plan, Solution }
import ./rack { Rack }
import ./trial { Trial }

// `demands` has the baths that can be made, and the shelf always serves them all.
data Search { trial: Trial, rack: Rack, mixer: Mixer, demands: List<Demand>, shelf: Shelf }

pub fn make_plan(trial: Trial) -> Plan {
  claim result.trial == trial

  Plan.checked(trial, propose(trial)) else panic("the planner broke one of the rules of a plan")
}

fn propose(trial: Trial) -> Draft {
  var largest = trial.settings.largest_batch
  for bath in trial.baths { largest = max(largest, bath.volume) }
  rack = Rack.new(trial.pipettes, largest.units)
  mixer = Mixer.new(rack, trial.settings)
  everything = List.filled(trial.stocks.size, mixer.reach(mixing.factors))

  all_demands = trial.baths.map(bath => Demand.new(trial, bath))
  demands = all_demands.filter(demand => demand.cost(everything, rack) is not none)
  var search = Search { trial, rack, mixer, demands, shelf: everything }
  search.economize()

  outcomes = all_demands.map(demand => {
    if demand.fill(search.shelf, search.rack) is some(filling) { return Outcome.made(filling) }
    Outcome.refused(demand.problem(trial, everything, search.rack))
  })

  search.with_dilutions(outcomes)
}

// The dyes compete for room in the baths, so a change to one may allow a change to another. Each
// change leaves fewer dilutions, or as many at a lower cost, so this ends.
fn Search.economize(edit self) {
  dyes = @trial.dyes()
  loop {
    before = copy @shelf
    for dye in dyes { @drop_unneeded(dye) }
    for dye in dyes { @merge_two(dye) }
    if @shelf != before { continue }

    for dye in dyes { @exchange_each(dye) }
    if @shelf == before { return }
  }
}

// Returns the dye's dilutions that are on the shelf, with the weakest first.
fn Search.dilutions_of(self, dye: Str) -> List<Solution> {
  var solutions = List<Solution>()
  for index, stock in @trial.stocks {
    if stock.dye != dye { continue }
    for source in @shelf[index][1..] {
      solutions.push(Solution { stock: index, factor: source.factor })
    }
  }

  solutions.sorted_by(solution => {
    (F64(@trial.stocks[solution.stock].strength) / F64(solution.factor), -solution.factor)
  })
}

// Replaces the dye's dilutions on the shelf.
fn Search.put_on_shelf(edit self, dye: Str, solutions: [Solution]) {
  for index, stock in @trial.stocks {
    if stock.dye != dye { continue }
    wanted = solutions.filter(solution => solution.stock == index).map(solution => solution.factor)
    @shelf[index] = @mixer.reach(wanted)
  }
}

// Returns the cost of the dye's baths with these dilutions, or none if one of them can't be made.
// The shelf is left as it was.
fn Search.cost_with(edit self, dye: Str, solutions: [Solution]) -> F64? {
  before = @dilutions_of(dye)
  @put_on_shelf(dye, solutions)
  cost = @cost(dye)
  @put_on_shelf(dye, before)
  cost
}

fn Search.cost(self, dye: Str) -> F64? {
  var total = 0.0
  for demand in @demands {
    if demand.needs(dye) { total += try demand.cost(@shelf, @rack) }
  }

  total
}

// Going from the weakest, a dilution stays only if some dose is too tiny for the stronger ones. So
// what stays takes the least room in the baths, and can serve the most of them.
fn Search.drop_unneeded(edit self, dye: Str) {
  for unneeded in @dilutions_of(dye) {
    others = @dilutions_of(dye).filter(solution => solution != unneeded)
    if @cost_with(dye, others) is not none { @put_on_shelf(dye, others) }
  }
}

// Looks for one dilution that can do the work of two.
fn Search.merge_two(edit self, dye: Str) {
  kept = @dilutions_of(dye)
  for at, first in kept {
    for second in kept[at + 1..] {
      others = kept.filter(solution => solution != first and solution != second)
      if @add_best(dye, others, F64.infinity()) { return }
    }
  }
}

// What's left after dropping is only just weak enough, so a neighbor is often more exact for free.
fn Search.exchange_each(edit self, dye: Str) {
  for outgoing in @dilutions_of(dye) {
    others = @dilutions_of(dye).filter(solution => solution != outgoing)
    cost = @cost(dye) else panic("the shelf serves every bath")
    if others.size < @dilutions_of(dye).size { _ = @add_best(dye, others, cost - 1e-6) }
  }
}

// Puts `others` on the shelf together with the dilution that completes them at the least cost, if
// there's one that costs less than `limit`.
fn Search.add_best(edit self, dye: Str, others: List<Solution>, limit: F64) -> Bool {
  var best: Solution? = none, least_cost = limit
  for stock in 0..@trial.stocks.size {
    if @trial.stocks[stock].dye != dye { continue }
    for factor in mixing.factors {
      candidate = Solution { stock, factor }
      if others.has(candidate) { continue }
      cost = @cost_with(dye, copy others + [candidate]) else continue
      if cost < least_cost { (best, least_cost) = (candidate, cost) }
    }
  }

  @put_on_shelf(dye, others + [best else return false])
  true
}

// A dilution's size depends on those that are made from it, so this goes from the last to the
// first.
fn Search.with_dilutions(self, take outcomes: List<Outcome>) -> Draft {
  var draft = Draft { dilutions: [], outcomes }
  for stock, sources in reverse @shelf {
    for source in reverse sources[1..] {
      solution = Solution { stock, factor: source.factor }
      (mix, batches) = @mixer.prepare(source, draft.drawn_from(solution))
      parent = Solution { stock, factor: source.parent }
      draft.dilutions.insert(0, Dilution { solution, parent, mix, batches })
    }
  }

  draft
}
