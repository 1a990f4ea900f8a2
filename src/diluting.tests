import ./dosing { Demand }
import ./helpers { bath_of, trial_of }

test "of a shelf with every dilution, only those that lead to a dose are made" {
  bench = Bench.new(trial_of([bath_of([("Rot", 0.00001)])]))
  demand = Demand.new(bench.trial, bench.trial.baths[0])
  doses = demand.pick(bench.everything, bench.rack) else panic("it can be made")
  var solution = Solution { stock: 1 }
  for made in of_all_stocks(bench, bench.everything, doses) {
    expect made.parent == solution
    solution = made.solution
  }

  expect solution == doses[0].solution and solution.factor > 1000
}
