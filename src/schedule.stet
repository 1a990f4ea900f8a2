// When each dose goes into its bath, and in which order.
import ./measure { total, volume_of }
import ./plan { Dose, Filling, Outcome }
import ./trial { Minutes, Stock, max_minutes }

spec fn is_due(stocks: [Stock], dose: Dose, minutes: Int) -> Bool {
  stocks.get(dose.solution.stock) is some(stock) and stock.minutes == minutes
}

// Returns the doses that go into the bath at this time, in working order.
pub fn doses_at(stocks: [Stock], filling: Filling, minutes: Minutes) -> List<Dose> {
  // No dose is left out, given twice or given at another time.
  claim every dose: Dose {
    result.count(listed => listed == dose)
      == if is_due(stocks, dose, minutes) {
        filling.doses.count(planned => planned == dose)
      } else {
        0
      }
  }

  filling.doses
    .filter(dose => stocks[dose.solution.stock].minutes == minutes)
    .sorted_by(dose => rank(stocks, stocks[dose.solution.stock]))
}

// Auxiliaries go in the order of their first stocks. Dyes tie for last, and so keep the recipe's.
fn rank(stocks: [Stock], stock: Stock) -> Size {
  if stock.kind is :dye { return stocks.size }
  stocks.find_where(first => first.name == stock.name) else panic("it's one of the stocks")
}

// Returns how many microliters the bath holds before its later additions.
pub fn starting_volume(stocks: [Stock], filling: Filling) -> Int {
  claim result
    == volume_of(filling.water) + filling.doses.sum(dose => if is_due(stocks, dose, 0) {
      volume_of(dose.transfers)
    } else {
      0
    })

  total(filling.water) + filling.doses.sum(dose => {
    if stocks[dose.solution.stock].minutes == 0 { total(dose.transfers) } else { 0 }
  })
}

spec fn gets_something(stocks: [Stock], outcomes: [Outcome], minutes: Int) -> Bool {
  any outcome in outcomes {
    outcome is :made(filling) and any dose in filling.doses { is_due(stocks, dose, minutes) }
  }
}

// Returns each time after the start at which a planned bath gets something, earliest first.
pub fn later_times(stocks: [Stock], outcomes: [Outcome]) -> List<Minutes> {
  claim every later in 0..result.size {
    every earlier in 0..later { result[earlier] < result[later] }
  }

  claim every minutes: Minutes {
    result.has(minutes) == (minutes > 0 and gets_something(stocks, outcomes, minutes))
  }

  var is_used = List.filled(max_minutes + 1, false)
  for row, outcome in outcomes {
    :made(filling) = outcome else continue
    for at, dose in filling.doses {
      invariant every minutes: Minutes {
        is_used[minutes]
          == (gets_something(stocks, outcomes[..row], minutes)
            or any done in filling.doses[..at] { is_due(stocks, done, minutes) })
      }

      is_used[stocks[dose.solution.stock].minutes] = true
    }
  }

  var times = List<Minutes>()
  for minutes in 1..max_minutes + 1 {
    if is_used[minutes] { times.push(minutes) }
  }

  times
}
