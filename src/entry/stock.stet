// A stock's dialog, and what entering a stock does to the rest of the trial.
part of entry

table StockField | empty: Field {
  name           | Field { label: "Name" }
  strength       | Field { label: "Strength", unit: "g/L" }
  auxiliary      | Field { label: "Auxiliary", is_ticked: false }
  time           | Field { label: "Time", unit: "minutes" }
}

fn stock_fields(stock: Stock) -> List<Field> {
  StockField.all.map(field => match field {
    :name => Field { ..field.empty, text: stock.name }
    :strength => Field { ..field.empty, text: number(stock.strength) }
    :auxiliary => Field { ..field.empty, is_ticked: stock.kind is :auxiliary }
    :time => Field { ..field.empty, text: if stock.minutes == 0 { "" } else { "{stock.minutes}" } }
  })
}

// A name that's already known keeps its spelling. If an ingredient's only stock gets a new name,
// the recipes follow it.
fn Entry.put_stock(self, edit trial: Trial) {
  spec row = @replaces else (old trial).stocks.size
  claim if succeeds {
    @says<FourPlaces>(Int(StockField.strength), trial.stocks[row].strength.units)
      and (@digits(Int(StockField.time)).is_empty()
        or @says<NoPlaces>(Int(StockField.time), trial.stocks[row].minutes))
  }

  // Another stock's time only moves if this one had that stock's name, and still has it.
  claim if succeeds {
    every at, other in (old trial).stocks {
      if at != row and trial.stocks[at].minutes != other.minutes {
        @replaces is not none
          and (old trial).stocks[row].name == other.name
          and trial.stocks[row].name == other.name
      }
    }
  }

  stocked = trial.stocks.map(stock => stock.name)
  typed = @name(stocked + trial.ingredient_names().filter(name => not stocked.has(name)))
  strength = @strength(Int(StockField.strength))
  kind: Kind = if @fields[Int(StockField.auxiliary)].is_ticked == true { :auxiliary } else { :dye }

  var renamed: Name? = none
  if @replaces is some(index) {
    before = trial.stocks[index].name
    if trial.stocks.count(stock => stock.name == before) == 1 { renamed = before }
  }

  others = trial.ingredient_names().filter(name => some(name) != renamed)
  known = others.first_where(name => is_same_name(name, typed))
  var entered = Stock { name: known else typed, strength, kind }
  if @replaces is some(index) and is_same_ingredient(trial.stocks[index], entered) {
    entered.minutes = @minutes(kind) else 0
    for edit stock in trial.stocks {
      if is_same_ingredient(stock, entered) { stock.minutes = entered.minutes }
    }
  } else {
    entered.minutes = @joining_minutes(entered, trial.stocks)
  }

  put(edit trial.stocks, @replaces, entered)
  if known is not none { return }

  for edit bath in trial.baths {
    for edit ingredient in bath.recipe {
      if some(ingredient.name) == renamed { ingredient.name = typed }
    }
  }
}

// Returns none for a blank.
fn Entry.minutes(self, kind: Kind) -> Minutes? {
  if @digits(Int(StockField.time)).is_empty() { return none }
  minutes = @units<NoPlaces>(Int(StockField.time), 0, 600)
  if minutes > 0 and kind is :dye {
    fail Mistake {
      field: Int(StockField.time),
      message: "A dye goes in at the start, so clear its time.",
    }
  }

  minutes
}

// A stock that's new to an auxiliary has to have that one's time, which a blank stands for.
fn Entry.joining_minutes(self, entered: Stock, stocks: [Stock]) -> Minutes {
  typed = @minutes(entered.kind)
  joined = stocks.first_where(stock => is_same_ingredient(stock, entered)) else return typed else 0
  if typed is some(minutes) and minutes != joined.minutes {
    time = if joined.minutes == 0 {
      "at the start"
    } else {
      "after {joined.minutes.with_noun("minute", "minutes")}"
    }

    message = "{joined.name} goes in {time}. Clear the time to give this stock the same."
    fail Mistake { field: Int(StockField.time), message }
  }

  joined.minutes
}

fn is_same_ingredient(first: Stock, second: Stock) -> Bool {
  first.name == second.name and first.kind == second.kind
}
