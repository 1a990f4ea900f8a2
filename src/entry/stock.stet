// A stock's dialog, and what entering a stock does to the rest of the trial.
part of entry

table StockField | empty: Field {
  name           | Field { label: "Name" }
  strength       | Field { label: "Strength", unit: "g/L" }
  auxiliary      | Field { label: "Auxiliary", is_ticked: false }
  time           | Field { label: "Time", unit: "minutes" }
}

fn stock_fields(stock: Stock) -> List<Field> {
  StockField.all.map(field => match field {
    :name => Field { ..field.empty, text: stock.name }
    :strength => Field { ..field.empty, text: number(stock.strength) }
    :auxiliary => Field { ..field.empty, is_ticked: stock.kind is :auxiliary }
    :time => Field { ..field.empty, text: if stock.minutes == 0 { "" } else { "{stock.minutes}" } }
  })
}

fn Entry.stock(self, trial: Trial) -> Stock {
  name = @ingredient_name(trial)
  strength = @strength(Int(StockField.strength))
  is_auxiliary = @fields[Int(StockField.auxiliary)].is_ticked == true
  var entered = Stock { name, strength, kind: if is_auxiliary { :auxiliary } else { :dye } }
  if @replaces is some(index) and is_same_ingredient(trial.stocks[index], entered) {
    entered.minutes = @minutes(entered.kind) else 0
  } else {
    entered.minutes = @joining_minutes(entered, trial.stocks)
  }

  entered
}

// A name that's already known keeps its spelling, unless this is its only stock.
fn Entry.ingredient_name(self, trial: Trial) -> Name {
  stocked = trial.stocks.map(stock => stock.name)
  var known = trial.ingredient_names()
  typed = @name(stocked + known.filter(name => not stocked.has(name)))
  if @replaces is some(index) and is_only_stock(trial.stocks, index) {
    known.retain(name => name != stocked[index])
  }

  known.first_where(name => is_same_name(name, typed)) else typed
}

// Returns none for a blank.
fn Entry.minutes(self, kind: Kind) -> Minutes? {
  if @digits(Int(StockField.time)).is_empty() { return none }
  minutes = @units<NoPlaces>(Int(StockField.time), 0, 600)
  if minutes > 0 and kind is :dye {
    fail Mistake {
      field: Int(StockField.time),
      message: "A dye goes in at the start, so clear its time.",
    }
  }

  minutes
}

// A stock that's new to an auxiliary has to have that one's time, which a blank stands for.
fn Entry.joining_minutes(self, entered: Stock, stocks: [Stock]) -> Minutes {
  typed = @minutes(entered.kind)
  joined = stocks.first_where(stock => is_same_ingredient(stock, entered)) else return typed else 0
  if typed is some(minutes) and minutes != joined.minutes {
    time = if joined.minutes == 0 {
      "at the start"
    } else {
      "after {joined.minutes.with_noun("minute", "minutes")}"
    }

    message = "{joined.name} goes in {time}. Clear the time to give this stock the same."
    fail Mistake { field: Int(StockField.time), message }
  }

  joined.minutes
}

fn is_same_ingredient(first: Stock, second: Stock) -> Bool {
  first.name == second.name and first.kind == second.kind
}

fn is_only_stock(stocks: [Stock], index: Size) -> Bool {
  stocks.count(stock => stock.name == stocks[index].name) == 1
}

// Unlike a bath or a pipette, an edited stock can change other stocks and the recipes.
fn Entry.put_stock(self, edit trial: Trial) {
  spec row = @replaces else (old trial).stocks.size
  claim if succeeds {
    @says<FourPlaces>(Int(StockField.strength), trial.stocks[row].strength.units)
      and (@digits(Int(StockField.time)).is_empty()
        or @says<NoPlaces>(Int(StockField.time), trial.stocks[row].minutes))
  }

  // Another stock's time only moves if this one had that stock's name, and still has it.
  claim if succeeds {
    every at, other in (old trial).stocks {
      if at != row and trial.stocks[at].minutes != other.minutes {
        @replaces is not none
          and (old trial).stocks[row].name == other.name
          and trial.stocks[row].name == other.name
      }
    }
  }

  entered = @stock(trial)
  if @replaces is some(index) {
    before = trial.stocks[index]
    if is_same_ingredient(before, entered) {
      share_time(edit trial.stocks, entered)
    } else if is_renaming(trial, index, entered.name) {
      rename_in_recipes(edit trial.baths, before.name, entered.name)
    }
  }

  put(edit trial.stocks, @replaces, entered)
}

fn share_time(edit stocks: List<Stock>, entered: Stock) {
  for edit stock in stocks {
    if is_same_ingredient(stock, entered) { stock.minutes = entered.minutes }
  }
}

// An ingredient is renamed when its only stock gets a name that no ingredient has yet.
fn is_renaming(trial: Trial, index: Size, name: Name) -> Bool {
  is_only_stock(trial.stocks, index) and not trial.ingredient_names().has(name)
}

fn rename_in_recipes(edit baths: List<Bath>, from: Name, to: Name) {
  for edit bath in baths {
    for edit ingredient in bath.recipe {
      if ingredient.name == from { ingredient.name = to }
    }
  }
}
