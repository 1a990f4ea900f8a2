// One item of a trial as it's being typed, and reading it back.
part entry/names, entry/numbers

import unicode
import ./trial {
  Amount, Bath, Beakers, ErrorPercent, Grams, GramsPerLiter, Ingredient, Kind, Milliliters, Minutes,
  Name, Percent, Pipette, Ratio, Settings, SpareMilliliters, Stock, Tolerance, Trial,
}
import ./wording { number }

pub type Subject = bath | stock | pipette | settings

// A field with `is_ticked` is a tick box, and has no text.
pub data Field { label: Text, unit: Text = "", text: Text = "", is_ticked: Bool? = none }

// `replaces` is the position of the item that's being changed, or none for a new one.
pub data Entry { subject: Subject, replaces: Size?, fields: List<Field> }

pub data Mistake { field: Size, message: Text }

const beakers_field = 3

// A bath's fields end with one for each dye and then each auxiliary, whose label is its name.
const first_ingredient_field = 4

// A stock's tick box, which makes it an auxiliary.
const kind_field = 2
const time_field = 3

// A series of baths is usually all of one size, so a new bath starts with that of the last.
pub fn Entry.blank(trial: Trial, subject: Subject) -> Entry {
  var entry = Entry { subject, replaces: none, fields: empty_fields(trial, subject) }
  if subject is :bath and trial.baths.last() is some(last) {
    entry.fields[1].text = number(last.fabric)
    entry.fields[2].text = volume_text(last)
    entry.fields[beakers_field].text = "{last.beakers}"
  }

  entry
}

pub fn Entry.of(trial: Trial, subject: Subject, index: Size) -> Entry {
  var fields = empty_fields(trial, subject)
  for at, text in texts_of(trial, subject, index) { fields[at].text = text }
  if subject is :stock {
    fields[kind_field].is_ticked = trial.stocks[index].kind is :auxiliary
  }

  Entry { subject, replaces: index, fields }
}

fn empty_fields(trial: Trial, subject: Subject) -> List<Field> {
  match subject {
    :bath => {
      size: List<Field> = [
        Field { label: "Name" },
        Field { label: "Fabric", unit: "g" },
        Field { label: "Bath volume", unit: "mL or 1:n" },
        Field { label: "Beakers", unit: "1 to 6" },
      ]
      dyes = trial.dyes().map(name => Field { label: name, unit: "% of fabric" })
      size + dyes + trial.auxiliaries().map(name => Field { label: name, unit: "g/L of bath" })
    }
    :stock => [
      Field { label: "Name" },
      Field { label: "Strength", unit: "g/L" },
      Field { label: "Auxiliary", is_ticked: false },
      Field { label: "Time", unit: "minutes" },
    ]
    :pipette => [
      Field { label: "Name" },
      Field { label: "Smallest volume", unit: "mL" },
      Field { label: "Largest volume", unit: "mL" },
      Field { label: "Scale step", unit: "mL" },
      Field { label: "Tolerance", unit: "± mL" },
    ]
    :settings => [
      Field { label: "Allowed error", unit: "%" },
      Field { label: "Largest batch", unit: "mL" },
      Field { label: "Spare", unit: "mL" },
      Field { label: "Allowed error for auxiliaries", unit: "%" },
    ]
  }
}

fn texts_of(trial: Trial, subject: Subject, index: Size) -> List<Text> {
  match subject {
    :bath => {
      bath = trial.baths[index]
      size: List<Text> = [bath.name, number(bath.fabric), volume_text(bath), "{bath.beakers}"]
      size + trial.ingredient_names().map(name => {
        if bath.recipe.first_where(ingredient => ingredient.name == name) is some(found) {
          wording.figure(found.amount)
        } else {
          ""
        }
      })
    }
    :stock => {
      Stock { name, strength, minutes, .. } = trial.stocks[index]
      [name, number(strength), "", if minutes == 0 { "" } else { "{minutes}" }]
    }
    :pipette => {
      Pipette { name, smallest, largest, step, tolerance } = trial.pipettes[index]
      [name, number(smallest), number(largest), number(step), number(tolerance)]
    }
    :settings => {
      Settings { allowed_error, largest_batch, spare, auxiliary_error } = trial.settings
      [number(allowed_error), vessel_text(largest_batch), number(spare), number(auxiliary_error)]
    }
  }
}

// Returns the trial with this entry in it.
pub fn Entry.applied_to(self, trial: Trial) -> Trial fails Mistake {
  var changed = trial
  match @subject {
    :bath => put(edit changed.baths, @replaces, @bath(trial.baths, trial.auxiliaries()))
    :stock => @put_stock(edit changed)
    :pipette => put(edit changed.pipettes, @replaces, @pipette(trial.pipettes))
    :settings => changed.settings = @settings()
  }

  if changed.conflict() is some(message) { fail Mistake { field: 0, message } }
  changed
}

fn put<T>(edit items: List<T>, replaces: Size?, take item: T) {
  if replaces is some(index) { items[index] = item } else { items.push(item) }
}

// The field's text is 1, a colon and exactly this ratio.
spec fn Entry.says_ratio(self, at: Size, ratio: Ratio) -> Bool {
  (first, some(second)) = @digits(at).cut(':') else return false
  unicode.trim(first) == "1"
    and OnePlace.read(unicode.trim(second)) is some(typed)
    and typed.units == ratio.units
}

// The ingredient is in the recipe as it was typed, and in the unit for its kind, unless its field
// is blank or a true zero.
spec fn Entry.is_kept(self, at: Size, is_auxiliary: Bool, recipe: [Ingredient]) -> Bool {
  is_zero = if is_auxiliary { @says<FourPlaces>(at, 0) } else { @says<SixPlaces>(at, 0) }
  @digits(at).is_empty() or is_zero or any ingredient in recipe {
    ingredient.name == @fields[at].label and match ingredient.amount {
      :percent(percent) => not is_auxiliary and @says<SixPlaces>(at, percent.units)
      :grams_per_liter(per_liter) => is_auxiliary and @says<FourPlaces>(at, per_liter.units)
    }
  }
}

fn Entry.bath(self, baths: [Bath], auxiliaries: [Name]) -> Bath {
  claim if succeeds {
    @says<FourPlaces>(1, result.fabric.units)
      and match result.ratio {
        some(ratio) => @says_ratio(2, ratio)
        none => @says<ThreePlaces>(2, result.volume.units)
      }
      and if @digits(beakers_field).is_empty() {
        result.beakers == 1
      } else {
        @says<NoPlaces>(beakers_field, result.beakers)
      }
      and every at in first_ingredient_field..@fields.size {
        @is_kept(at, auxiliaries.has(@fields[at].label), result.recipe)
      }
  }

  name = @name(baths.map(bath => bath.name))
  fabric = Grams.units(@units<FourPlaces>(1, 0.0001, 5000))
  ratio = @ratio(2)
  volume = if ratio is some(typed) { volume_for(fabric, typed) } else { @vessel(2) }
  var bath = Bath { name, fabric, volume, recipe: [], ratio, beakers: @beakers() }
  for at in first_ingredient_field..@fields.size {
    label = Name(@fields[at].label)
    amount = @ingredient_amount(at, auxiliaries.has(label)) else continue
    bath.recipe.push(Ingredient { name: label, amount })
  }

  bath
}

fn Entry.beakers(self) -> Beakers {
  if @digits(beakers_field).is_empty() { 1 } else { @units<NoPlaces>(beakers_field, 1, 6) }
}

// Returns none for an ingredient that's left out.
fn Entry.ingredient_amount(self, at: Size, is_auxiliary: Bool) -> Amount? {
  if @digits(at).is_empty() { return none }
  if is_auxiliary {
    units = @units<FourPlaces>(at, 0, 1000)
    if units == 0 { none } else { :grams_per_liter(GramsPerLiter.units(units)) }
  } else {
    units = @units<SixPlaces>(at, 0, 100)
    if units == 0 { none } else { :percent(Percent.units(units)) }
  }
}

// Returns none if the field has no colon, and so is meant as a plain volume.
fn Entry.ratio(self, at: Size) -> Ratio? {
  digits = @digits(at)
  (first, some(second)) = digits.cut(':') else return none
  if unicode.trim(first) == "1"
      and OnePlace.read(unicode.trim(second)) is some(typed)
      and 1 <= typed <= 200 {
    return Ratio.units(typed.units)
  }

  message = "A liquor ratio needs to be from 1:1 to 1:200, with up to one decimal."
  fail Mistake { field: at, message }
}

fn volume_for(fabric: Grams, ratio: Ratio) -> Milliliters {
  trial.volume_at(fabric, ratio) else {
    size = "{number(fabric)} g at {wording.ratio(ratio)}"
    fail Mistake { field: 2, message: "{size} doesn't give a bath of 0.1 to 5000 mL." }
  }
}

fn volume_text(bath: Bath) -> Text {
  if bath.ratio is some(ratio) { wording.ratio(ratio) } else { vessel_text(bath.volume) }
}

// A name that's already known keeps its spelling. If an ingredient's only stock gets a new name,
// the recipes follow it.
fn Entry.put_stock(self, edit trial: Trial) {
  spec row = @replaces else (old trial).stocks.size
  claim if succeeds {
    @says<FourPlaces>(1, trial.stocks[row].strength.units)
      and (@digits(time_field).is_empty() or @says<NoPlaces>(time_field, trial.stocks[row].minutes))
  }

  // Another stock's time only moves if this one had that stock's name, and still has it.
  claim if succeeds {
    every at, other in (old trial).stocks {
      if at != row and trial.stocks[at].minutes != other.minutes {
        @replaces is not none
          and (old trial).stocks[row].name == other.name
          and trial.stocks[row].name == other.name
      }
    }
  }

  stocked = trial.stocks.map(stock => stock.name)
  typed = @name(stocked + trial.ingredient_names().filter(name => not stocked.has(name)))
  strength = @strength(1)
  kind: Kind = if @fields[kind_field].is_ticked == true { :auxiliary } else { :dye }

  var renamed: Name? = none
  if @replaces is some(index) {
    before = trial.stocks[index].name
    if trial.stocks.count(stock => stock.name == before) == 1 { renamed = before }
  }

  others = trial.ingredient_names().filter(name => some(name) != renamed)
  known = others.first_where(name => is_same_name(name, typed))
  var entered = Stock { name: known else typed, strength, kind }
  if @replaces is some(index) and is_same_ingredient(trial.stocks[index], entered) {
    entered.minutes = @minutes(kind) else 0
    for edit stock in trial.stocks {
      if is_same_ingredient(stock, entered) { stock.minutes = entered.minutes }
    }
  } else {
    entered.minutes = @joining_minutes(entered, trial.stocks)
  }

  put(edit trial.stocks, @replaces, entered)
  if known is not none { return }

  for edit bath in trial.baths {
    for edit ingredient in bath.recipe {
      if some(ingredient.name) == renamed { ingredient.name = typed }
    }
  }
}

// Returns none for a blank.
fn Entry.minutes(self, kind: Kind) -> Minutes? {
  if @digits(time_field).is_empty() { return none }
  minutes = @units<NoPlaces>(time_field, 0, 600)
  if minutes > 0 and kind is :dye {
    fail Mistake { field: time_field, message: "A dye goes in at the start, so clear its time." }
  }

  minutes
}

// A stock that's new to an auxiliary has to have that one's time, which a blank stands for.
fn Entry.joining_minutes(self, entered: Stock, stocks: [Stock]) -> Minutes {
  typed = @minutes(entered.kind)
  joined = stocks.first_where(stock => is_same_ingredient(stock, entered)) else return typed else 0
  if typed is some(minutes) and minutes != joined.minutes {
    time = if joined.minutes == 0 {
      "at the start"
    } else {
      "after {joined.minutes.with_noun("minute", "minutes")}"
    }

    message = "{joined.name} goes in {time}. Clear the time to give this stock the same."
    fail Mistake { field: time_field, message }
  }

  joined.minutes
}

fn is_same_ingredient(first: Stock, second: Stock) -> Bool {
  first.name == second.name and first.kind == second.kind
}

fn Entry.pipette(self, pipettes: [Pipette]) -> Pipette {
  claim if succeeds {
    @says<ThreePlaces>(1, result.smallest.units)
      and @says<ThreePlaces>(2, result.largest.units)
      and @says<ThreePlaces>(3, result.step.units)
      and @says<FourPlaces>(4, result.tolerance.units)
  }

  name = @name(pipettes.map(pipette => pipette.name))
  (smallest, largest, step) = (@volume(1), @volume(2), @volume(3))
  tolerance = Tolerance.units(@units<FourPlaces>(4, 0, 5000))
  if smallest > largest {
    fail Mistake { field: 2, message: "The largest volume can't be less than the smallest." }
  }

  if not trial.is_scale(smallest, largest, step) {
    fail Mistake { field: 3, message: "Both ends of the range have to be multiples of the step." }
  }

  Pipette { name, smallest, largest, step, tolerance }
}

fn Entry.settings(self) -> Settings {
  claim if succeeds {
    @says<TwoPlaces>(0, result.allowed_error.units)
      and @says<ThreePlaces>(1, result.largest_batch.units)
      and @says<ThreePlaces>(2, result.spare.units)
      and @says<TwoPlaces>(3, result.auxiliary_error.units)
  }

  Settings {
    allowed_error: @limit(0),
    largest_batch: @vessel(1),
    spare: SpareMilliliters.units(@units<ThreePlaces>(2, 0, 5000)),
    auxiliary_error: @limit(3),
  }
}

fn Entry.limit(self, at: Size) -> ErrorPercent {
  ErrorPercent.units(@units<TwoPlaces>(at, 0.01, 50))
}
