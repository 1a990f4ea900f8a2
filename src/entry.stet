// One item of a trial as it's being typed, and reading it back.
part entry/bath, entry/stock, entry/pipette, entry/settings, entry/names, entry/numbers

import unicode
import ./trial {
  Amount, Bath, Beakers, ErrorPercent, Grams, GramsPerLiter, Ingredient, Kind, Milliliters, Minutes,
  Name, Percent, Pipette, Ratio, Settings, SpareMilliliters, Stock, Tolerance, Trial,
}
import ./wording { number }

pub type Subject = bath | stock | pipette | settings

// A field with `is_ticked` is a tick box, and has no text.
pub data Field { label: Text, unit: Text = "", text: Text = "", is_ticked: Bool? = none }

// `replaces` is the position of the item that's being changed, or none for a new one.
pub data Entry { subject: Subject, replaces: Size?, fields: List<Field> }

pub data Mistake { field: Size, message: Text }

// A dialog's table gives the order of its fields, so `Int(field)` is a position in `fields`. Each
// dialog that has a name begins with it.
const name_field = 0

claim Int(BathField.name) == name_field
  and Int(StockField.name) == name_field
  and Int(PipetteField.name) == name_field

pub fn Entry.blank(trial: Trial, subject: Subject) -> Entry {
  fields = match subject {
    :bath => new_bath_fields(trial)
    :stock => StockField.all.map(field => field.empty)
    :pipette => PipetteField.all.map(field => field.empty)
    :settings => SettingsField.all.map(field => field.empty)
  }

  Entry { subject, replaces: none, fields }
}

pub fn Entry.of(trial: Trial, subject: Subject, index: Size) -> Entry {
  fields = match subject {
    :bath => bath_fields(trial, trial.baths[index])
    :stock => stock_fields(trial.stocks[index])
    :pipette => pipette_fields(trial.pipettes[index])
    :settings => settings_fields(trial.settings)
  }

  Entry { subject, replaces: index, fields }
}

// Returns the trial with this entry in it.
pub fn Entry.applied_to(self, trial: Trial) -> Trial fails Mistake {
  var changed = trial
  match @subject {
    :bath => put(edit changed.baths, @replaces, @bath(trial.baths, trial.auxiliaries()))
    :stock => @put_stock(edit changed)
    :pipette => put(edit changed.pipettes, @replaces, @pipette(trial.pipettes))
    :settings => changed.settings = @settings()
  }

  if changed.name_clash() is some(message) { fail Mistake { field: name_field, message } }
  changed
}

fn put<T>(edit items: List<T>, replaces: Size?, take item: T) {
  if replaces is some(index) { items[index] = item } else { items.push(item) }
}
