// A bath's dialog.
part of entry

table BathField | empty: Field {
  name          | Field { label: "Name" }
  fabric        | Field { label: "Fabric", unit: "g" }
  volume        | Field { label: "Bath volume", unit: "mL or 1:n" }
  beakers       | Field { label: "Beakers", unit: "1 to 6" }
}

// After those comes a field for each dye and then each auxiliary, whose label is its name.
const first_ingredient_field = BathField.all.size

// A series of baths is usually all of one size, so a new bath starts with that of the last.
fn new_bath_fields(trial: Trial) -> List<Field> {
  if trial.baths.last() is some(last) {
    var fields = bath_fields(trial, Bath { ..last, recipe: [] })
    fields[name_field].text = ""
    return fields
  }

  BathField.all.map(field => field.empty) + ingredient_fields(trial, [])
}

fn bath_fields(trial: Trial, bath: Bath) -> List<Field> {
  own = BathField.all.map(field => Field { ..field.empty, text: bath_text(bath, field) })
  own + ingredient_fields(trial, bath.recipe)
}

fn bath_text(bath: Bath, field: BathField) -> Text {
  match field {
    :name => bath.name
    :fabric => number(bath.fabric)
    :volume => if bath.ratio is some(ratio) {
      wording.ratio(ratio)
    } else {
      vessel_text(bath.volume)
    }
    :beakers => "{bath.beakers}"
  }
}

fn ingredient_fields(trial: Trial, recipe: [Ingredient]) -> List<Field> {
  trial.dyes().map(name => ingredient_field(name, "% of fabric", recipe))
    + trial.auxiliaries().map(name => ingredient_field(name, "g/L of bath", recipe))
}

fn ingredient_field(name: Str, unit: Str, recipe: [Ingredient]) -> Field {
  found = recipe.first_where(ingredient => ingredient.name == name)
    else return Field { label: name, unit }
  Field { label: name, unit, text: wording.figure(found.amount) }
}

// The field's text is 1, a colon and exactly this ratio.
spec fn Entry.says_ratio(self, at: Size, ratio: Ratio) -> Bool {
  (first, some(second)) = @digits(at).cut(':') else return false
  unicode.trim(first) == "1"
    and OnePlace.read(unicode.trim(second)) is some(typed)
    and typed.units == ratio.units
}

// The ingredient is in the recipe as it was typed, and in the unit for its kind, unless its field
// is blank or a true zero.
spec fn Entry.is_kept(self, at: Size, is_auxiliary: Bool, recipe: [Ingredient]) -> Bool {
  is_zero = if is_auxiliary { @says<FourPlaces>(at, 0) } else { @says<SixPlaces>(at, 0) }
  @digits(at).is_empty() or is_zero or any ingredient in recipe {
    ingredient.name == @fields[at].label and match ingredient.amount {
      :percent(percent) => not is_auxiliary and @says<SixPlaces>(at, percent.units)
      :grams_per_liter(per_liter) => is_auxiliary and @says<FourPlaces>(at, per_liter.units)
    }
  }
}

fn Entry.bath(self, baths: [Bath], auxiliaries: [Name]) -> Bath {
  claim if succeeds {
    @says<FourPlaces>(Int(BathField.fabric), result.fabric.units)
      and match result.ratio {
        some(ratio) => @says_ratio(Int(BathField.volume), ratio)
        none => @says<ThreePlaces>(Int(BathField.volume), result.volume.units)
      }
      and if @digits(Int(BathField.beakers)).is_empty() {
        result.beakers == 1
      } else {
        @says<NoPlaces>(Int(BathField.beakers), result.beakers)
      }
      and every at in first_ingredient_field..@fields.size {
        @is_kept(at, auxiliaries.has(@fields[at].label), result.recipe)
      }
  }

  name = @name(baths.map(bath => bath.name))
  fabric = Grams.units(@units<FourPlaces>(Int(BathField.fabric), 0.0001, 5000))
  ratio = @ratio(Int(BathField.volume))
  volume = if ratio is some(typed) {
    volume_for(fabric, typed)
  } else {
    @vessel(Int(BathField.volume))
  }

  beakers = @beakers(Int(BathField.beakers))
  var bath = Bath { name, fabric, volume, recipe: [], ratio, beakers }
  for at in first_ingredient_field..@fields.size {
    label = Name(@fields[at].label)
    amount = @ingredient_amount(at, auxiliaries.has(label)) else continue
    bath.recipe.push(Ingredient { name: label, amount })
  }

  bath
}

// Returns none if the field has no colon, and so is meant as a plain volume.
fn Entry.ratio(self, at: Size) -> Ratio? {
  digits = @digits(at)
  (first, some(second)) = digits.cut(':') else return none
  if unicode.trim(first) == "1"
      and OnePlace.read(unicode.trim(second)) is some(typed)
      and 1 <= typed <= 200 {
    return Ratio.units(typed.units)
  }

  message = "A liquor ratio needs to be from 1:1 to 1:200, with up to one decimal."
  fail Mistake { field: at, message }
}

fn volume_for(fabric: Grams, ratio: Ratio) -> Milliliters {
  trial.volume_at(fabric, ratio) else {
    size = "{number(fabric)} g at {wording.ratio(ratio)}"
    fail Mistake {
      field: Int(BathField.volume),
      message: "{size} doesn't give a bath of 0.1 to 5000 mL.",
    }
  }
}

fn Entry.beakers(self, at: Size) -> Beakers {
  if @digits(at).is_empty() { 1 } else { @units<NoPlaces>(at, 1, 6) }
}

// Returns none for an ingredient that's left out.
fn Entry.ingredient_amount(self, at: Size, is_auxiliary: Bool) -> Amount? {
  if @digits(at).is_empty() { return none }
  if is_auxiliary {
    units = @units<FourPlaces>(at, 0, 1000)
    if units == 0 { none } else { :grams_per_liter(GramsPerLiter.units(units)) }
  } else {
    units = @units<SixPlaces>(at, 0, 100)
    if units == 0 { none } else { :percent(Percent.units(units)) }
  }
}
