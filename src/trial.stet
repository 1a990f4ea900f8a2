// What the technician enters: recipes, stock solutions, pipettes and a few settings.
import json { Json }
import unicode

// These ranges are far beyond what a swatch needs. They keep the planner's tables in memory.
pub type Milliliters = Decimal(3) where 0.001 <= it <= 5000
pub type SpareMilliliters = Decimal(3) where 0 <= it <= 5000
pub type Tolerance = Decimal(4) where 0 <= it <= 5000  // in mL
pub type Grams = Decimal(4) where 0.0001 <= it <= 5000
pub type GramsPerLiter = Decimal(4) where 0.0001 <= it <= 1000
pub type Percent = Decimal(6) where 0.000001 <= it <= 100
pub type ErrorPercent = Decimal(2) where 0.01 <= it <= 50
pub type Ratio = Decimal(1) where 1 <= it <= 200  // in mL of bath for each gram of fabric
pub type Beakers = Int where 1 <= it <= 6

pub const max_minutes = 600

pub type Minutes = Int where 0 <= it <= max_minutes

pub type Name = Text where is_name(it), "can't be blank or have control characters"

pub fn is_name(text: Str) -> Bool {
  not text.is_blank() and not text.chars.any(char => char.is_unsafe_to_print())
}

pub type Kind = dye | auxiliary

table with_article(kind: Kind) -> Str {
  :dye       => "a dye"
  :auxiliary => "an auxiliary"
}

// A dye or an auxiliary may have several stocks, of different strengths.
pub data Stock {
  name: Name,
  strength: GramsPerLiter,
  kind: Kind = :dye,
  minutes: Minutes = 0,  // how long after the start it's added
} where kind is :auxiliary or minutes == 0, "only an auxiliary can be added later"

// Saved files call any stock's name "dye", as they did before there were auxiliaries.
pub Stock is Json { name as "dye" }

// The scale has a mark at each multiple of `step`. One transfer is right to within `tolerance`.
pub data Pipette {
  name: Name,
  smallest: Milliliters,
  largest: Milliliters,
  step: Milliliters,
  tolerance: Tolerance,
} where is_scale(smallest, largest, step), "the range has to rise, and to begin and end on a step"

pub fn is_scale(smallest: Milliliters, largest: Milliliters, step: Milliliters) -> Bool {
  smallest <= largest and smallest.units % step.units == 0 and largest.units % step.units == 0
}

// A dye goes by the fabric's weight, and an auxiliary by the volume of the full bath.
pub type Amount = percent(Percent) | grams_per_liter(GramsPerLiter)

pub data Ingredient { name: Name, amount: Amount }

pub Ingredient is Json {
  version = 2
  fn upgrade(take old: IngredientV1) -> Ingredient {
    Ingredient { name: old.dye, amount: :percent(old.percent) }
  }
}

// This is an ingredient as it was saved before there were auxiliaries.
data IngredientV1 { dye: Name, percent: Percent }
pub IngredientV1 is Json

// A recipe knows this by itself, so it outlasts the ingredient's stocks.
pub fn Ingredient.kind(self) -> Kind {
  match @amount {
    :percent(_) => :dye
    :grams_per_liter(_) => :auxiliary
  }
}

// A bath with no ingredients is a blank, for comparison. The form puts a recipe's dyes first. The
// fabric, the volume and the recipe are those of one beaker.
pub data Bath {
  name: Name,
  fabric: Grams,
  volume: Milliliters,
  recipe: List<Ingredient>,
  ratio: Ratio? = none,  // the liquor ratio, if the volume was given as one
  beakers: Beakers = 1,
} where keeps_ratio(fabric, volume, ratio), "the volume has to be the weight times the ratio"

fn keeps_ratio(fabric: Grams, volume: Milliliters, ratio: Ratio?) -> Bool {
  volume_at(fabric, ratio else return true) == volume
}

// Returns the weight times the ratio, to the nearest 0.1 mL, unless that's 0 or too much for a
// bath.
pub fn volume_at(fabric: Grams, ratio: Ratio) -> Milliliters? {
  spec exact = fabric.units * ratio.units  // in hundredths of a microliter
  claim (result is not none) == (5000 <= exact < 500_005_000)
  claim if result is some(volume) {
    volume.units % 100 == 0 and -5000 < 100 * volume.units - exact <= 5000
  }

  microliters = (fabric.units * ratio.units + 5000) / 10_000 * 100
  if 0 < microliters <= 5_000_000 { Milliliters.units(microliters) } else { none }
}

pub data Settings {
  allowed_error: ErrorPercent = 2,  // for dyes
  // A dilution that needs more than this is mixed several times, and pooled.
  largest_batch: Milliliters = 250,
  // This much of each dilution is left over, since a pipette can't reach the last drop.
  spare: SpareMilliliters = 2,
  auxiliary_error: ErrorPercent = 5,
}

pub fn Settings.allowed_for(self, kind: Kind) -> ErrorPercent {
  match kind {
    :dye => @allowed_error
    :auxiliary => @auxiliary_error
  }
}

pub data Trial {
  baths: List<Bath> = [],
  stocks: List<Stock> = [],
  pipettes: List<Pipette> = [],
  settings: Settings = Settings {},
}

pub Trial is Json { is_saved = true }

pub fn Trial.is_empty(self) -> Bool {
  @baths.is_empty() and @stocks.is_empty() and @pipettes.is_empty()
}

// Returns each name of this kind that has a stock or is in a recipe, once.
fn Trial.names_of(self, kind: Kind) -> List<Name> {
  var names = Set<Name>()
  for stock in @stocks {
    if stock.kind == kind { names.add(stock.name) }
  }

  for bath in @baths {
    for ingredient in bath.recipe {
      if ingredient.kind() == kind { names.add(ingredient.name) }
    }
  }

  names.keys()
}

pub fn Trial.dyes(self) -> List<Name> { @names_of(:dye) }

pub fn Trial.auxiliaries(self) -> List<Name> { @names_of(:auxiliary) }

pub fn Trial.uses_auxiliary(self) -> Bool { @baths.any(bath => bath.has_auxiliary()) }

pub fn Trial.ingredient_names(self) -> List<Name> { @dyes() + @auxiliaries() }

// The sheet goes by names, so it would be unclear if two things shared one, or if one had two kinds
// or two times. Says which do.
pub fn Trial.name_clash(self) -> Text? {
  if repeated(@baths.map(bath => Text(bath.name))) is some(name) {
    return "Two baths can't both be called {name}."
  }

  if repeated(@pipettes.map(pipette => Text(pipette.name))) is some(name) {
    return "Two pipettes can't both be called {name}."
  }

  if @mixed_kinds() is some(message) { return message }
  if repeated(@stocks.map(stock => stock.label())) is some(label) {
    return "The stock {label} can't be listed twice."
  }

  var times = Map<Text, Minutes>()
  for stock in @stocks {
    if times.get_or_insert(stock.name, stock.minutes) != stock.minutes {
      return "The stocks of {stock.name} can't have different times."
    }
  }

  for bath in @baths {
    if repeated(bath.recipe.map(ingredient => Text(ingredient.name))) is some(name) {
      return "Bath {bath.name} can't have {name} twice."
    }
  }

  none
}

// Recipes count too, so a name keeps its kind for as long as one of them has it.
fn Trial.mixed_kinds(self) -> Text? {
  var kinds = Map<Text, Kind>()
  for stock in @stocks {
    if kinds.get_or_insert(unicode.name_key(stock.name), stock.kind) != stock.kind {
      return "{stock.name} can't be both a dye and an auxiliary."
    }
  }

  for bath in @baths {
    for ingredient in bath.recipe {
      other = kinds.get_or_insert(unicode.name_key(ingredient.name), ingredient.kind())
      if other != ingredient.kind() {
        reason = "bath {bath.name} has it as {with_article(ingredient.kind())}"
        return "{ingredient.name} can't be {with_article(other)}, since {reason}."
      }
    }
  }

  none
}

fn repeated(names: [Text]) -> Text? {
  var seen = Set<Text>()
  for name in names {
    if not seen.add(unicode.name_key(name)) { return name }
  }

  none
}

pub fn Stock.label(self) -> Text { "{@name} {@strength.text().without_trailing_zeros()} g/L" }

// Returns how many microliters of the stock itself would hold exactly this ingredient.
pub fn Bath.ideal_microliters(self, ingredient: Ingredient, stock: Stock) -> F64 {
  grams = match ingredient.amount {
    :percent(percent) => F64(@fabric) * F64(percent) / 100.0
    :grams_per_liter(strength) => F64(@volume) * F64(strength) / 1000.0
  }

  grams / F64(stock.strength) * 1_000_000.0
}

pub fn Bath.has_auxiliary(self) -> Bool {
  @recipe.any(ingredient => ingredient.kind() is :auxiliary)
}
