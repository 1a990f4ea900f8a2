// How the screen and the sheet put a plan into words.
import unicode
import ./accuracy { DoseError }
import ./plan { Filling, Plan, Problem, Solution }
import ./trial { Amount, Bath, Ingredient, Ratio, Trial }

type Thousandths = Decimal(3)

pub fn number<D: Decimal>(value: D) -> Text { value.text().without_trailing_zeros() }

pub fn milliliters(microliters: Int) -> Text { "{number(Thousandths.units(microliters))} mL" }

pub fn ratio(value: Ratio) -> Text { "1:{number(value)}" }

// The amount's number, without its unit.
pub table figure(amount: Amount) -> Text {
  :percent(share)             => number(share)
  :grams_per_liter(per_liter) => number(per_liter)
}

table unit(amount: Amount) -> Str {
  :percent(_)         => "%"
  :grams_per_liter(_) => "g/L"
}

// A dye's unit is left to the heading of the list.
pub fn listed(ingredient: Ingredient) -> Text {
  text = "{ingredient.name} {figure(ingredient.amount)}"
  if ingredient.kind() is :dye { text } else { "{text} {unit(ingredient.amount)}" }
}

// For an amount that's only for information, which may be very small or very large.
fn rough(value: F64) -> Text {
  places = 3 - value.log10().floor().to_int_clamped(-20, 3)
  value.to_fixed(places).without_trailing_zeros()
}

pub fn percent(error: F64) -> Text { "{error.to_fixed(2)} %" }

fn signed_percent(error: F64) -> Text {
  size = percent(error.abs())
  if size == percent(0.0) { size } else if error > 0.0 { "+{size}" } else { "-{size}" }
}

// The dilutions are numbered in working order. A stock has no number.
fn dilution_number(plan: Plan, solution: Solution) -> Text? {
  plan.draft.dilutions.find_where(made => made.solution == solution).map(at => "D{at + 1}")
}

// What's written on the bottle.
pub fn label(plan: Plan, solution: Solution) -> Text {
  stock = plan.trial.stocks[solution.stock]
  bottle = dilution_number(plan, solution) else return stock.label()
  "{bottle} {stock.name} 1:{solution.factor}"
}

// The label for where the ingredient has been named already.
pub fn short_label(plan: Plan, solution: Solution) -> Text {
  stock = plan.trial.stocks[solution.stock]
  bottle = dilution_number(plan, solution) else return "{number(stock.strength)} g/L"
  "{bottle} 1:{solution.factor}"
}

// Cuts out the middle of a name that's too wide. Trade names often differ only at the end, so that
// gets most of the room.
pub fn shortened(name: Str, width: Int) -> Text {
  if unicode.display_width(name) <= width { return name }
  start = unicode.truncate(name, width / 3, ellipsis: "")
  start + unicode.truncate_start(name, width - unicode.display_width(start))
}

pub fn strength(trial: Trial, solution: Solution) -> Text {
  "{rough(F64(trial.stocks[solution.stock].strength) / F64(solution.factor))} g/L"
}

pub fn summary(plan: Plan) -> Text {
  made = plan.draft.outcomes.count(outcome => outcome is :made(_))
  baths = plan.trial.baths.size.with_noun("bath", "baths")
  dilutions = plan.draft.dilutions.size.with_noun("dilution", "dilutions")
  "{made.with_commas()} of {baths} planned, with {dilutions}"
}

pub fn limits(trial: Trial) -> Text {
  (dyes, auxiliaries) =
    (number(trial.settings.allowed_error), number(trial.settings.auxiliary_error))
  if not trial.uses_auxiliary() { return "The allowed error is {dyes} %." }
  "The allowed error is {dyes} % for dyes and {auxiliaries} % for auxiliaries."
}

pub table headline(problem: Problem) -> Str {
  :no_pipettes      => "no pipettes"
  :no_stock(_)      => "no stock"
  :volume_off_scale => "odd volume"
  :too_large(_, _)  => "too large"
  :too_small(_)     => "too tiny"
  :too_coarse(_, _) => "too inexact"
  :water_off_scale  => "too full"
}

// An amount that's just over a limit mustn't read as if it met it. The margin is for float noise.
fn round_up(value: F64) -> F64 { (value - 1e-7).ceil() }

// Says what's wrong, and what would help.
pub fn explanation(trial: Trial, bath: Bath, problem: Problem) -> Text {
  volume = milliliters(bath.volume.units)
  match problem {
    :no_pipettes => "No pipettes are listed."
    :no_stock(name) => "There's no stock of {name}."
    :volume_off_scale =>
      "No marks on the pipettes add up to exactly {volume}. Change the bath's volume."
    :too_large(needed, of_auxiliaries) => {
      whole = round_up(needed).to_int() else panic("a recipe's ranges bound its volume")

      // Auxiliaries grow with their bath, so if they fill it by themselves, a larger one is no
      // help.
      auxiliaries_fill = round_up(of_auxiliaries) >= F64(bath.volume.units)
      "Its doses are too large to fit: they take {milliliters(whole)}, and the bath holds {volume}."
        + " Use a stronger stock{if auxiliaries_fill { "" } else { " or a larger bath" }}."
    }
    :too_small(name) => {
      "The dose of {name} is too tiny to measure, even from the weakest dilution that can be mixed."
        + " Add a finer pipette, or allow a larger batch."
    }
    :too_coarse(name, error) => {
      ingredient =
        bath.recipe.first_where(wanted => wanted.name == name) else panic("it's in the recipe")
      allowed = number(trial.settings.allowed_for(ingredient.kind()))
      least = percent(round_up(error * 100.0) / 100.0)
      "{name} can only be dosed to within about {least}, and {allowed} % is allowed."
        + " Add a finer pipette, or allow more error."
    }
    :water_off_scale => {
      "No marks on the pipettes add up to the water that its doses leave room for."
        + " Use a stronger stock or a larger bath."
    }
  }
}

// The figures that follow an ingredient's name, in the panel and on the sheet.
table DoseColumn | title: Str {
  recipe         | "Recipe"
  as_stock       | "As stock"
  rounding       | "Rounding"
  pipettes       | "Pipettes"
}

pub fn dose_columns(has_auxiliary: Bool) -> List<Text> {
  [Text(if has_auxiliary { "Ingredient" } else { "Dye" })]
    + DoseColumn.all.map(column => Text(column.title))
}

pub const dose_alignments: List<unicode.Align> =
  [unicode.Align.left] + DoseColumn.all.map(_ => unicode.Align.right)

pub data DoseRow {
  ingredient: Ingredient,
  of_stock: F64,  // the microliters that it would take undiluted
  is_tiny: Bool,  // No pipette could have taken that from the stock, which a star marks.
  error: DoseError,
}

pub fn dose_rows(plan: Plan, bath: Bath, filling: Filling) -> List<DoseRow> {
  var rows = List<DoseRow>()
  for at, error in accuracy.dose_errors(plan, bath, filling) {
    (ingredient, solution) = (bath.recipe[at], filling.doses[at].solution)
    of_stock = bath.ideal_microliters(ingredient, plan.trial.stocks[solution.stock])

    // The margin keeps float noise from making a dose of just the smallest volume count as tiny.
    is_tiny = solution.factor > 1
      and plan.trial.pipettes.all(pipette => of_stock + 1e-9 < F64(pipette.smallest.units))
    rows.push(DoseRow { ingredient, of_stock, is_tiny, error })
  }

  rows
}

// These go under `dose_columns`.
pub fn DoseRow.cells(self) -> List<Text> {
  [Text(@ingredient.name)] + DoseColumn.all.map(column => @cell(column))
}

fn DoseRow.cell(self, column: DoseColumn) -> Text {
  match column {
    :recipe => "{figure(@ingredient.amount)} {unit(@ingredient.amount)}"
    :as_stock => "{if @is_tiny { "* " } else { "" }}{rough(@of_stock / 1000.0)} mL"
    :rounding => signed_percent(@error.rounding)
    :pipettes => "±{percent(@error.scatter)}"
  }
}

pub const star_note = "* too tiny to measure from the stock"
