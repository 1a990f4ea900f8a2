// The five pages of the form.
import unicode
import extra/term_ui as ui
import extra/tui { Style }
import ./accuracy
import ./app { App }
import ./plan { Filling, Plan, Solution }
import ./sheet { Kind, Sheet }
import ./trial { Bath, Settings }
import ./wording { dose_alignments, milliliters, number }

pub const warning_style = Style { color: :red, bold: true }
pub const muted_style = Style { dim: true }

data Cell { text: Text, style: Style = Style {} }

pub fn show(edit app: App) {
  ui.component(app.page.name, () => match app.page {
    :baths => baths(edit app)
    :stocks => stocks(edit app)
    :pipettes => pipettes(edit app)
    :settings => settings(app.trial().settings)
    :sheet => show_sheet(app.document.sheet)
  })
}

fn rows(
  edit app: App,
  columns: [ui.TableColumn],
  if_empty: Str,
  cells: fn(Plan, Size) -> List<Cell>,
) {
  if app.row_count() == 0 {
    ui.text(if_empty)
    return ui.spacer()
  }

  app.selected = ui.table_list("rows", columns, app.row_count(), app.selected, (row, column) => {
    cell = cells(app.document.plan, row)[column]
    ui.label(cell.text, style: cell.style, align: columns[column].align)
  })
}

const bath_columns = [
  ui.TableColumn { title: "Bath", width: :at_most(18) },
  ui.TableColumn { title: "Fabric", width: :fit, align: :right },
  ui.TableColumn { title: "Volume", width: :fit, align: :right },
  ui.TableColumn { title: "Recipe, in %" },
  ui.TableColumn { title: "Error", width: :fixed(11), align: :right },
]

// The list of baths keeps its header and the chosen row, however many doses the panel has.
const least_list_height = 2

fn baths(edit app: App) {
  hint = if app.trial().is_empty() {
    "Start with your stock solutions (2) and pipettes (3), and then add the baths here. Or press x to try an example."
  } else {
    "No baths yet. Press a to add one."
  }

  ui.with_size((width, height) => {
    rows(edit app, bath_columns, hint, bath_cells)
    if app.selected < app.row_count() {
      bath_details(app.document.plan, app.selected, width, max(height - least_list_height, 0))
    }
  })
}

fn bath_cells(plan: Plan, row: Size) -> List<Cell> {
  bath = plan.trial.baths[row]
  recipe = bath.recipe.map(wording.listed)
  beakers = if bath.beakers > 1 { "{bath.beakers} × " } else { "" }
  ratio = if bath.ratio is some(given) { "({wording.ratio(given)}) " } else { "" }
  [
    Cell { text: bath.name },
    Cell { text: "{beakers}{number(bath.fabric)} g" },
    Cell { text: ratio + milliliters(bath.volume.units) },
    Cell { text: if recipe.is_empty() { "no dye" } else { recipe.join(", ") } },
    match plan.draft.outcomes[row] {
      :made(filling) => Cell { text: wording.percent(accuracy.bath_error(plan, bath, filling)) }
      :refused(problem) => Cell { text: wording.headline(problem), style: warning_style }
    },
  ]
}

fn bath_details(plan: Plan, row: Size, width: Size, max_height: Size) {
  bath = plan.trial.baths[row]
  (inner_width, inner_height) = (width - 4, max_height - 2)  // less the border and the padding
  ui.panel(bath.name, height: :at_most(max_height), padding: (1, 0), () => {
    match plan.draft.outcomes[row] {
      :refused(problem) =>
        ui.text(wording.explanation(plan.trial, bath, problem), style: warning_style)
      :made(filling) if filling.doses.is_empty() => ui.text("Only water.")
      :made(filling) => doses(plan, bath, filling, inner_width, inner_height)
    }
  })
}

fn doses(plan: Plan, bath: Bath, filling: Filling, width: Int, height: Int) {
  all = wording.dose_rows(plan, bath, filling)

  // The header takes one row, and the notes share another.
  needed = 1 + all.size + (if all.any(row => row.is_tiny) { 1 } else { 0 })
  shown = if needed <= height { all[..] } else { all.first_items(max(height - 2, 0)) }

  var table: List<List<Text>> = [wording.dose_columns(bath.has_auxiliary()) + [Text("From")]]
  for at, row in shown {
    table.push(row.cells() + [wording.short_label(plan, filling.doses[at].solution)])
  }

  text = format_doses(table, width)
  for at, line in text.lines() { ui.label(line, style: Style { bold: at == 0 }) }
  ui.row(gap: 2, () => {
    if shown.size < all.size {
      noun = if bath.has_auxiliary() { "dose" } else { "dye" }
      more = (all.size - shown.size).with_noun("more {noun} is", "more {noun}s are")
      ui.label("{more} on the sheet.")
    }

    if shown.any(row => row.is_tiny) { ui.label(wording.star_note, style: muted_style) }
  })
}

// The names, in the first column, get only the width that the other columns leave.
fn format_doses(take table: List<List<Text>>, width: Int) -> Text {
  nameless = unicode.format_table(table.map(row => [Text("")] + row[1..]), dose_alignments)
  taken = nameless.lines().map(unicode.display_width).max() else panic("the table has a header")
  for edit row in table { row[0] = wording.shortened(row[0], width - taken) }
  unicode.format_table(table, dose_alignments)
}

const stock_columns = [
  ui.TableColumn { title: "Name", width: :at_most(30) },
  ui.TableColumn { title: "Kind", width: :fit },
  ui.TableColumn { title: "Time", width: :fit, align: :right },
  ui.TableColumn { title: "Strength", width: :fit, align: :right },
  ui.TableColumn { title: "Needed", width: :fit, align: :right },
  ui.TableColumn { title: "Dilutions" },
]

fn stocks(edit app: App) {
  hint = "No stock solutions yet. Press a to add one. A 1 % solution is 10 g/L."
  rows(edit app, stock_columns, hint, (plan, row) => {
    stock = plan.trial.stocks[row]
    dilutions = plan.draft.dilutions.filter(made => made.solution.stock == row)
    [
      Cell { text: stock.name },
      Cell { text: stock.kind.name },
      Cell { text: if stock.minutes == 0 { "start" } else { "{stock.minutes} min" } },
      Cell { text: "{number(stock.strength)} g/L" },
      Cell { text: milliliters(plan.draft.drawn_from(Solution { stock: row })) },
      Cell { text: dilutions.map(made => "1:{made.solution.factor}").join(", ") },
    ]
  })
}

const pipette_columns = [
  ui.TableColumn { title: "Pipette", width: :at_most(24) },
  ui.TableColumn { title: "Smallest", width: :fixed(12), align: :right },
  ui.TableColumn { title: "Largest", width: :fixed(12), align: :right },
  ui.TableColumn { title: "Step", width: :fixed(12), align: :right },
  ui.TableColumn { title: "Tolerance", width: :fixed(12), align: :right },
]

fn pipettes(edit app: App) {
  hint = "No pipettes yet. Press a to add one. List the cylinder or dispenser that you use for water, too."
  rows(edit app, pipette_columns, hint, (plan, row) => {
    pipette = plan.trial.pipettes[row]
    [
      Cell { text: pipette.name },
      Cell { text: milliliters(pipette.smallest.units) },
      Cell { text: milliliters(pipette.largest.units) },
      Cell { text: milliliters(pipette.step.units) },
      Cell { text: "±{number(pipette.tolerance)} mL" },
    ]
  })
}

fn settings(values: Settings) {
  ui.column(height: :fill, gap: 1, () => {
    setting(
      "Allowed error: {number(values.allowed_error)} %",
      "No dye may be expected to miss its recipe by more. A tighter limit takes more dilutions.",
    )
    setting(
      "Largest batch: {milliliters(values.largest_batch.units)}",
      "The most of a dilution to mix at once. If more is needed, batches are pooled.",
    )
    setting(
      "Spare: {milliliters(values.spare.units)}",
      "What's left of each dilution at the end, so that the pipette can still reach it.",
    )
    setting(
      "Allowed error for auxiliaries: {number(values.auxiliary_error)} %",
      "Salt, soda and the like have this limit in place of the dyes'.",
    )
  })
}

fn setting(value: Str, meaning: Str) {
  ui.column(() => {
    ui.label(value, style: Style { bold: true })
    ui.text(meaning)
  })
}

table style_of(kind: Kind) -> Style {
  :heading    => Style { color: :cyan, bold: true }
  :subheading => Style { bold: true }
  :warning    => warning_style
  :plain      => Style {}
}

// A line that's too wide wraps, since a step mustn't lose the name of its pipette.
fn show_sheet(sheet: Sheet) {
  ui.scroll_list("sheet", sheet.lines.size, at => {
    line = sheet.lines[at]
    ui.text(line.text, style: style_of(line.kind))
  })
}
