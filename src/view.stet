// The frame around the pages, and what each key does.
import unicode
import extra/term_ui as ui
import extra/tui { Style }
import ./app { App, Page }
import ./entry { Entry, Subject }
import ./pages
import ./wording

// This runs again after every key or timer, so change the state only inside a handler, such as
// `if ui.is_pressed(…)` or `if ui.every(…)`.
pub fn show(edit app: App, sheet_path: Str, save_error: Text? = none) {
  ui.column(padding: (1, 0), () => {
    page_tabs(edit app)
    ui.separator()
    ui.column(height: :fill, () => pages.show(edit app))
    ui.separator()
    status_line(app, sheet_path, save_error)
    if app.entry is none { ui.key_help() } else { ui.label("") }
  })

  shortcuts(edit app)
  entry_dialog(edit app)
}

fn shortcuts(edit app: App) {
  is_list = app.page is :baths | :stocks | :pipettes
  if is_list and ui.is_pressed(:char('a'), help: "add") { app.begin_adding() }
  if app.page is :settings or app.row_count() > 0 {
    if ui.is_pressed(:char('e'), help: "edit") or ui.is_pressed(:enter) { app.begin_changing() }
  }

  if app.row_count() > 0 {
    if ui.is_pressed(:char('c'), help: "copy") { app.begin_copying() }
    if ui.is_pressed(:char('d'), help: "delete") or ui.is_pressed(:delete) { app.delete_selected() }
  }

  if not app.history.is_empty() and ui.is_pressed(:char('u'), help: "undo") { app.undo() }
  if app.trial().is_empty() and ui.is_pressed(:char('x'), help: "example") { app.load_example() }
  if ui.is_pressed(:char('q'), help: "quit") { ui.quit() }
}

fn page_tabs(edit app: App) {
  var tab: Size = Int(app.page)
  ui.row(() => {
    ui.tabs("pages", Page.all.map(page => page.title), edit tab, takes_focus: false)
    ui.label("Dye trial", style: pages.muted_style, align: :right, width: :fill)
  })

  for at, digit in "12345".char_list() {
    if ui.is_pressed(:char(digit)) { tab = at }
  }

  app.turn_to(Page.all[tab])
}

fn status_line(app: App, sheet_path: Str, save_error: Text?) {
  if save_error is some(reason) {
    return ui.text("Not saved: {reason}", style: pages.warning_style)
  }

  if app.page is :sheet and not app.trial().is_empty() { ui.text("To print: {sheet_path}") }

  plan = app.document.plan
  is_complete = plan.draft.outcomes.all(outcome => outcome is :made(_))
  ui.label(wording.summary(plan), style: if is_complete { Style {} } else { pages.warning_style })
}

const stock_advice = "A 1 % solution is 10 g/L. Space ticks the box, which stays empty for a dye."
  + " An auxiliary goes in at the start unless it has a time, which all its stocks share."

table advice(subject: Subject) -> Str {
  :bath     => "Leave an ingredient blank to leave it out. Add them under Stocks."
  :stock    => stock_advice
  :pipette  => "For a pipette with one mark, give its volume three times."
  :settings => ""
}

// More than these scroll, so that a mistake and the keys stay in sight.
const max_visible_fields = 14

// Dyes' trade names are long, and often differ only at the end.
const max_label_width = 44

fn field_name(at: Size) -> Text { "field {at}" }

fn entry_dialog(edit app: App) {
  edit entry = app.entry else return
  title = "{if entry.replaces is none { "New" } else { "Edit" }} {entry.subject.name}"
  var is_submitted = false, is_canceled = false
  ui.dialog("entry", title, width: :fixed(76), () => {
    height: ui.Length = :at_most(max_visible_fields)
    ui.scroll("fields", takes_focus: false, height: height, () => is_submitted = fields(edit entry))
    ui.separator()
    if app.mistake is some(mistake) { ui.text(mistake.message, style: pages.warning_style) }
    if not advice(entry.subject).is_empty() {
      ui.text(advice(entry.subject), style: pages.muted_style)
    }

    ui.label("Tab or ↑↓ move   Enter save   Esc cancel   Ctrl-U clear")
    is_canceled = ui.is_pressed(:escape)
  })

  if is_canceled { app.close_entry() }
  if is_submitted and app.submit() is some(field) { ui.focus(field_name(field)) }
}

// Returns true at Enter.
fn fields(edit entry: Entry) -> Bool {
  widest = entry.fields.map(field => unicode.display_width(field.label)).max() else 0
  var is_submitted = false
  for at in 0..entry.fields.size {
    edit field = entry.fields[at]
    ui.row(gap: 1, () => {
      has_focus = ui.has_focus(field_name(at))
      ui.label(
        field.label,
        style: if has_focus { ui.theme().focus } else { Style {} },
        width: :fixed(Size(min(widest, max_label_width) + 1)),
      )
      if edit field.is_ticked is some(is_ticked) {
        ui.checkbox(field_name(at), "", edit is_ticked)
        if has_focus and ui.is_pressed(:enter) { is_submitted = true }
      } else if ui.text_input(field_name(at), edit field.text, placeholder: "·") {
        is_submitted = true
      }

      ui.label(field.unit, style: pages.muted_style, width: :fixed(12))
    })
  }

  is_submitted
}
