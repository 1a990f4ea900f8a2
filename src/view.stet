// The frame around the pages, and what each key does.
import extra/term_ui as ui
import extra/tui { Style }
import ./app { App, Page }
import ./pages
import ./wording

// This runs again after every key or timer, so change the state only inside a handler, such as
// `if ui.is_pressed(…)` or `if ui.every(…)`.
pub fn show(edit app: App) {
  ui.column(padding: (1, 0), () => {
    page_tabs(edit app)
    ui.separator()
    ui.column(height: :fill, () => pages.show(edit app))
    ui.separator()
    status_line(app)
    ui.key_help()
  })

  if app.trial().is_empty() and ui.is_pressed(:char('x'), help: "example") { app.load_example() }
  if ui.is_pressed(:char('q'), help: "quit") { ui.quit() }
}

fn page_tabs(edit app: App) {
  var tab: Size = Int(app.page)
  ui.row(() => {
    ui.tabs("pages", Page.all.map(page => page.title), edit tab, takes_focus: false)
    ui.label("Dye trial", style: pages.muted_style, align: :right, width: :fill)
  })

  for at, digit in "12345".char_list() {
    if ui.is_pressed(:char(digit)) { tab = at }
  }

  app.turn_to(Page.all[tab])
}

fn status_line(app: App) {
  plan = app.document.plan
  is_complete = plan.draft.outcomes.all(outcome => outcome is :made(_))
  ui.label(wording.summary(plan), style: if is_complete { Style {} } else { pages.warning_style })
}
