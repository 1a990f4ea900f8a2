// The state of the form, and what the technician can do to it. This knows nothing of the screen.
import ./example
import ./plan { Plan }
import ./planner
import ./sheet { Sheet }
import ./trial { Trial }

pub table Page | title: Str {
  baths        | "1 Baths"
  stocks       | "2 Stocks"
  pipettes     | "3 Pipettes"
  settings     | "4 Settings"
  sheet        | "5 Sheet"
}

// A trial and all that follows from it. It's only made whole, so the sheet is never out of date.
pub type Document { pub readonly plan: Plan, pub readonly sheet: Sheet }

pub fn Document.new(trial: Trial) -> Document {
  plan = planner.make_plan(trial)
  Document { sheet: Sheet.new(plan), plan }
}

// This is copied for each key, so the large parts are frozen.
pub data App { document: Frozen<Document>, page: Page = :baths, selected: Size = 0 }

pub fn App.new(trial: Trial) -> App { App { document: Frozen.of(Document.new(trial)) } }

pub fn App.trial(self) -> read Trial { @document.plan.trial }

pub fn App.row_count(self) -> Size {
  match @page {
    :baths => @trial().baths.size
    :stocks => @trial().stocks.size
    :pipettes => @trial().pipettes.size
    :settings | :sheet => 0
  }
}

pub fn App.turn_to(edit self, page: Page) {
  if page != @page { (@page, @selected) = (page, 0) }
}

pub fn App.load_example(edit self) { @document = Frozen.of(Document.new(example.trial())) }
