// The state of the form, and what the technician can do to it. This knows nothing of the screen.
import ./entry { Entry, Mistake, Subject }
import ./example
import ./plan { Plan }
import ./planner
import ./sheet { Sheet }
import ./trial { Trial }

// `subject` is what can be typed on the page.
pub table Page | title: Str   | subject: Subject? {
  baths        | "1 Baths"    | :bath
  stocks       | "2 Stocks"   | :stock
  pipettes     | "3 Pipettes" | :pipette
  settings     | "4 Settings" | :settings
  sheet        | "5 Sheet"    | none
}

// A trial and all that follows from it. It's only made whole, so the sheet is never out of date.
pub type Document { pub readonly plan: Plan, pub readonly sheet: Sheet }
  claim @sheet == Sheet.new(@plan)

pub fn Document.new(trial: Trial) -> Document {
  claim result.plan.trial == trial

  plan = planner.make_plan(trial)
  Document { sheet: Sheet.new(plan), plan }
}

// This is copied for each key, so the large parts are frozen.
pub type App {
  pub readonly document: Frozen<Document>,
  pub page: Page = :baths,
  pub selected: Size = 0,
  pub entry: Entry? = none,      // what's being typed
  pub mistake: Mistake? = none,  // why that was refused
  pub readonly history: List<Frozen<Version>> = [],
}
  // Whatever changes the trial keeps the old one for undo.
  claim every method except [undo] {
    if @document.plan.trial == (old @document).plan.trial {
      @history == old @history
    } else {
      @history.last() is some(version)
        and version.trial == (old @document).plan.trial
        and @history[..@history.size - 1] == old @history
    }
  }

// The trial before a change, and where that change was made.
pub data Version { trial: Trial, page: Page, selected: Size }

pub fn App.new(trial: Trial) -> App { App { document: Frozen.of(Document.new(trial)) } }

pub fn App.trial(self) -> read Trial { @document.plan.trial }

pub fn App.row_count(self) -> Size {
  match @page {
    :baths => @trial().baths.size
    :stocks => @trial().stocks.size
    :pipettes => @trial().pipettes.size
    :settings | :sheet => 0
  }
}

pub fn App.turn_to(edit self, page: Page) {
  if page != @page { (@page, @selected) = (page, 0) }
}

fn App.change_to(edit self, trial: Trial) {
  claim @trial() == trial

  if trial == @trial() { return }
  @history.push(Frozen.of(Version { trial: @trial(), page: @page, selected: @selected }))
  @document = Frozen.of(Document.new(trial))
}

pub fn App.undo(edit self) {
  claim if (old @history).last() is some(version) {
    @trial() == version.trial and @history + [version] == old @history
  } else {
    @trial() == (old self).trial()
  }

  version = @history.pop() else return
  @document = Frozen.of(Document.new(version.trial))
  (@page, @selected) = (version.page, version.selected)
}

pub fn App.load_example(edit self) {
  @change_to(Trial { ..example.trial(), settings: @trial().settings })
}

pub fn App.begin_adding(edit self) { @entry = Entry.blank(@trial(), @page.subject else return) }

pub fn App.begin_changing(edit self) {
  @entry = Entry.of(@trial(), @page.subject else return, @selected)
}

pub fn App.begin_copying(edit self) {
  var duplicate = Entry.of(@trial(), @page.subject else return, @selected)
  duplicate.replaces = none
  @entry = duplicate
}

pub fn App.close_entry(edit self) { (@entry, @mistake) = (none, none) }

// If the entry has a mistake, it stays open, and this returns the field to correct.
pub fn App.submit(edit self) -> Size? {
  typed = try @entry
  changed = typed.applied_to(@trial()) catch mistake {
    @mistake = mistake
    return mistake.field
  }

  @change_to(changed)
  if typed.replaces is none { @selected = @row_count() - 1 }
  @close_entry()
  none
}

// Recipes keep an ingredient whose stock is deleted, and their baths then say that it's missing.
pub fn App.delete_selected(edit self) {
  require @selected < @row_count()

  var trial = copy @trial()
  match @page {
    :baths => trial.baths.remove(@selected)
    :stocks => trial.stocks.remove(@selected)
    :pipettes => trial.pipettes.remove(@selected)
    :settings | :sheet => panic("these pages have no rows")
  }

  @change_to(trial)
  if @selected > 0 and @selected == @row_count() { @selected -= 1 }
}
