// dyetrial [FOLDER]
//
// Shows the form until the user quits. The trial and its sheet are saved in FOLDER as they change.
import cli
import io
import json
import screen_io { ScreenIo }
import sockets
import system
import tasks
import terminal
import extra/term_ui as ui
import ./app { App }
import ./storage
import ./trial { Trial }
import ./view

// Plans the pipetting for a dye trial, and keeps the trial and its sheet in FOLDER.
data Options {
  folder: cli.File?,  // made if it's missing; the default is dye-trial
}

Options is cli.Cli { folder as "FOLDER" }

// How long the program has to finish after a signal such as SIGTERM. A change is only saved once
// it's planned, which can take minutes, so any limit could lose one.
const time_to_stop = forever
const save_delay = 200ms

// Only a save changes the folder's files, so nothing gets around its check.
claim never uses files except [files.read, reserve, storage.save]

type Failure { message: LogLine }

// `save_error` is why the last save failed, if it did.
type State { app: App, saved: storage.Saved, save_error: Text? = none }

fn State.is_saved(self) -> Bool { @saved.is_current(@app.trial()) }

fn open(folder: Path) -> State {
  var saved = storage.load(folder) catch e {
    reason: LogLine = match e {
      io.Error(problem) => "{problem}"
      json.Error(problem) => "{problem}"
      storage.NameClash(clash) => "{system.unquoted_line(clash.message)}"
    }

    fail Failure { message: "can't read the saved trial: {reason}" }
  }

  app = App.new(saved.trial.value)
  storage.check_sheet(folder, app.document.value, edit saved) catch e {
    fail Failure { message: "can't read the saved sheet: {e}" }
  }

  State { app, saved }
}

fn save_changes(folder: Path, edit state: State) {
  if state.is_saved() { return }
  storage.save(folder, state.app.document.value, edit state.saved)
  state.save_error = none
}

// After a failure the form stays usable, and the save is tried again.
fn show_and_save(folder: Path, edit state: State) {
  view.show(
    edit state.app,
    sheet_path: "{folder.display()}/{storage.sheet_name}",
    save_error: state.save_error,
  )
  if not state.is_saved() and ui.every("save", save_delay) {
    save_changes(folder, edit state) catch e { state.save_error = "{e}" }
  }
}

// Takes over the terminal, runs the view until it ends, and then puts the terminal back.
fn run_on_screen(folder: Path, edit state: State) -> ui.Ending {
  (ending, _) = terminal.full_screen(time_to_stop, screen => with ScreenIo = screen.io() {
    ui.run(edit state, (edit draft, edit provider) => with ui.View = edit provider {
      show_and_save(folder, edit draft)
    })
  }) catch e {
    fail Failure { message: "can't use the terminal: {e}" }
  }

  ending
}

// Two forms on one folder would overwrite each other's work.
fn reserve(folder: Path) -> io.Lock {
  {
    io.make_folders(folder)
    io.lock("{folder}/", 0s)
  } catch e {
    if e.reason is :busy {
      fail Failure { message: "this trial is already open in another window" }
    }

    fail Failure { message: "can't use the trial's folder: {e}" }
  }
}

// With nothing to lose, a folder that has changed is no failure, but its sheet may be the wrong
// one.
fn finish(folder: Path, edit state: State) {
  {
    save_changes(folder, edit state)
    _ = storage.check_unchanged(folder, edit state.saved)
  } catch e {
    if state.saved.has_nothing_to_lose(state.app.trial()) {
      return Log.line("dyetrial: open the trial again before you print: {e}")
    }

    Console.print(json.encode(state.app.trial()))
    fail Failure { message: "can't save the trial, so it's printed above: {e}" }
  }
}

fn run(folder: Path) -> ui.Ending {
  _lock = reserve(folder)
  var state = open(folder)

  // Signals are caught until the last save is done, and not just while the form is shown.
  (ending, received) = sockets.until_signal([:hup, :term, :int, :quit], time_to_stop, () => {
    shown = run_on_screen(folder, edit state)
    tasks.uncanceled(time_to_stop, () => finish(folder, edit state))
    shown
  })

  // If a signal stopped the program, it exits by that signal once main has returned.
  if received is some(signal) { Signals.exit_with_signal(signal) }
  ending
}

fn main() -> u8 {
  options = cli.read<Options>("dyetrial") catch e { return cli.report(e) }
  folder: Path = if options.folder is some(named) { named.path() } else { "dye-trial" }
  ending = run(folder) catch failure { return io.report(1, "dyetrial: {failure.message}") }
  match ending {
    :quit => 0
    :interrupted => 130  // as a shell reports Ctrl-C
  }
}
