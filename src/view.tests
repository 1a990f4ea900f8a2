// A Session runs the view with no terminal.
import ./example
import ./helpers { bath_of, trial_of }
import ./trial { Trial }

const down = "\x1b[B"
const right = "\x1b[C"
const end = "\x1b[F"

data Screen { app: App, session: ui.Session }

fn open(trial: Trial = example.trial(), size: (Int, Int) = (80, 24)) -> Screen {
  var screen = Screen { app: App.new(trial), session: ui.Session.new(size) }
  _ = screen.after("")
  screen
}

// Returns the text on the screen after these keys are typed.
fn Screen.after(edit self, keys: Str) -> Text {
  @session.send_keys(keys)
  edit app = @app
  @session.render((edit provider) => with ui.View = edit provider { show(edit app) }).text()
}

test "an empty form says how to begin, and offers the example" {
  var screen = open(Trial {})
  expect screen.after("").contains("Start with your stock solutions")
  expect screen.after("x").contains("6 of 6 baths planned, with 3 dilutions")
  expect not screen.after("").contains("example")
}

test "the selected bath shows its tiny doses, and where they come from" {
  var screen = open()
  expect screen.after("").contains("* 0.003 mL") and screen.after("").contains("D2 Rot 1:200")
  expect screen.after(down.repeat(5)).contains("11.25 mL")
}

test "a bath that can't be made says why" {
  var screen = open(trial_of([bath_of([("Rot", 30)])]))
  expect screen.after("").contains("too large") and screen.after("").contains("they take 150 mL")
}

test "digits and arrows turn the pages" {
  var screen = open()
  expect screen.after("2").contains("13.84 mL")
  expect screen.after(right).contains("±0.006 mL")
  expect screen.after(right).contains("Allowed error: 2 %")
  expect screen.after("5").contains("1. SET OUT THE STOCKS")
  expect screen.after(end).contains("* too tiny to measure")
}

test "each page can be drawn at any size" (columns: u8, rows: u8) {
  var screen = open(size: (Int(columns), Int(rows)))
  for key in ["2", "3", "4", "5"] { _ = screen.after(key) }
}
