// A Session runs the view with no terminal.
import random
import ./example
import ./helpers {
  bath_a, bath_b, bath_of, hellgrau, in_beakers, only_a, reactive, trade_dyes, trial_of,
  with_auxiliaries,
}
import ./plan { Plan, Solution }
import ./trial { Bath, GramsPerLiter, Name, Percent, Pipette, Stock, Trial }

const down = "\x1b[B"
const right = "\x1b[C"
const escape = "\x1b"
const clear = "\x15"
const end = "\x1b[F"

data Screen { app: App, session: ui.Session, save_error: Text? = none }

fn open(trial: Trial = example.trial(), size: (Int, Int) = (80, 24)) -> Screen {
  var screen = Screen { app: App.new(trial), session: ui.Session.new(size) }
  _ = screen.after("")
  screen
}

// Returns the text on the screen after these keys are typed.
fn Screen.after(edit self, keys: Str) -> Text {
  @session.send_keys(keys)
  edit app = @app
  save_error = @save_error
  @session
    .render((edit provider) => with ui.View = edit provider {
      show(edit app, "sheet.txt", save_error)
    })
    .text()
}

// ---- Pages, keys and undo ----

test "an empty form says how to begin, and offers the example" {
  var screen = open(Trial {})
  expect screen.after("").contains("Start with your stock solutions")
  expect screen.after("x").contains("6 of 6 baths planned, with 3 dilutions")
  expect not screen.after("").contains("example")
}

test "a trial is typed in from nothing" {
  var screen = open(Trial {})
  _ = screen.after("2aRot\t10\r")
  expect screen.after("1aRosé\t5\t100\t\t0,002\r").contains("no pipettes")
  _ = screen.after("3aFine\t0,1\t1\t0,01\t0,006\raWater{down}10{down}100{down}1{down}0.3\r")
  expect screen.after("5").contains("1 of 1 bath planned, with 1 dilution")
  expect screen.app.trial().baths == [bath_of([("Rot", 0.002)], name: "Rosé")]
}

test "digits and arrows turn the pages" {
  var screen = open()
  expect screen.after("2").contains("13.84 mL")
  expect screen.after(right).contains("±0.006 mL")
  expect screen.after(right).contains("Allowed error: 2 %")
  expect screen.after("5").contains("1. SET OUT THE STOCKS")
  expect screen.after(end).contains("* too tiny to measure")
}

test "each page can be drawn at any size" (columns: u8, rows: u8) {
  var screen = open(size: (Int(columns), Int(rows)))
  for key in ["2", "3", "4", "5"] { _ = screen.after(key) }
}

test "undo goes back through each change, to the page where it was made" {
  var screen = open()
  _ = screen.after("{end}d")
  expect screen.app.selected == 4
  expect screen.after("2d1").contains("no stock")
  expect screen.after("u").contains("Gelb") and screen.app.page is :stocks
  _ = screen.after("u")
  expect screen.app.trial() == example.trial() and screen.app.selected == 5
}

test "no keys or clicks break the form, and undo always leads back" (choices: List<u8>) {
  var screen = open()
  for choice in choices.first_items(40) {
    events = screen.session.active_events()
    if choice >= 200 {
      screen.session.send_keys("1")
    } else {
      screen.session.send_event(events[choice % events.size])
    }

    _ = screen.after("")
    expect screen.app.selected < max(screen.app.row_count(), 1)
  }

  while not screen.app.history.is_empty() { screen.app.undo() }
  expect screen.app.trial() == example.trial()
}

// ---- Dialogs and their mistakes ----

test "letters in a dialog aren't shortcuts, and Esc drops what was typed" {
  var screen = open()
  expect screen.after("eqd5").contains("Elfenbeinqd5")
  _ = screen.after(escape)
  expect screen.app.entry is none and screen.app.trial() == example.trial()
  expect not screen.session.has_quit()
}

test "with many dyes, the dialog scrolls to the field that's being typed" {
  var trial = example.trial()
  for number in 1..=40 {
    trial.stocks.push(Stock { name: "Dye {number}", strength: 10 })
  }

  var screen = open(trial)
  _ = screen.after("aNeu")
  expect screen.after("\t".repeat(46) + "7,77").contains("7,77")
  expect screen.after("x\r").contains("Dye 40 needs a number")
}

test "a dye's long trade name is shown whole in the dialog" {
  dye = "Remazol Brilliantblau R spezial Gran. 160 %"
  var screen = open(Trial { stocks: [Stock { name: dye, strength: 10 }] })
  expect screen.after("a").contains(dye)
}

test "a mistake keeps the dialog open, at the field to correct" {
  var screen = open()
  expect screen.after("aNeu\tx\t\t\t1\r").contains("Fabric needs a number")
  expect screen.after("\x7f\r").contains("7 of 7 baths") and screen.app.selected == 6
}

test "a bath's mistakes are named from the top down, and a name that's in use comes last" {
  var screen = open(only_a())
  expect screen.after("aa\t{clear}x\t{clear}1:0\t{clear}7\r").contains("Fabric needs a number")
  expect screen.after("{clear}5\r").contains("A liquor ratio needs to be")
  expect screen.after("{clear}1:20\r").contains("Beakers needs a number")
  expect screen.after("{clear}2\r").contains("Two baths can't both be called a.")
}

test "a percentage that's too small for a float is refused, and only a zero leaves a dye out" {
  var screen = open()
  expect screen.after("aNeu\t\t\t\t1\t1e-400\t\r").contains("Rot needs a number")
  expect screen.session.focused_name() == field_name(5) and screen.app.trial() == example.trial()

  _ = screen.after("{clear}{each("0", "0,00")}\r")
  expect screen.app.trial().baths.last() == bath_of([("Gelb", 1)], name: "Neu")
}

test "a wrong ratio, amount, strength or time leaves the dialog open, and changes nothing" {
  var screen = open(reactive([]))
  (keys, field) = each(
    ("aA\t5\t1:\r", 2),
    ("aA\t300\t1:20\r", 2),
    ("aA\t5\t100\t\t\t1001\r", 5),
    ("2aEssig\t1.000\r", 1),
    ("2\x1b[Be\t\t\t601\r", 3),
  )
  _ = screen.after(keys)
  expect screen.app.mistake?.field == field and screen.session.focused_name() == field_name(field)
  expect screen.app.entry is not none and screen.app.trial() == reactive([])
}

test "a wrong number of beakers leaves the dialog open, and changes nothing" {
  trial = reactive([in_beakers(3, bath_a())])
  var screen = open(trial)
  shown = screen.after("e\t\t\t{clear}{each("0", "7", "-1", "2.5", "two")}\r")
  expect shown.contains("Beakers needs a number from 1 to 6")
  expect screen.session.focused_name() == field_name(3)
  expect screen.app.entry is not none and screen.app.trial() == trial
}

// ---- Names ----

fn pasted(text: Str) -> Text { "\x1b[200~{text}\x1b[201~" }

test "a copy needs a name of its own, and leaves the original" {
  var screen = open()
  expect screen.after("c\r").contains("Two baths can't both be called Elfenbein.")
  _ = screen.after(" 2\r")
  expect screen.app.trial().baths
    == example.trial().baths + [Bath { ..example.trial().baths[0], name: "Elfenbein 2" }]
}

test "a bath or a pipette can't take a name in use by having other spaces in it" {
  trial = trial_of([bath_of([], name: "Probe 1")])
  var screen = open(trial)
  space = each("  ", "\u{a0}", "\u{202f}", "\u{3000}")
  expect screen.after("a{pasted("Probe{space}1")}\r").contains("can't both be called Probe 1.")
  _ = screen.after(escape)
  expect screen.after("3c{clear}Glass{space}10\r").contains("can't both be called Glass 10.")
  expect screen.app.trial() == trial
}

test "a run of spaces in a name is saved as one" {
  var screen = open(trial_of([]))
  _ = screen.after("aProbe   2\t5\t100\r")
  expect screen.app.trial().baths == [bath_of([], name: "Probe 2")]
}

test "a stock that's pasted with a no-break space joins its auxiliary" {
  soda = Stock { name: "Soda calc.", strength: 100, kind: :auxiliary, minutes: 30 }
  var screen = open(Trial { stocks: [soda] })
  _ = screen.after("2a{pasted("Soda\u{a0}calc.")}\t50\t \r")
  expect screen.app.trial().stocks == [soda, Stock { ..soda, strength: 50 }]
  expect screen.after("1a").count("g/L of bath") == 1
}

// ---- A bath's ratio and beakers ----

test "the list, the sheet and a copy show a liquor ratio" {
  var screen = open(trial_of([]))
  expect screen.after("aA\t5\t1:20\t\t\t2\r").contains("5 g (1:20) 100 mL Rot 2")
  expect screen.after("5").contains("A: 5 g in 100 mL, liquor ratio 1:20, expected error 0.50 %")
  expect screen.after("1c").contains("Bath volume  1:20")
}

test "the widest fabric keeps its beakers at 80 columns, however far down the list" {
  var trial = trial_of(List.filled_by(300, at => bath_of([], name: "Bath with a long name {at}")))
  trial.baths[299] = Bath {
    ..trial.baths[299],
    beakers: 6,
    fabric: 4999.9999,
    volume: 5000,
    ratio: 1,
  }

  var screen = open(trial)
  expect screen.after(end).contains("6 × 4999.9999 g (1:1) 5000 mL")
}

test "a new bath and a copy start with a number of beakers, and undo brings back the one before" {
  var screen = open(reactive([in_beakers(3, bath_a())]))
  expect screen.after("a").contains("Beakers      3")
  _ = screen.after("B\t\t{clear}100\t{clear}\t4\t\t10\r")
  expect screen.app.trial().baths[1] == bath_b()

  expect screen.after("e\t\t\t{clear}2\r").contains("2 × 5 g")
  expect screen.after("c").contains("Beakers      2")
  _ = screen.after(escape)
  _ = screen.after("u")
  expect screen.app.trial().baths == [in_beakers(3, bath_a()), bath_b()]
}

// ---- Stocks ----

const soda_into_lauge = "2{down}{down}e{clear}Lauge\t{clear}200\t\t{clear}1\r"

test "an auxiliary is typed in with the tick box, where Enter saves too" {
  var screen = open(Trial {})
  expect screen.after("2aSalz\t200\t \raRot\t10\r").contains("Salz auxiliary")
  expect screen.app.trial().stocks == [reactive([]).stocks[1], reactive([]).stocks[0]]
}

test "a recipe keeps an auxiliary whose stock is deleted, and its name stays an auxiliary's" {
  var screen = open(reactive([bath_a()]))
  expect screen.after("2{down}d1").contains("There's no stock of Salz.")
  expect screen.after("e")
    .lines()
    .any(line => line.words().list() is [.., "Salz", "50", "g/L", "of", "bath", _])

  before = copy screen.app.trial()
  _ = screen.after(escape)
  expect screen.after("2aSalz\t200\r").contains("Salz can't be a dye")
  expect screen.app.trial() == before
  _ = screen.after("\t\t \r")
  expect screen.after("1").contains("1 of 1 bath planned")
}

test "the Stocks page says what all the beakers need" {
  var screen = open(reactive([in_beakers(3, bath_a())]))
  expect screen.after("2").words().list().join(" ").contains("Salz auxiliary start 200 g/L 75 mL")
}

test "the Stocks page shows each kind and time, and a second stock shares its time" {
  var screen = open(reactive([]))
  shown = screen.after("2aSoda\t200\t \r").lines().map(line => line.words().list().join(" "))
  expect shown[2..9] == [
    "Name Kind Time Strength Needed Dilutions",
    "Rot dye start 10 g/L 0 mL",
    "Salz auxiliary start 200 g/L 0 mL",
    "Soda auxiliary 30 min 100 g/L 0 mL",
    "Netzer auxiliary start 100 g/L 0 mL",
    "Säure auxiliary 45 min 100 g/L 0 mL",
    "Soda auxiliary 30 min 200 g/L 0 mL",
  ]
  expect screen.after("e\t\t\t{clear}20\r").count("20 min") == 2
}

test "Soda that's copied or edited into Salz doesn't take the salt along to 30 minutes" {
  trial = reactive([bath_a()])
  var screen = open(trial)
  shown = screen.after("2{down}{down}{each("c", "e")}{clear}Salz\t{clear}300\r")
  expect shown.contains("Salz goes in at the start.")
  expect screen.app.entry is not none and screen.app.trial() == trial

  _ = screen.after("{clear}\r")
  expect screen.app.trial().stocks.filter(stock => stock.name == "Salz")
    == [trial.stocks[1], Stock { ..trial.stocks[1], strength: 300 }]
}

test "a copy of Soda leaves the sheet's times alone, and keeps its own under a new name" {
  var screen = open(reactive([bath_a()]))
  _ = screen.after("2{down}{down}c{clear}Lauge\r")
  expect screen.app.trial().stocks.last() == Stock { ..reactive([]).stocks[2], name: "Lauge" }

  _ = screen.after("c{clear}Salz\t{clear}300\t\t{clear}\r")
  expect screen.app.entry is none
  expect screen.app.document.sheet.text().contains("holds 80 mL at the start")
}

test "one edit changes a stock's name, strength and time, and one undo brings them all back" {
  var screen = open(only_a())
  first = screen.app.document.sheet.text()
  _ = screen.after(soda_into_lauge)
  sheet = screen.app.document.sheet.text()
  expect sheet.contains("holds 90 mL at the start") and not sheet.contains("Soda")
  expect sheet.contains("After 1 minute\n  [ ] A  Lauge 200 g/L  10 mL  with Glass 10\n")

  _ = screen.after("u")
  expect screen.app.document.sheet.text() == first
}

test "a copy in capitals joins a renamed auxiliary, and so can't have another time" {
  var screen = open(only_a())
  _ = screen.after(soda_into_lauge)
  _ = screen.after("c{clear}LAUGE\t{clear}50\t\t{clear}2\r")
  expect screen.app.mistake is some(mistake)
    and mistake.message.starts_with("Lauge goes in after 1 minute.")
  expect screen.app.trial().stocks.size == 3
}

// ---- Settings ----

test "a tighter limit replans at once" {
  var screen = open()
  expect screen.after("4e{clear}0,1\r1").contains("too inexact")
}

test "auxiliaries have a limit of their own, which the sheet states once a recipe has one" {
  var screen = open(reactive([with_auxiliaries(bath_of([]), [("Salz", 50)])]))
  expect screen.after("4").contains("Allowed error for auxiliaries: 5 %")
  expect screen.after("e\t\t\t1\r").contains("needs a number from 0.01 to 50")
  _ = screen.after("{clear}7,5\r")
  expect screen.after("5").contains("The allowed error is 2 % for dyes")
  expect screen.after("").contains("and 7.5 % for auxiliaries.")
  expect screen.after("1d5").contains("The allowed error is 2 %.")
}

// ---- The panel under the baths ----

// Returns the cells of each row in the panel under the baths, apart from its header.
fn panel_rows(shown: Str) -> List<List<Text>> {
  inside = shown.lines().filter_map(line => line.strip_prefix(" │")?.strip_suffix("│"))
  inside[1..].map(line => {
    line.split_text("  ").filter(cell => not cell.is_blank()).map(cell => Text(cell.trim()))
  })
}

// Expects the rows to be the first doses of the chosen bath, with the figures that the sheet
// prints.
fn check_doses(app: App, rows: [List<Text>]) {
  plan = app.document.plan
  :made(filling) = plan.draft.outcomes[app.selected] else panic("the bath wasn't planned")
  printed = wording.dose_rows(plan, plan.trial.baths[app.selected], filling).map(row => row.cells())
  for at, row in rows {
    expect row[1..] == printed[at][1..] + [source_of(plan, filling.doses[at].solution)]

    name = printed[at][0].replace("\u{200b}", "")  // A zero-width space isn't drawn.
    match row[0].cut_text("…") {
      (start, some(rest)) => expect name.starts_with(start) and name.ends_with(rest) and rest != ""
      (whole, none) => expect whole == name
    }
  }
}

// The bottle's label, without the ingredient's name.
fn source_of(plan: Plan, solution: Solution) -> Text {
  wording.label(plan, solution).replace("{plan.trial.stocks[solution.stock].name} ", "")
}

fn check_panel(app: App, shown: Str) {
  bath = app.trial().baths[app.selected]
  listed = shown.lines().filter(line => line.contains(" 5.03 g "))
  expect listed.any(line => line.starts_with(" {bath.name} "))

  rows = panel_rows(shown).filter(row => row.size > 2)  // The last row may hold two notes.
  check_doses(app, rows)
  if rows.any(row => row[2].starts_with("*")) {
    expect shown.contains("* too tiny to measure from the stock")
  }

  left_out = bath.recipe.size - rows.size
  if left_out == 0 {
    expect not shown.contains("on the sheet")
  } else {
    expect shown.contains("│ {left_out} more dye")

    // No row is empty, or goes to another bath.
    expect listed.size == 1 and not shown.lines().any(line => line.replace("│", "").is_blank())
  }
}

fn numbered_dyes(count: Size) -> List<(Name, Percent)> {
  List.filled_by(count, at => (Name("F{at}"), Percent(0.5)))
}

const name_parts: List<Text> = [
  "Remazol ",
  "Brillantgrün ",
  "x",
  "150 % ",
  "活性红",
  "❤\u{fe0f}",
  "Ro\u{ad}t\u{200b}",
  "Rose\u{301} ",
]

// The names are of any length, and the doses range from tiny ones to ones that need no dilution.
fn drawn_dyes(edit rng: random.Rng, count: Size) -> List<(Name, Percent)> {
  List.filled_by(count, at => {
    parts = List.filled_by(rng.below(12), _ => name_parts[rng.below(name_parts.size)])
    (Name("{parts.join("")}F{at}"), Percent.units(10 + rng.below(10.pow(2 + rng.below(4)))))
  })
}

fn drawn_size(edit rng: random.Rng) -> (Int, Int) {
  if rng.below(2) == 0 { (80, 24) } else { (80 + rng.below(80), 24 + rng.below(24)) }
}

test "the selected bath shows its tiny doses, and where they come from" {
  var screen = open()
  expect panel_rows(screen.after(""))[1] is ["Rot", _, "* 0.003 mL", _, _, "D2 1:200"]
  expect screen.after(down.repeat(5)).contains("11.25 mL")
}

test "a dose of just the smallest volume has no star, even from a dilution" {
  var screen = open(Trial { ..only_a(), baths: [bath_of([("Rot", 0.02)])] })
  expect panel_rows(screen.after("")) is [["Rot", _, "0.1 mL", _, _, "D1 1:10"]]
  sheet = screen.app.document.sheet.text()
  expect sheet.count("*") == 1 and sheet.ends_with("* too tiny to measure from the stock\n")
}

test "a dose just under the smallest volume has a star and its note, here and on the sheet" {
  var screen = open(Trial { ..only_a(), baths: [bath_of([("Rot", 0.0198)])] })
  expect panel_rows(screen.after(""))
    is [["Rot", _, "* 0.099 mL", ..], ["* too tiny to measure from the stock"]]
  sheet = screen.app.document.sheet.text()
  expect sheet.contains("* 0.099 mL") and sheet.ends_with("* too tiny to measure from the stock\n")
}

test "a bath that can't be made says why" {
  var screen = open(trial_of([bath_of([("Rot", 30)])]))
  expect screen.after("").contains("too large") and screen.after("").contains("they take 150 mL")
}

test "auxiliaries are shown in g/L, and don't count in a bath's error" {
  bath = with_auxiliaries(bath_of([("Rot", 2)]), [("Salz", 50), ("Soda", 10)])
  var screen = open(reactive([bath]))
  expect screen.after("")
    .words()
    .list()
    .join(" ")
    .contains("Rot 2, Salz 50 g/L, Soda 10 g/L 0.50 %")
  expect panel_rows(screen.after("")) == [
    ["Rot", "2 %", "10 mL", "0.00 %", "±0.50 %", "10 g/L"],
    ["Salz", "50 g/L", "25 mL", "0.00 %", "±1.20 %", "200 g/L"],
    ["Soda", "10 g/L", "10 mL", "0.00 %", "±0.50 %", "100 g/L"],
  ]
}

test "the list shows the beakers before the fabric, and the panel one beaker's doses" {
  var screen = open(reactive([])), of_one = open(reactive([bath_a()]))
  shown = screen.after("aA\t5\t1:20\t3\t2\t50\t20\r")
  expect shown.contains("3 × 5 g (1:20) 100 mL") and shown.contains("1 of 1 bath planned")
  expect panel_rows(shown) == panel_rows(of_one.after(""))
  expect not of_one.after("").contains("×")
}

test "trade names leave room for each dose's figures and source" {
  var screen = open(hellgrau(trade_dyes))
  expect panel_rows(screen.after("")) == [
    ["Remazol…4GL gran 150%", "0.012 %", "* 0.06036 mL", "-0.60 %", "±1.06 %", "D1 1:100"],
    ["Remazol…trot F3B gran", "0.009 %", "* 0.04527 mL", "+0.51 %", "±0.87 %", "D2 1:200"],
    ["Remazol…tblau R spez.", "0.02 %", "0.1006 mL", "-0.60 %", "±0.80 %", "D3 1:10"],
    ["* too tiny to measure from the stock"],
  ]
}

test "from 80 columns up, every figure and source is whole, whatever the names" (seed: u64) {
  var rng = random.new(seed)
  dyes = drawn_dyes(edit rng, 3)
  var trial = hellgrau(dyes)
  for edit stock in trial.stocks {
    stock.strength = GramsPerLiter.units(10_000 + rng.below(2_000_000))
  }

  var screen = open(trial, drawn_size(edit rng))
  rows = panel_rows(screen.after(""))
  check_doses(screen.app, rows[..dyes.size])
}

test "the widest figures fit in 80 columns" {
  var trial = hellgrau([(trade_dyes[0].0, 0.001003), (trade_dyes[1].0, 99.999999)])
  trial.baths[0].fabric = 0.0001
  for edit stock in trial.stocks { stock.strength = 999.9999 }
  trial.pipettes.push(Pipette {
    name: "P10",
    smallest: 0.001,
    largest: 0.01,
    step: 0.001,
    tolerance: 0,
  })

  var screen = open(trial)
  rows = panel_rows(screen.after(""))
  check_doses(screen.app, rows[..2])
  expect rows[0][2] == "* 0.000000001003 mL" and rows[0][5].ends_with("1:1000000")
}

test "the panel shows all of eight dyes" {
  var screen = open(hellgrau(numbered_dyes(8)))
  expect panel_rows(screen.after("")).map(row => row[0]).join(" ") == "F0 F1 F2 F3 F4 F5 F6 F7"
}

test "of thirty dyes, the panel says how many are left for the sheet" {
  var screen = open(hellgrau(numbered_dyes(30)))
  rows = panel_rows(screen.after(""))
  expect rows.last() == ["17 more dyes are on the sheet."] and rows.size == 13 + 1
  check_doses(screen.app, rows[..13])
  expect screen.after("").contains("Hellgrau 5.03 g 100 mL")
}

test "the panel keeps auxiliaries' figures whole, and counts those that it leaves out" {
  var trial = hellgrau(trade_dyes)
  for at in 0..20 {
    name = Name("Schaumarmes Netzmittel konz. {at}")
    trial.stocks.push(Stock { name, strength: 999.9999, kind: :auxiliary })
    trial.baths[0] =
      with_auxiliaries(trial.baths[0], [(name, if at == 0 { 0.0001 } else { 10.1234 })])
  }

  var screen = open(trial)
  rows = panel_rows(screen.after(""))
  expect rows.last() == ["10 more doses are on the sheet.", "* too tiny to measure from the stock"]
  check_doses(screen.app, rows[..13])
}

test "from 80 by 24 up, each dye is shown or counted, under its bath's row" (seed: u64) {
  set_time_limit(120s)
  var rng = random.new(seed)
  dyes = numbered_dyes(30).map(((dye, percent)) => {
    (dye, if rng.below(15) == 0 { Percent(0.012) } else { percent })
  })

  var trial = hellgrau(dyes)
  whole = trial.baths[0]
  trial.baths = List.filled_by(1 + rng.below(20), at => {
    Bath { ..whole, name: "B{at}", recipe: whole.recipe[rng.below(dyes.size)..] }
  })

  var screen = open(trial, drawn_size(edit rng))
  for _ in 0..8 {
    if rng.below(3) == 0 { screen.session.resize(drawn_size(edit rng)) }

    // A failure's message takes several rows from the page.
    screen.save_error = if rng.below(4) == 0 { "the disk is full ".repeat(12) } else { none }
    shown = screen.after(down.repeat(rng.below(4)))
    check_panel(screen.app, shown)
  }
}
