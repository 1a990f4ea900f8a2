import random
import ./example
import ./helpers { bath_a, bath_of, reactive, trial_of, with_auxiliaries }

fn typed(take entry: Entry, texts: [Str], trial: Trial = example.trial()) -> Trial {
  for at, text in texts { entry.fields[at].text = text }
  entry.applied_to(trial)
}

fn added(subject: Subject, texts: [Str]) -> Trial {
  typed(Entry.blank(example.trial(), subject), texts)
}

fn of_kind(kind: Kind, take entry: Entry) -> Entry {
  entry.fields[Int(StockField.auxiliary)].is_ticked = kind is :auxiliary
  entry
}

// ---- Every dialog ----

test "an item that's opened and saved is unchanged" {
  trial = example.trial()
  expect Entry.of(trial, each(Subject.all), each(0..3)).applied_to(trial) == trial
}

test "a mistake names its field" {
  expect added(:bath, [" "]) fails Mistake { field: 0, .. }
  expect added(:bath, ["oliv"]) fails Mistake { field: 0, .. }
  expect added(:bath, ["A", each("", "0", "-1", "5 g", "5001", "1,2,3")]) fails Mistake {
    field: 1,
    ..,
  }

  expect added(:bath, ["A", "5", "100", "", "1", "0.0000001"]) fails Mistake {
    field: 5,
    message: "Rot needs a number from 0 to 100, with up to 6 decimals.",
  }
}

test "any text is either taken or explained" (subject: Subject, at: u8, text: Text) {
  var entry = Entry.of(example.trial(), subject, 0)
  entry.fields[at % entry.fields.size].text = text
  _ = entry.applied_to(example.trial()) catch mistake {
    expect mistake.field < entry.fields.size
    return
  }
}

test "each number's range is the same here as in the trial" {
  extreme = each("0", "0.000001", "0.0001", "0.001", "0.01", "50", "100", "1000", "5000", "5001")
  entry = Entry.of(example.trial(), each(Subject.all), 0)
  for at in 0..entry.fields.size {
    var tried = copy entry
    tried.fields[at].text = extreme
    _ = tried.applied_to(example.trial()) catch mistake {
      expect mistake.field == at or entry.subject is :pipette
      continue
    }
  }
}

// ---- A bath's size ----

fn volume_of(fabric: Str, ratio: Str) -> Milliliters {
  added(:bath, ["A", fabric, ratio]).baths[6].volume
}

fn beakers_of(text: Str) -> Beakers { added(:bath, ["A", "5", "100", text]).baths[6].beakers }

test "a new bath starts with the size of the last" {
  expect Entry.blank(example.trial(), :bath).fields.map(field => field.text)
    == ["", "5", "100", "1", "", "", ""]
}

test "a liquor ratio gives the volume to the nearest 0.1 mL, and a half goes up" {
  expect volume_of("5", each("1:20", " 1 : 20 ")) == 100
  expect volume_of("5.025", "1:10") == 50.3 and volume_of("5.0249", "1:10") == 50.2
  expect volume_of("4", "1:7,5") == 30
  expect volume_of("0.05", "1:1") == 0.1 and volume_of("25.0002", "1:200") == 5000
}

test "a ratio that's out of range, too fine or not of 1 is refused" {
  ratio = each("1:0", "1:0.9", "1:201", "1:7.55", "2:10", "1:", ":20", "1:2:3", "1:-5")
  expect volume_of("5", ratio) fails Mistake {
    field: 2,
    message: "A liquor ratio needs to be from 1:1 to 1:200, with up to one decimal.",
  }
}

test "a ratio that gives no bath, or one of over 5000 mL, is refused" {
  (fabric, ratio) = each(("300", "1:20"), ("0.004", "1:10"), ("25.0003", "1:200"))
  expect volume_of(fabric, ratio) fails Mistake { field: 2, .. }
}

test "any ratio is kept for editing and for the next bath" (fabric: Grams, ratio: Ratio) {
  trial = added(:bath, ["A", number(fabric), "1:{ratio}"]) catch _ {
    expect not (0.05 <= F64(fabric) * F64(ratio) <= 5000.0)
    return
  }

  expect Entry.of(trial, :bath, 6).applied_to(trial) == trial
  expect typed(Entry.blank(trial, :bath), ["B"], trial).baths[7]
    == Bath { ..trial.baths[6], name: "B" }
}

test "beakers are a whole number from 1 to 6, and a blank means 1" {
  expect ["", " ", "1", " 3 ", "2,0", "6"].map(beakers_of) == [1, 1, 1, 3, 2, 6]
  expect beakers_of(each("0", "7", "-1", "2.5", "two", "1e-400", "2 3")) fails Mistake {
    field: Int(BathField.beakers),
    message: "Beakers needs a number from 1 to 6, with no decimals.",
  }
}

test "any number of beakers is kept for editing and for the next bath" {
  beakers = each(1..=6)
  trial = added(:bath, ["A", "5", "100", "{beakers}"])
  expect Entry.of(trial, :bath, 6).fields[Int(BathField.beakers)].text == "{beakers}"
  expect Entry.of(trial, :bath, 6).applied_to(trial) == trial
  expect typed(Entry.blank(trial, :bath), ["B"], trial).baths[7].beakers == beakers
}

// ---- A bath's recipe ----

test "a bath is read with commas or points, and leaves out blank and zero dyes" {
  trial = added(:bath, [" Türkis ", "5,0", "100", "", "0,250", "", "0"])
  expect trial.baths.last() == bath_of([("Gelb", 0.25)], name: "Türkis")
}

test "auxiliaries come after the dyes, in g/L, and a blank or a true zero leaves one out" {
  var trial = reactive([])
  trial.stocks.swap(0, 1)
  entry = Entry.blank(trial, :bath)
  expect entry.fields[4..6].map(field => "{field.label} in {field.unit}")
    == ["Rot in % of fabric", "Salz in g/L of bath"]
  expect typed(entry, ["A", "5", "1:20", "", "2", "50", "20,0", "", "0,000"], trial).baths
    == [bath_a()]
}

test "an auxiliary is from 0.0001 to 1000 g/L, with up to four decimals" {
  (trial, entry) = (reactive([]), Entry.blank(reactive([]), :bath))
  expect typed(entry, ["A", "5", "100", "", "", "0.0001", "1000"], trial).baths
    == [with_auxiliaries(bath_of([]), [("Salz", 0.0001), ("Soda", 1000)])]
  expect typed(
    entry,
    ["A", "5", "100", "", "", each("0.00001", "1001", "1e-400", "-1")],
    trial,
  ) fails Mistake {
    field: 5,
    message: "Salz needs a number from 0 to 1000, with up to 4 decimals.",
  }
}

// ---- A stock's ingredient ----

test "a second stock of a dye takes that dye's spelling" {
  expect added(:stock, ["ROT", "1"]).stocks.last() == Stock { name: "Rot", strength: 1 }
  expect added(:stock, ["rot", "10.0"]) fails Mistake { field: 0, .. }
}

test "renaming a dye's only stock renames it in the recipes" {
  trial = typed(Entry.of(example.trial(), :stock, 1), ["ROT"])
  expect trial.dyes() == ["Gelb", "ROT", "Blau"] and trial.baths[0].recipe[1].name == "ROT"
}

test "recipes keep their dye if it has another stock, or if the stock becomes another dye's" {
  two_stocks = added(:stock, ["Rot", "1"])
  expect typed(Entry.of(two_stocks, :stock, 1), ["Pink"], two_stocks).baths == two_stocks.baths
  expect typed(Entry.of(example.trial(), :stock, 1), ["Blau"]).baths == example.trial().baths
}

test "recipes follow a renamed auxiliary, but a new name doesn't let their kind change" {
  trial = reactive([bath_a()])
  expect typed(Entry.of(trial, :stock, 1), ["NaCl"], trial).baths[0].recipe[1].name == "NaCl"
  (kind, row) = each((Kind.auxiliary, 0), (Kind.dye, 1))
  expect typed(of_kind(kind, Entry.of(trial, :stock, row)), ["Neu"], trial) fails Mistake {
    field: 0,
    ..,
  }
}

test "a name can't be both kinds, or change its kind while a recipe has it" {
  trial = reactive([bath_a()])
  expect typed(Entry.blank(trial, :stock), ["salz", each("1", "200")], trial) fails Mistake {
    field: 0,
    message: "Salz can't be both a dye and an auxiliary.",
  }

  expect of_kind(:dye, Entry.of(trial, :stock, 1)).applied_to(trial) fails Mistake {
    field: 0,
    message: "Salz can't be a dye, since bath A has it as an auxiliary.",
  }

  expect typed(Entry.of(trial, :stock, 0), ["Soda"], trial) fails Mistake { field: 0, .. }
  expect of_kind(:dye, Entry.of(trial, :stock, 3)).applied_to(trial).dyes() == ["Rot", "Netzer"]
}

// ---- A stock's time ----

fn soda_times(entry: Entry, name: Str, time: Str) -> List<Minutes> {
  var trial = reactive([])
  trial.stocks.push(Stock { ..trial.stocks[2], strength: 50 })
  changed = typed(of_kind(:auxiliary, entry), [name, "200", "", time], trial)
  changed.stocks.filter(stock => stock.name == "Soda").map(stock => stock.minutes)
}

test "a time is up to 600 whole minutes, and only for an auxiliary" {
  trial = reactive([])
  expect soda_times(
    Entry.of(trial, :stock, 2),
    "Soda",
    each("601", "2.5", "-1", "1e-400"),
  ) fails Mistake {
    field: Int(StockField.time),
    message: "Time needs a number from 0 to 600, with no decimals.",
  }

  made_a_dye = of_kind(:dye, Entry.of(trial, :stock, 4))
  expect made_a_dye.applied_to(trial) fails Mistake { field: Int(StockField.time), .. }
  expect typed(made_a_dye, ["Säure", "100", "", each("", "0")], trial).dyes() == ["Rot", "Säure"]
}

test "saving a stock's time sets it for the others, but a new one that's left blank takes theirs" {
  (new, soda) = (Entry.blank(reactive([]), :stock), Entry.of(reactive([]), :stock, 2))
  expect soda_times(new, "soda", "") == [30, 30, 30]
  expect soda_times(new, "Soda", "30") == [30, 30, 30]
  expect soda_times(soda, each("Soda", "SODA"), "20") == [20, 20]
  expect soda_times(soda, "Soda", "600") == [600, 600]
  expect soda_times(soda, "Soda", each("", "0")) == [0, 0]
  expect soda_times(soda, "Lauge", "5") == [30]

  netzer = Entry.of(reactive([]), :stock, 3)
  expect soda_times(netzer, "Soda", netzer.fields[Int(StockField.time)].text) == [30, 30, 30]
}

test "a stock that joins an auxiliary can't have another time" {
  entry = each(Entry.blank(reactive([]), :stock), Entry.of(reactive([]), :stock, 4))
  expect soda_times(entry, each("Soda", "soda"), each("45", "0", "600")) fails Mistake {
    field: Int(StockField.time),
    message: "Soda goes in after 30 minutes. Clear the time to give this stock the same.",
  }
}

test "an auxiliary's time is forgotten with its last stock" {
  var trial = reactive([bath_a()])
  trial.stocks.remove(2)
  restocked = typed(of_kind(:auxiliary, Entry.blank(trial, :stock)), ["Soda", "100"], trial)
  expect restocked.stocks.last() == Stock { name: "Soda", strength: 100, kind: :auxiliary }
}

// ---- Any series of changes to the stocks ----

const drawn_names: List<Text> = ["Rot", "Salz", "SALZ", "Soda", "So\u{ad}da", "Neu"]

// Adds, changes or deletes a stock, unless that's refused.
fn with_drawn_change(edit rng: random.Rng, take trial: Trial) -> Trial {
  row = rng.below(trial.stocks.size + 2)
  if row < trial.stocks.size and rng.below(4) == 0 {
    trial.stocks.remove(row)
    return trial
  }

  entry = if row < trial.stocks.size {
    Entry.of(trial, :stock, row)
  } else {
    Entry.blank(trial, :stock)
  }

  name = drawn_names[rng.below(drawn_names.size)]
  time = ["", "", "0", "20"][rng.below(4)]
  typed(
    of_kind(Kind.all[rng.below(2)], entry),
    [name, "{1 + rng.below(9)}", "", time],
    trial,
  ) catch _ {
    trial
  }
}

test "whatever is done to the stocks, a name has one kind and time, and amounts stay" (seed: u64) {
  var rng = random.new(seed), trial = reactive([bath_a()])
  for _ in 0..30 {
    trial = with_drawn_change(edit rng, trial)
    recipe = trial.baths[0].recipe
    expect recipe.map(ingredient => ingredient.amount)
      == bath_a().recipe.map(ingredient => ingredient.amount)
    expect Entry.of(trial, :bath, 0)
      .applied_to(trial).baths[0].recipe
      .all(ingredient => recipe.has(ingredient))

    for row, stock in trial.stocks {
      expect Entry.of(trial, :stock, row).applied_to(trial) == trial
      expect recipe.all(
        ingredient => not is_same_name(ingredient.name, stock.name)
          or ingredient.kind() == stock.kind
      )
      for other in trial.stocks.filter(other => is_same_name(other.name, stock.name)) {
        expect other.kind == stock.kind and other.minutes == stock.minutes
      }
    }
  }
}

test "while an auxiliary has a stock, only editing one of its own moves its time" (seed: u64) {
  var rng = random.new(seed), trial = reactive([bath_a()])
  for _ in 0..30 {
    before = copy trial.stocks
    trial = with_drawn_change(edit rng, trial)
    is_edit_in_place = before.map(stock => unicode.name_key(stock.name))
      == trial.stocks.map(stock => unicode.name_key(stock.name))
    if is_edit_in_place { continue }
    for earlier in before {
      expect trial.stocks.all(
        stock => stock.name != earlier.name or stock.minutes == earlier.minutes
      )
    }
  }
}

// ---- Pipettes ----

test "a pipette's range has to fit its scale" {
  expect added(:pipette, ["Bulb", "20", "20", "20", "0,03"]).pipettes.size == 4
  expect added(:pipette, ["P", "2", "1", "1", "0"]) fails Mistake { field: 2, .. }
  expect added(:pipette, ["P", "0.5", "5", "0.2", "0"]) fails Mistake { field: 3, .. }
}

// ---- Numbers that might have a thousands separator ----

// Types a bath's volume or the largest batch, and returns what's saved.
fn saved_vessel(is_bath: Bool, text: Str) -> Milliliters {
  if is_bath { return added(:bath, ["A", "5", text]).baths[6].volume }
  typed(Entry.of(example.trial(), :settings, 0), ["2", text]).settings.largest_batch
}

fn saved_strength(kind: Kind, text: Str) -> GramsPerLiter {
  trial = reactive([])
  typed(of_kind(kind, Entry.blank(trial, :stock)), ["Essig", text], trial).stocks[5].strength
}

// In these, 1.000 is 1, as a balance or a scale shows it.
const read_as_shown: List<Text> = [
  "Fabric", "Salz", "Soda", "Netzer", "Säure", "Largest volume", "Tolerance", "Spare",
]

test "a volume that might have a thousands separator is refused" {
  expect added(:bath, ["A", "5", each("1.000", "2,500")]) fails Mistake { field: 2, .. }
  expect added(:bath, ["A", "5", "1.0000"]).baths[6].volume == 1
}

test "a plus or a leading zero doesn't make an unclear volume clear" {
  is_bath = each(true, false)
  expect saved_vessel(is_bath, each("+1.000", "01.000", "+2,500")) fails Mistake { .. }
  expect saved_vessel(is_bath, "1000") == 1000 and saved_vessel(is_bath, "1.0000") == 1
}

test "however a volume is spelled, it's unclear if it could be 1 to 5 liters, and else exact" {
  (whole, decimals) = (each(0, 1, 5, 6, 10, 100), each("", "5", "25", "000", "125", "1250"))
  text = "{each("", "+", " +")}{"0".repeat(each(0..3))}{whole}{each(".", ",")}{decimals}"
  ten_thousandths = "{whole}{decimals.pad_end(4, '0')}".to_int()
  for is_bath in [true, false] {
    if ten_thousandths == 0 or (1 <= whole <= 5 and decimals.size == 3) {
      expect saved_vessel(is_bath, text) fails Mistake { .. }
    } else {
      expect some(saved_vessel(is_bath, text).units * 10) == ten_thousandths
    }
  }
}

test "a bath of 1.125 mL can be opened and saved again" {
  trial = added(:bath, ["A", "5", "1.1250"])
  expect Entry.of(trial, :bath, 6).applied_to(trial) == trial
}

test "each volume that a dialog fills in is taken as it stands" (microliters: u16) {
  volume = Milliliters.units(1 + Int(microliters) % 7000)
  var trial = example.trial()
  (trial.baths[5].volume, trial.settings.largest_batch) = (volume, volume)
  expect Entry.of(trial, :bath, 5).applied_to(trial) == trial
  expect Entry.of(trial, :settings, 0).applied_to(trial) == trial
  expect typed(Entry.blank(trial, :bath), ["A"], trial).baths[6].volume == volume
}

test "a strength that might be a thousand is refused, and it says how to write either" {
  expect saved_strength(each(Kind.all), each("1.000", "1,000", "+1.000", "01.000")) fails Mistake {
    field: 1,
    message: "Strength is unclear. Write a thousand as 1000, and one g/L as 1 or 1.0000.",
  }
}

test "other strengths are read as they stand, and so is 1.000 in a recipe" {
  texts = ["1000", "1", "1.00", "1.0000", "2.500", "0.500"]
  expect texts.map(text => saved_strength(:auxiliary, text)) == [1000, 1, 1, 1, 2.5, 0.5]

  weak = added(:stock, ["Rot", "1"])
  expect Entry.of(weak, :stock, 3).applied_to(weak) == weak

  trial = reactive([])
  expect typed(Entry.blank(trial, :bath), ["A", "5", "100", "", "", "1.000"], trial).baths
    == [with_auxiliaries(bath_of([]), [("Salz", 1)])]
}

test "however a strength is spelled, it's unclear if it has two meanings, and else exact" {
  (whole, decimals) = (each(0, 1, 2, 10, 1000), each("", "0", "00", "000", "001", "500", "0000"))
  text = "{each("", "+", " +")}{"0".repeat(each(0..3))}{whole}{each(".", ",")}{decimals}"
  ten_thousandths = "{whole}{decimals.pad_end(4, '0')}".to_int() else panic("these are digits")
  could_be_grouped = decimals.size == 3 and whole > 0 and ten_thousandths / 10 <= 1000
  if could_be_grouped or not (0 < ten_thousandths <= 10_000_000) {
    expect saved_strength(:dye, text) fails Mistake { field: 1, .. }
  } else {
    expect saved_strength(:dye, text).units == ten_thousandths
  }
}

test "fabric, a pipette and the spare are read as a balance shows them" {
  expect added(:bath, ["A", "5,000"]).baths[6].fabric == 5
  expect added(:pipette, ["P", "1.000", "1.000", "1.000", "0"]).pipettes[3].largest == 1
  expect typed(Entry.of(example.trial(), :settings, 0), ["2", "250", "1.000"]).settings.spare == 1
}

test "no other field that takes both one and a thousand takes 1.000" {
  trial = reactive([bath_of([])])
  entry = Entry.of(trial, each(Subject.all), 0)
  for at, field in entry.fields {
    if field.unit.is_empty() { continue }  // a name or a tick box
    taken = ["1", "1000", "1.000"].filter(text => {
      var tried = copy entry
      tried.fields[at].text = text
      _ = tried.applied_to(trial) catch _ { return false }
      true
    })

    expect (taken.size == 3) == read_as_shown.has(field.label)
  }
}

// ---- Invisible characters and spaces in names ----

// Returns the changed trial, or else why the name was refused.
fn named(entry: Entry, name: Str, trial: Trial) -> (Trial?, Mistake?) {
  changed = typed(entry, [name], trial) catch mistake { return (none, mistake) }
  (changed, none)
}

fn any_invisible() -> Str {
  each("\u{ad}", "\u{200b}", "\u{200c}", "\u{200d}", "\u{2060}", "\u{feff}")
}

// An older trial, in which Elfenbein, Gelb and P1000 end in an invisible character.
fn trial_with_invisible_endings() -> Trial {
  invisible = any_invisible()
  var trial = example.trial()
  trial.baths = [bath_of([("Gelb{invisible}", 1)], name: "Elfenbein{invisible}")]
  (trial.stocks[0].name, trial.pipettes[0].name) = ("Gelb{invisible}", "P1000{invisible}")
  trial
}

// Every character that Unicode calls white space.
const spaces: List<Char> = (
  "\t\n\u{b}\u{c}\r \u{85}\u{a0}\u{1680}\u{2000}\u{2001}\u{2002}\u{2003}"
    + "\u{2004}\u{2005}\u{2006}\u{2007}\u{2008}\u{2009}\u{200a}\u{2028}\u{2029}\u{202f}\u{205f}\u{3000}"
).char_list()

// One to three spaces, which may have invisible characters between them.
fn drawn_gap(edit rng: random.Rng, kinds: [Char]) -> Text {
  List
    .filled_by(
      1 + rng.below(3),
      _ => "{kinds[rng.below(kinds.size)]}{"\u{200b}".repeat(rng.below(2))}",
    )
    .join("")
}

// The second bath, stock and pipette have this name.
fn trial_with_name(name: Name) -> Trial {
  var trial = trial_of([bath_of([(name, 1)]), bath_of([], name: name)])
  (trial.stocks[1].name, trial.pipettes[1].name) = (name, name)
  trial
}

test "invisible characters are dropped from a name before it's checked" {
  with_a = added(:bath, ["A"])
  expect typed(Entry.blank(with_a, :bath), ["A\u{200b}"], with_a) fails Mistake {
    field: 0,
    message: "Two baths can't both be called A.",
  }

  expect added(:bath, ["\u{200b}"]) fails Mistake {
    field: 0,
    message: "Type a name, with no control characters.",
  }

  expect added(:stock, ["Ro\u{ad}t", "1"]).stocks.last() == Stock { name: "Rot", strength: 1 }
}

test "a name is treated the same with an invisible character anywhere in it" {
  trial = example.trial()
  entry = Entry {
    ..Entry.of(trial, each(:bath, :stock, :pipette), 0),
    replaces: each(none, some(0)),
  }

  invisible = any_invisible().repeat(each(1, 2))
  for name in ["", " ", " Neu 2 ", "oliv", "Rot", "Dispenser"] {
    for at in 0..=name.size {
      expect named(entry, "{name[..at]}{invisible}{name[at..]}", trial) == named(entry, name, trial)
    }
  }
}

test "a new name can't become the twin of an older one" {
  trial = trial_with_invisible_endings()
  copy_of_first = Entry { ..Entry.of(trial, each(:bath, :stock, :pipette), 0), replaces: none }
  name = match copy_of_first.subject {
    :bath => "elfenbein"
    :stock => "Gelb"
    else => "P1000"
  }

  expect copy_of_first.applied_to(trial) fails Mistake { field: 0, .. }
  expect typed(copy_of_first, [name], trial) fails Mistake { field: 0, .. }
}

test "an older dye can be given a stock, whether or not it has one" {
  var trial = trial_with_invisible_endings()
  if each(false, true) { trial.stocks.remove(0) }
  expect typed(Entry.blank(trial, :stock), ["Gelb", "1"], trial).dyes() == trial.dyes()
}

test "older twins can each be opened and saved, and keep their own names" {
  var trial = trial_with_invisible_endings()
  trial.baths.push(example.trial().baths[0])
  trial.stocks.insert(1, example.trial().stocks[0])
  trial.pipettes.insert(1, example.trial().pipettes[0])
  expect Entry.of(trial, each(Subject.all), each(0, 1)).applied_to(trial) == trial
  expect typed(Entry.blank(trial, :stock), ["Gelb", "1"], trial).stocks.last()?.name == "Gelb"
}

test "any run of spaces in a name is treated as one ordinary space" (seed: u64) {
  var rng = random.new(seed)
  trial = trial_with_name("Alt 1 a")
  for subject in [Subject.bath, :stock, :pipette] {
    entry = Entry { ..Entry.of(trial, subject, 0), replaces: [none, some(0)][rng.below(2)] }
    for name in ["Alt 1 a", "ALT 1 A", " Neu 2 b ", " "] {
      spaced = name.char_list()
        .map(char => if char == ' ' { drawn_gap(edit rng, spaces) } else { "{char}" })
      expect named(entry, spaced.join(""), trial) == named(entry, name, trial)
    }
  }
}

test "a saved name keeps its spaces, and no new name can differ from it just in those" (seed: u64) {
  var rng = random.new(seed)
  saved = Name("Alt{drawn_gap(edit rng, spaces.filter(char => not char.is_unsafe_to_print()))}1")
  trial = trial_with_name(saved)
  twin = "alt{drawn_gap(edit rng, spaces)}1"
  for subject in [Subject.bath, :stock, :pipette] {
    expect Entry.of(trial, subject, 1).applied_to(trial) == trial
    other = Entry { ..Entry.of(trial, subject, 0), replaces: [none, some(0)][rng.below(2)] }
    expect typed(other, [twin], trial) fails Mistake { field: 0, .. }
  }

  expect typed(Entry.blank(trial, :stock), [twin, "1"], trial).stocks.last()?.name == saved
}
