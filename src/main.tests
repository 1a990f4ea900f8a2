// These tests run the real main on a simulated machine, so waiting takes no time.
import sim
import unix
import extra/tui
import server/scenarios {
  HostProcess, becomes_true, main_host, power_loss, read_file, remove_file, run_command,
  set_disk_fault, start_command, wait, write_file,
}
import ./app { Document }
import ./example
import ./helpers { bath_a, bath_of, in_beakers, only_a, reactive, trial_of }
import ./trial { Bath, Name }
import ./wording { number }

const trial_file = "t/trial.json"
const sheet_file = "t/pipetting-sheet.txt"

const changed_outside = "Not saved: the trial was changed outside this window"
const open_again = "open the trial again before you print"

fn screen(form: HostProcess) -> Text {
  var pane = tui.Pane.new(80, 24, 0)
  _ = pane.push(form.terminal_output().bytes)
  pane.frame(0).text()
}

fn shows_all(form: HostProcess, texts: [Str]) -> Bool {
  texts.all(text => screen(form).contains(text))
}

// Types the keys, and waits for the screen to show the text.
fn press(form: HostProcess, keys: Str, expected: Str) {
  form.type_text(keys)
  expect becomes_true(2s, () => screen(form).contains(expected))
}

fn start(arguments: Str = "t") -> HostProcess {
  form = start_command(arguments, has_terminal: true)
  expect becomes_true(2s, () => screen(form).contains("1 Baths"))
  form
}

fn quit(form: HostProcess) {
  form.type_text("q")
  expect form.wait_for_exit(5s) == 0
}

fn saved_trial() -> Trial? { json.try_decode<Trial>(try read_file(trial_file)) }

// Returns the text of the trial and of the sheet.
fn both_files() -> (Text?, Text?) { (read_file(trial_file), read_file(sheet_file)) }

fn sheet_of(trial: Trial) -> Text { Document.new(trial).sheet.text() }

fn example_sheet() -> Text { sheet_of(example.trial()) }

fn put_in_folder(trial: Trial) {
  write_file(trial_file, json.encode(trial))
  write_file(sheet_file, sheet_of(trial))
}

fn folder_has(trial: Trial) -> Bool {
  saved_trial() == trial and read_file(sheet_file) == sheet_of(trial)
}

// Bath A, and then a blank for each name.
fn with_blanks(names: [Name]) -> Trial {
  reactive([bath_a()] + names.map(name => Bath { ..bath_a(), name, recipe: [] }))
}

// ---- Opening ----

test "with no folder named, it uses dye-trial" with scenarios {
  scenarios.run(main, autostart: false, () => {
    form = start("")
    form.type_text("x")
    quit(form)
    expect read_file("dye-trial/pipetting-sheet.txt") == example_sheet()
  })
}

test "a new folder stays empty until a change, and the example keeps the settings" with scenarios {
  scenarios.run(main, autostart: false, () => {
    form = start()
    press(form, "2354", "Allowed error: 2 %")
    wait(1s)
    quit(form)
    main_host().run_function(() => { expect io.list_names("t").is_empty() })

    again = start()
    press(again, "4e\x153\rx", "6 of 6 baths")
    quit(again)
    expect read_file(sheet_file) is some(sheet)
      and sheet.contains("6 of 6 baths planned, with 3 dilutions. The allowed error is 3 %.")
  })
}

test "a sheet that's missing or out of date is written again" with scenarios {
  scenarios.run(main, autostart: false, () => {
    write_file(trial_file, json.encode(example.trial()))
    write_file(sheet_file, "old")
    if each(false, true) { remove_file(sheet_file) }
    quit(start())
    expect read_file(sheet_file) == example_sheet()
  })
}

test "a file that isn't a valid trial is left alone" with scenarios {
  scenarios.run(main, autostart: false, () => {
    valid = json.encode(example.trial())
    damaged = each(
      Text("shopping list"),
      valid.replace("Marine", "Oliv"),
      valid.replace(`"step":0.100`, `"step":0.300`),
      valid.replace(`"beakers":1`, `"beakers":0`),
      valid.replace(`"beakers":1`, `"beakers":7`),
      valid.replace(`"spare"`, `"spar"`),
      valid.replace(`"volume":100.000`, `"volume":100.000,"ratio":10`),
    )
    write_file(trial_file, damaged)
    result = run_command("t", input: "q", has_terminal: true)
    expect result.exit_code == 1 and read_file(trial_file) == damaged
    expect (result.stdout + result.stderr).contains("can't read the saved trial")
  })
}

test "it says so if there's no terminal" with scenarios {
  scenarios.run(main, autostart: false, () => {
    result = run_command("t")
    expect result.exit_code == 1 and result.stderr.contains("can't use the terminal")
  })
}

// ---- Saving each change ----

test "a trial is saved with its sheet, and is there the next time" with scenarios {
  scenarios.run(main, autostart: false, () => {
    form = start()
    form.type_text("x")
    quit(form)
    expect saved_trial() == example.trial() and read_file(sheet_file) == example_sheet()

    again = start()
    press(again, "5", "To print: t/pipetting-sheet.txt")
    quit(again)
  })
}

test "README.md's recipe is typed in from an empty folder, and gives its sheet" with scenarios {
  scenarios.run(main, autostart: false, () => {
    form = start()
    form.type_text("3aGlass 10\t1\t10\t0.1\t0.05\raDispenser\t10\t100\t1\t0.3\r")
    form.type_text("2aRot\t10\raSalz\t200\t \raSoda\t100\t \t30\r")
    form.type_text("1aA\t5\t1:20\t1\t2\t50\t20\r")
    press(form, "5", "1. SET OUT THE STOCKS")
    quit(form)

    // sheet.tests has this sheet's whole text.
    expect read_file(sheet_file) == sheet_of(reactive([bath_a()]))
  })
}

test "a liquor ratio follows the weight, is saved, and comes back with undo" with scenarios {
  scenarios.run(main, autostart: false, () => {
    write_file(trial_file, json.encode(reactive([])))
    form = start()
    press(form, "aA\t5\t1:20\t\t2\t50\t20\r", "(1:20) 100 mL")
    expect shows_all(form, ["0.50 %", "10 mL", "25 mL", "20 mL"])
    press(form, "e\t.03\r", "(1:20) 100.6 mL")
    expect shows_all(form, ["10.06 mL", "25.15 mL", "20.12 mL"])
    quit(form)

    again = start()
    press(again, "e", "Bath volume  1:20")
    press(again, "\t\t\x15100\r", "5.03 g")
    expect becomes_true(2s, () => shows_all(again, ["10.06 mL", " 25 mL", " 20 mL"]))
    expect not screen(again).contains("1:20")
    press(again, "u", "(1:20) 100.6 mL")
    quit(again)
    expect saved_trial() == reactive([Bath { ..bath_a(), fabric: 5.03, volume: 100.6 }])
  })
}

test "the number of beakers is saved, and so is the one that undo brings back" with scenarios {
  scenarios.run(main, autostart: false, () => {
    write_file(trial_file, json.encode(reactive([])))
    form = start()
    press(form, "aA\t5\t1:20\t3\t2\t50\t20\r", "3 × 5 g")
    press(form, "e\t\t\t\x156\r", "6 × 5 g")
    wait(1s)
    expect saved_trial() == reactive([in_beakers(6, bath_a())])
    press(form, "u", "3 × 5 g")
    quit(form)

    again = start()
    press(again, "e", "Beakers      3")
    expect saved_trial() == reactive([in_beakers(3, bath_a())])
    expect read_file(sheet_file) is some(sheet) and sheet.contains("A: 3 beakers, each 5 g")
  })
}

// ---- Signals ----

fn any_stop() -> unix.SignalKind { each(:hup, :term, :int, :quit) }

test "a change is kept after Ctrl-C, which isn't a success" with scenarios {
  scenarios.run(main, autostart: false, () => {
    form = start()
    form.type_text("x\x03")
    expect form.wait_for_exit(5s) == 130 and saved_trial() == example.trial()
  })
}

test "a change is kept after SIGTERM, and a second later even after a power cut" with scenarios {
  scenarios.run(main, autostart: false, () => {
    form = start()
    press(form, "x", "Elfenbein")
    form.signal(:term)
    _ = form.wait_for_exit(10s)
    expect saved_trial() == example.trial()

    press(start(), "d", "5 of 5 baths")
    wait(1s)
    power_loss()
    expect saved_trial() is some(trial) and trial.baths.size == 5
  })
}

test "a change is kept however long the form still needs after a signal" with scenarios {
  scenarios.run(main, autostart: false, () => {
    put_in_folder(with_blanks([]))
    form = start()

    // Planning takes no time here, so a slow disk stands for it.
    set_disk_fault(:slow(each(1s, 10s, 10m)))
    form.type_text("aB\r")
    wait(each(100ms, 500ms))
    form.signal(any_stop())
    expect form.wait_for_exit(2h) is not none and folder_has(with_blanks(["B"]))
  })
}

test "a change is kept wherever in its save a signal arrives, even after q" with scenarios {
  set_time_limit(120s)
  scenarios.run(main, autostart: false, () => {
    put_in_folder(with_blanks([]))
    form = start()
    (keys, stop, operation) = (each("aB\r", "aB\rq"), any_stop(), each(1..=60))
    (_, signaled) = sim.pause_at_file_operation(
      operation,
      1h,
      () => {
        form.type_text(keys)
        wait(1s)
      },
      _ => {
        form.signal(stop)
        wait(10s)
      },
    )

    if operation == 60 { expect signaled is none }  // So no operation was left out.
    if signaled is not none { expect form.wait_for_exit(5s) is some(code) and code > 128 }
    expect folder_has(with_blanks(["B"]))
  })
}

// ---- A disk that fails ----

test "a full disk is shown, leaves no old sheet to print, and is got over" with scenarios {
  scenarios.run(main, autostart: false, () => {
    form = start()
    press(form, "x", "Elfenbein")
    wait(1s)
    set_disk_fault(:full)
    press(form, "d", "Not saved")
    expect saved_trial() == example.trial() and read_file(sheet_file) is none

    set_disk_fault(:ok)
    press(form, "u", "6 of 6 baths")
    quit(form)
    expect read_file(sheet_file) == example_sheet()
  })
}

test "a save that fails on the sheet is got over, with no false alarm" with scenarios {
  scenarios.run(main, autostart: false, () => {
    put_in_folder(with_blanks([]))
    form = start()

    // The sheet's removal takes one sync, and each file two. So the trial may be in its place even
    // though writing it has failed.
    set_disk_fault(:error_after(each(0..5)))
    press(form, "aB\r", "Not saved")
    wait(1s)
    expect not screen(form).contains(changed_outside)

    last = each(with_blanks(["B"]), with_blanks([]))
    if last.baths.size == 1 { form.type_text("u") }
    wait(1s)
    set_disk_fault(:ok)
    expect becomes_true(2s, () => folder_has(last) and not screen(form).contains("Not saved"))
    quit(form)
  })
}

test "a trial that still can't be saved at the end is printed" with scenarios {
  scenarios.run(main, autostart: false, () => {
    form = start()
    set_disk_fault(:full)
    form.type_text("xq")
    expect form.wait_for_exit(5s) == 1
    expect form.terminal_output().contains(json.encode(example.trial()))
  })
}

test "whatever fails, the trial stays readable and a sheet matches it" with scenarios {
  scenarios.run(main, autostart: false, () => {
    write_file(trial_file, json.encode(example.trial()))
    write_file(sheet_file, example_sheet())
    simulate(() => _ = run_command("t", input: "dq", has_terminal: true))

    trial = saved_trial() else panic("the trial was lost")
    expect trial.baths == example.trial().baths or trial.baths == example.trial().baths[1..]
    if read_file(sheet_file) is some(sheet) { expect sheet == Document.new(trial).sheet.text() }

    expect run_command("t", input: "dq", has_terminal: true).exit_code == 0
    expect saved_trial() is some(later) and later.baths == trial.baths[1..]
  })
}

// ---- Two forms ----

// The first form's lock goes with the folder that's moved, so the second gets in.
fn two_forms() -> (HostProcess, HostProcess) {
  put_in_folder(with_blanks([]))
  first = start()
  main_host().run_function(() => io.rename("t", "old"))
  put_in_folder(with_blanks([]))
  (first, start())
}

test "a second form on the same folder is turned away" with scenarios {
  scenarios.run(main, autostart: false, () => {
    first = start()
    second = run_command("t", has_terminal: true)
    expect second.exit_code == 1 and (second.stdout + second.stderr).contains("already open")
    quit(first)
  })
}

test "a folder that's moved away and copied back keeps what a second form saves" with scenarios {
  scenarios.run(main, autostart: false, () => {
    (first, second) = two_forms()
    second.type_text("aB\r")
    expect becomes_true(2s, () => folder_has(with_blanks(["B"])))

    press(first, "aC\r", changed_outside)
    quit(second)
    first.type_text("q")
    expect first.wait_for_exit(5s) == 1
    expect first.terminal_output().contains(json.encode(with_blanks(["C"])))
    expect folder_has(with_blanks(["B"]))
    expect read_file("old/trial.json") == json.encode(with_blanks([]))
  })
}

test "of two forms that save at the same time, one is told that it hasn't" with scenarios {
  scenarios.run(main, autostart: false, () => {
    (first, second) = two_forms()
    set_disk_fault(:slow(100ms))
    first.type_text("aB\rq")
    wait(50ms * each(0..12))
    second.type_text("aC\rq")

    codes = (first.wait_for_exit(10s), second.wait_for_exit(10s))
    expect codes is (some(0), some(1)) | (some(1), some(0))
    kept = with_blanks([if codes.0 == 0 { "B" } else { "C" }])
    expect saved_trial() == kept
    if read_file(sheet_file) is some(sheet) { expect sheet == sheet_of(kept) }
  })
}

// ---- A folder that's changed from outside ----

fn only_z() -> Trial { reactive([bath_of([("Rot", 1)], name: "Z")]) }

// The first two are done in the form, and the rest behind its back.
type Act =
  | add_bath
  | undo
  | copy_other
  | copy_unreadable
  | restore_first
  | restore_latest
  | remove_trial

type Acts = List<Act> where it.size <= 8

test "what's copied over an open trial is left alone, and so is the sheet" with scenarios {
  scenarios.run(main, autostart: false, () => {
    put_in_folder(with_blanks([]))
    form = start()
    write_file(trial_file, each(json.encode(only_z()), Text("shopping list"), Text("")))
    copied = both_files()
    press(form, "aC\r", changed_outside)
    form.type_text("q")
    expect form.wait_for_exit(5s) == 1 and both_files() == copied
  })
}

test "with nothing unsaved, quitting says to open a replaced trial again" with scenarios {
  scenarios.run(main, autostart: false, () => {
    put_in_folder(with_blanks([]))
    form = start()
    write_file(trial_file, json.encode(only_z()))
    copied = both_files()
    quit(form)
    expect form.terminal_output().contains(open_again) and both_files() == copied

    quit(start())
    expect folder_has(only_z())
  })
}

test "with nothing unsaved, quitting says to open a trial again that can't be read" with scenarios {
  scenarios.run(main, autostart: false, () => {
    put_in_folder(only_a())
    form = start()
    remove_file(trial_file)
    main_host().run_function(() => io.make_folders("t/trial.json"))
    quit(form)
    expect form.terminal_output().contains(open_again)
    expect read_file(sheet_file) == sheet_of(only_a())
  })
}

test "a folder that's away for a while gets the change once it's back" with scenarios {
  scenarios.run(main, autostart: false, () => {
    put_in_folder(with_blanks([]))
    form = start()
    main_host().run_function(() => io.rename("t", "old"))
    press(form, "aB\r", "Not saved")
    main_host().run_function(() => io.rename("old", "t"))
    quit(form)
    expect folder_has(with_blanks(["B"]))
  })
}

test "a folder that's deleted isn't made again, and its trial is printed" with scenarios {
  scenarios.run(main, autostart: false, () => {
    put_in_folder(only_a())
    form = start()
    main_host().run_function(() => io.remove_tree("t"))
    press(form, "aB\r", "Not saved")
    form.type_text("q")
    expect form.wait_for_exit(5s) == 1

    with_b = Trial { ..only_a(), baths: only_a().baths + [bath_of([], name: "B")] }
    expect form.terminal_output().contains(json.encode(with_b))
    main_host().run_function(() => { expect not io.exists("t") })
  })
}

test "whatever happens to the folder, a change is saved or it says why not" (acts: Acts)
    with scenarios {
  set_time_limit(120s)
  scenarios.run(main, autostart: false, () => {
    put_in_folder(with_blanks([]))
    form = start()
    first = read_file(trial_file) else panic("it was just written")

    // `latest` is the file that the form last read or wrote, and `saved` has the blanks in it.
    var latest = copy first, saved = List<Name>(), entered = List<Name>()
    for at, act in acts {
      match act {
        :add_bath => {
          entered.push(Name("B{at}"))
          form.type_text("aB{at}\r")
        }
        :undo => if entered.pop() is not none { form.type_text("u") }
        :copy_other => put_in_folder(only_z())
        :copy_unreadable => write_file(trial_file, "shopping list")
        :restore_first => write_file(trial_file, first)
        :restore_latest => write_file(trial_file, latest)
        :remove_trial => remove_file(trial_file)
      }

      before = both_files()
      wait(1s)
      if before.0 is some(found) and found != latest {
        expect both_files() == before
        expect entered == saved or screen(form).contains(changed_outside)
      } else {
        expect entered == saved or folder_has(with_blanks(entered))
        expect not screen(form).contains("Not saved")
        (latest, saved) = (read_file(trial_file) else latest, entered)
      }
    }

    before = both_files()
    is_replaced = before.0 is some(found) and found != latest
    form.type_text("q")
    expect form.wait_for_exit(5s) == if entered == saved { 0 } else { 1 }
    expect both_files() == before
    printed = form.terminal_output()
    expect printed.contains(json.encode(with_blanks(entered))) == (entered != saved)
    expect printed.contains(open_again) == (is_replaced and entered == saved)
  })
}

// ---- Trials that earlier versions saved ----

// The example's folder, as the program wrote it before it had auxiliaries and liquor ratios.
const example_before_auxiliaries: [u8] = embed "older/example-before-auxiliaries.json"
const sheet_before_auxiliaries: [u8] = embed "older/example-before-auxiliaries-sheet.txt"

// The example and bath A, as the program wrote them before it had beakers. The example's sheet was
// still the one above.
const example_before_beakers: [u8] = embed "older/example-before-beakers.json"
const reactive_before_beakers: [u8] = embed "older/reactive-before-beakers.json"
const reactive_sheet_before_beakers: [u8] = embed "older/reactive-before-beakers-sheet.txt"

// As the program wrote them while a name could have any spaces.
const twins_before_single_spaces: [u8] = embed "older/twins-before-single-spaces.json"
const sheet_before_single_spaces: [u8] = embed "older/twins-before-single-spaces-sheet.txt"

test "a trial from before there were auxiliaries gets the same sheet byte for byte" with scenarios {
  scenarios.run(main, autostart: false, () => {
    write_file(trial_file, example_before_auxiliaries)
    form = start()
    press(form, "4", "Allowed error for auxiliaries: 5 %")
    quit(form)
    expect saved_trial() == example.trial()
      and read_file(sheet_file) == sheet_before_auxiliaries.utf8()
  })
}

test "a trial from before there were beakers gets the same sheet byte for byte" with scenarios {
  scenarios.run(main, autostart: false, () => {
    (saved, sheet) = each(
      (example_before_beakers, sheet_before_auxiliaries),
      (reactive_before_beakers, reactive_sheet_before_beakers),
    )
    write_file(trial_file, saved)
    quit(start())
    expect read_file(sheet_file) == sheet.utf8()
  })
}

test "baths that were saved with other spaces keep their sheet and their names" with scenarios {
  scenarios.run(main, autostart: false, () => {
    write_file(trial_file, twins_before_single_spaces)
    form = start()
    expect becomes_true(2s, () => read_file(sheet_file) == sheet_before_single_spaces.utf8())

    form.type_text("e\t.1\r\x1b[Be\t.2\r\x1b[Be\t.3\r")
    quit(form)
    trial = saved_trial() else panic("the trial was lost")
    expect trial.baths.map(bath => "{bath.name}: {number(bath.fabric)} g")
      == ["Probe 1: 5.1 g", "Probe  1: 5.2 g", "Probe\u{a0}1: 5.3 g"]
  })
}

test "a trial that was saved with invisible characters in its names opens" with scenarios {
  scenarios.run(main, autostart: false, () => {
    trial = trial_of([bath_of([("Rot", 1)]), bath_of([("Rot", 2)], name: "A\u{200b}")])
    write_file(trial_file, json.encode(trial))
    form = start()
    press(form, "5", "2 of 2 baths planned")
    quit(form)
    expect saved_trial() == trial
  })
}
