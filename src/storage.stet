// A trial's folder, which holds what was entered and the sheet to print.
import io
import json
import ./app { Document }
import ./trial { Trial }

pub const sheet_name = "pipetting-sheet.txt"
const trial_name = "trial.json"

pub data Conflict { message: Text }

// Returns none if nothing has been saved yet.
pub fn load(folder: Path) -> Trial? {
  bytes = io.read("{folder}/{trial_name}") catch io.Error { reason: :missing, .. } { return none }
  trial = json.decode_saved<Trial>(bytes)
  if trial.conflict() is some(message) { fail Conflict { message } }
  trial
}

// The sheet may be missing after a crash, or out of date if the trial was edited by hand.
pub fn has_sheet(folder: Path, document: Document) -> Bool {
  written = io.read("{folder}/{sheet_name}") catch io.Error { reason: :missing, .. } {
    return false
  }

  written == document.sheet.text().bytes
}

// The old sheet goes first, so that a failure can't leave it beside the new trial to be printed.
pub fn save(folder: Path, document: Document) {
  // These give the order and the contents. Which file each call names is only tested.
  claim before io.save(_, _, _) { io.remove returned _ }
  claim before io.save(_, bytes, _) {
    if io.save called {
      io.save never failed and bytes == document.sheet.text().bytes
    } else {
      bytes == contents(document.plan.trial).bytes
    }
  }

  claim if succeeds { io.save.calls.size == 2 and io.save never failed }

  io.remove("{folder}/{sheet_name}")
  io.save("{folder}/{trial_name}", contents(document.plan.trial))
  io.save("{folder}/{sheet_name}", document.sheet.text())
}

fn contents(trial: Trial) -> Text { json.pretty(json.encode(trial)) + "\n" }
