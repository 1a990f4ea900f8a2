// A trial's folder, which holds what was entered and the sheet to print.
import io
import json
import ./app { Document }
import ./trial { Trial }

pub const sheet_name = "pipetting-sheet.txt"
const trial_name = "trial.json"

pub data Conflict { message: Text }

// Returns none if nothing has been saved yet.
pub fn load(folder: Path) -> Trial? {
  bytes = io.read("{folder}/{trial_name}") catch io.Error { reason: :missing, .. } { return none }
  trial = json.decode_saved<Trial>(bytes)
  if trial.conflict() is some(message) { fail Conflict { message } }
  trial
}

// The sheet may be missing after a crash, or out of date if the trial was edited by hand.
pub fn has_sheet(folder: Path, document: Document) -> Bool {
  written = io.read("{folder}/{sheet_name}") catch io.Error { reason: :missing, .. } {
    return false
  }

  written == document.sheet.text().bytes
}

// The old sheet goes first, so that a failure can't leave it beside the new trial to be printed.
pub fn save(folder: Path, document: Document) {
  io.remove("{folder}/{sheet_name}")
  io.save("{folder}/{trial_name}", json.pretty(json.encode(document.plan.trial)) + "\n")
  io.save("{folder}/{sheet_name}", document.sheet.text())
}
