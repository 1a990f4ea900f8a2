// A trial's folder, which holds what was entered and the sheet to print.
import file_changes { Snapshot }
import io
import json
import ./app { Document }
import ./trial { Trial }

pub const sheet_name = "pipetting-sheet.txt"
const trial_name = "trial.json"

pub data Conflict { message: Text }

// The folder has a trial that this form hasn't seen.
pub data Replaced {}

pub Replaced is Shown {
  fn text(self) -> LogLine { "the trial was changed outside this window" }
}

// What this form last read from the trial's file, or wrote to it. The lock on the folder isn't
// enough, since it doesn't stop a copy, and goes with a folder that's moved.
pub type Seen {
  pub readonly trial: Frozen<Trial>,
  pub readonly bytes: Frozen<List<u8>>?,
  attempt: Frozen<List<u8>>? = none,  // A write that failed may still have replaced the file.
}

fn Seen.has(self, found: [u8]) -> Bool {
  (@bytes is some(last) and last.value == found)
    or (@attempt is some(tried) and tried.value == found)
}

// If nothing has been saved yet, the trial is empty and has no bytes.
pub fn load(folder: Path) -> Seen {
  bytes = io.read("{folder}/{trial_name}") catch io.Error { reason: :missing, .. } {
    return Seen { trial: Frozen.of(Trial {}), bytes: none }
  }

  trial = json.decode_saved<Trial>(bytes)
  if trial.conflict() is some(message) { fail Conflict { message } }
  Seen { trial: Frozen.of(trial), bytes: Frozen.of(bytes) }
}

// Reads the trial's file, and fails unless it's missing or is the one that this form knows.
pub fn check_unchanged(folder: Path, seen: Seen) -> Snapshot {
  found = file_changes.snapshot("{folder}/{trial_name}")
  if found.bytes is some(bytes) and not seen.has(bytes) { fail Replaced {} }
  found
}

// The sheet may be missing after a crash, or out of date if the trial was edited by hand.
pub fn has_sheet(folder: Path, document: Document) -> Bool {
  written = io.read("{folder}/{sheet_name}") catch io.Error { reason: :missing, .. } {
    return false
  }

  written == document.sheet.text().bytes
}

// The old sheet goes first, so that a failure can't leave it beside the new trial to be printed.
pub fn save(folder: Path, document: Document, edit seen: Seen) {
  claim never uses files except [files.read, io.remove, Snapshot.replace_if_unchanged, io.save]

  // Nothing is touched until the trial's file has been found missing, or as this form knows it.
  claim before io.remove(_, _) {
    last file_changes.snapshot returned found
      and if found.bytes is some(bytes) { (old seen).has(bytes) }
  }

  // These give the order and the contents. Which file each call names is only tested.
  claim before Snapshot.replace_if_unchanged(expected, _, bytes, _) {
    io.remove returned _
      and last file_changes.snapshot returned found
      and expected.bytes == found.bytes
      and bytes == contents(document.plan.trial).bytes
  }

  claim before io.save(_, bytes, _) {
    Snapshot.replace_if_unchanged returned _ and bytes == document.sheet.text().bytes
  }

  claim file_changes.snapshot.calls.size <= 1
  claim if succeeds {
    Snapshot.replace_if_unchanged.calls.size == 1
      and io.save.calls.size == 1
      and io.save never failed
  }

  found = check_unchanged(folder, seen)
  io.remove("{folder}/{sheet_name}")

  bytes = Frozen.of(contents(document.plan.trial).into_bytes())
  if found.bytes is some(current) { seen.bytes = Frozen.of(copy current) }
  seen.attempt = bytes
  found.replace_if_unchanged("{folder}/{trial_name}", bytes.value)
  seen = Seen { trial: Frozen.of(copy document.plan.trial), bytes }

  io.save("{folder}/{sheet_name}", document.sheet.text())
}

fn contents(trial: Trial) -> Text { json.pretty(json.encode(trial)) + "\n" }
