// A trial's folder, which holds what was entered and the sheet to print.
import file_changes { Snapshot }
import io
import json
import ./app { Document }
import ./trial { Trial }

pub const sheet_name = "pipetting-sheet.txt"
const trial_name = "trial.json"

// The saved trial uses one name in two ways.
pub data NameClash { message: Text }

// The folder has a trial that this form hasn't seen.
pub data Replaced {}

pub Replaced is Shown {
  fn text(self) -> LogLine { "the trial was changed outside this window" }
}

// What this form knows of its folder. `trial` is the last one that it read or finished writing.
pub type Saved { pub readonly trial: Frozen<Trial>, status: Status, seen: Seen }

type Status =
  | complete    // Both files stand for the trial, or there has been nothing to save.
  | incomplete  // A save is due, since either file may be missing or stand for another trial.
  | replaced    // The folder has someone else's trial, so its files aren't this form's to mend.

// Whether the folder needs no save to stand for this trial.
pub fn Saved.is_current(self, trial: Trial) -> Bool {
  @status is :complete and @trial.value == trial
}

// Whether the form could end now without losing a change or leaving a save half done.
pub fn Saved.has_nothing_to_lose(self, trial: Trial) -> Bool {
  @status is not :incomplete and @trial.value == trial
}

// The contents by which this form recognizes the trial's file. The lock on the folder isn't enough,
// since it doesn't stop a copy, and goes with a folder that's moved.
type Seen {
  bytes: Frozen<List<u8>>?,           // what it last found in the file, or wrote to it
  attempt: Frozen<List<u8>>? = none,  // A write that failed may still have replaced the file.
}

fn Seen.has(self, found: [u8]) -> Bool {
  (@bytes is some(last) and last.value == found)
    or (@attempt is some(tried) and tried.value == found)
}

// What's in the file may be from an earlier attempt. It stays there if this one fails, so it has to
// be remembered before this one takes its place.
fn Seen.begin_attempt(edit self, found: Snapshot, attempt: Frozen<List<u8>>) {
  if found.bytes is some(current) { @bytes = Frozen.of(copy current) }
  @attempt = attempt
}

// If nothing has been saved yet, the trial is empty. Any other is incomplete until `check_sheet`
// has found its sheet.
pub fn load(folder: Path) -> Saved {
  bytes = io.read("{folder}/{trial_name}") catch io.Error { reason: :missing, .. } {
    return Saved { trial: Frozen.of(Trial {}), status: :complete, seen: Seen { bytes: none } }
  }

  trial = json.decode_saved<Trial>(bytes)
  if trial.name_clash() is some(message) { fail NameClash { message } }
  Saved { trial: Frozen.of(trial), status: :incomplete, seen: Seen { bytes: Frozen.of(bytes) } }
}

// The sheet may be missing after a crash, or out of date if the trial was edited by hand.
// `document` is that of the trial that was just loaded.
pub fn check_sheet(folder: Path, document: Document, edit saved: Saved) {
  written = io.read("{folder}/{sheet_name}") catch io.Error { reason: :missing, .. } { return }
  if written == document.sheet.text().bytes { saved.status = :complete }
}

// Reads the trial's file, and fails unless it's missing or is the one that this form knows.
pub fn check_unchanged(folder: Path, edit saved: Saved) -> Snapshot {
  found = file_changes.snapshot("{folder}/{trial_name}")
  if found.bytes is some(bytes) and not saved.seen.has(bytes) {
    saved.status = :replaced
    fail Replaced {}
  }

  found
}

// The old sheet goes first, so that a failure can't leave it beside the new trial to be printed.
pub fn save(folder: Path, document: Document, edit saved: Saved) {
  claim never uses files except [files.read, io.remove, Snapshot.replace_if_unchanged, io.save]

  // Nothing is touched until the trial's file has been found missing, or as this form knows it.
  claim before io.remove(_, _) {
    last file_changes.snapshot returned found
      and if found.bytes is some(bytes) { (old saved).seen.has(bytes) }
  }

  // These give the order and the contents. Which file each call names is only tested.
  claim before Snapshot.replace_if_unchanged(expected, _, bytes, _) {
    io.remove returned _
      and last file_changes.snapshot returned found
      and expected.bytes == found.bytes
      and bytes == contents(document.plan.trial).bytes
  }

  claim before io.save(_, bytes, _) {
    Snapshot.replace_if_unchanged returned _ and bytes == document.sheet.text().bytes
  }

  claim file_changes.snapshot.calls.size <= 1
  claim if succeeds {
    Snapshot.replace_if_unchanged.calls.size == 1
      and io.save.calls.size == 1
      and io.save never failed
  }

  // A save that fails halfway leaves files that match neither this trial nor the one before.
  saved.status = :incomplete
  found = check_unchanged(folder, edit saved)
  io.remove("{folder}/{sheet_name}")

  bytes = Frozen.of(contents(document.plan.trial).into_bytes())
  saved.seen.begin_attempt(found, bytes)
  found.replace_if_unchanged("{folder}/{trial_name}", bytes.value)
  (saved.trial, saved.seen) = (Frozen.of(copy document.plan.trial), Seen { bytes })

  io.save("{folder}/{sheet_name}", document.sheet.text())
  saved.status = :complete
}

fn contents(trial: Trial) -> Text { json.pretty(json.encode(trial)) + "\n" }
