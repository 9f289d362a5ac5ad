// Keeps the ledger in a folder.
import io
import json
import ./ledger { Ledger }

pub type Error = no_ledger | damaged(reason: Text)

// Makes the folder and an empty ledger, unless they're there.
pub fn create(folder: Path) {
  claim never uses files except [files.read, io.lock, io.make_folders, io.save_new]

  io.make_folders(folder)
  _lock = io.lock("{folder}/")
  if not io.exists(ledger_file(folder)) { io.save_new(ledger_file(folder), json.encode(Ledger())) }
}

pub fn load(folder: Path) -> Ledger {
  saved = io.read(ledger_file(folder)) catch io.Error { reason: :missing, .. } {
    fail Error.no_ledger
  }

  var ledger = json.decode_saved<Ledger>(saved) catch e { fail Error.damaged("{e}") }
  ledger.recover_doubts()
  ledger
}

// Runs take turns here. Returns the ledger as it was saved, and what `change` returned. If that
// fails, nothing is saved.
pub fn update<R, E>(folder: Path, change: fn(edit Ledger) -> R fails E) -> (Ledger, R) {
  _lock = io.lock("{folder}/") catch io.Error { reason: :missing, .. } { fail Error.no_ledger }
  var ledger = load(folder)
  answer = change(edit ledger)
  save(folder, ledger)
  (ledger, answer)
}

fn save(folder: Path, ledger: Ledger) { io.save(ledger_file(folder), json.encode(ledger)) }

fn ledger_file(folder: Path) -> Path { "{folder}/ledger.json" }
