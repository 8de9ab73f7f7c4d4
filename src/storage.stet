// Keeps a key system in a JSON file.
import io
import json { Json }
import ./key_system { KeySystem }
import ./places { PlacePath }
import ./rekeying { Rekeying }
import ./renaming

// With the seed in the file, a request gives the same bittings in a dry run and in a real one.
pub data Saved { seed: Int, system: KeySystem }

pub Saved is Json { is_saved = true }

// What's written reads back the same, so a reader's checks never refuse the program's own file.
pub proof fn reads_back(saved: Saved) {
  claim json.decode_saved<Saved>(json.encode(saved)) == saved
}

// Fails if the file exists, since it would hold the only record of the retired keys.
pub fn create(path: Path, saved: Saved) {
  claim never uses files except [io.save_new]

  io.save_new(path, json.encode(saved))
}

pub fn load(path: Path) -> Saved { json.decode_saved<Saved>(io.read(path)) }

pub data Change { before: KeySystem, after: Rekeying }

// A save can fail after the new file has taken the old one's place.
pub data Unconfirmed { reason: io.Error }

// Saves the system that `carry_out` makes of the saved one.
pub fn apply<E>(path: Path, carry_out: fn(Saved) -> Change fails E) -> Change {
  claim never uses files except [io.update]
  claim io.update.calls.size <= 1
  claim if succeeds { io.update returned _ }

  update(path, saved => {
    change = carry_out(saved)
    (change.after.system, change)
  })
}

pub data Renamed { before: KeySystem, after: KeySystem }

pub fn rename(path: Path, from: PlacePath, to: PlacePath) -> Renamed {
  claim never uses files except [io.update]
  claim io.update.calls.size <= 1
  claim if succeeds { io.update returned _ }

  update(path, saved => {
    after = renaming.rename(saved.system, from, to)
    (after, Renamed { before: saved.system, after })
  })
}

// `change` returns the system to save, and an answer for the caller. If it fails, the file stays as
// it was. Other runs wait for their turn.
fn update<T: Owned, E>(path: Path, change: fn(Saved) -> (KeySystem, T) fails E) -> T {
  var made: T? = none
  io.update(path, contents => {
    saved = json.decode_saved<Saved>(contents else fail io.error(path, :missing))
    (system, answer) = change(saved)
    encoded = json.encode(Saved { seed: saved.seed, system })
    made = answer
    encoded.into_bytes()
  }) catch io.Error(reason) {
    if made is none { fail reason }
    fail Unconfirmed { reason }
  }

  made else panic("an update that succeeds has called its closure")
}
