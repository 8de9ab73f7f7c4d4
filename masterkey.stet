// Assigns key cuts across a master key system, so that no key opens a door that it shouldn't.
// This is all that another project can use. The command is in src/main.stet.
pub module

import ./src/allocator
import ./src/explain as wording
import ./src/key_system
import ./src/keyway
import ./src/places
import ./src/refusals
import ./src/rekeying
import ./src/renaming
import ./src/requests
import ./src/share

// The hardware.
pub type Keyway = keyway.Keyway
pub type Depth = keyway.Depth
pub type Bitting = keyway.Bitting
pub type Cylinder = keyway.Cylinder

// A building's keys and cylinders.
pub type KeySystem = key_system.KeySystem
pub type Key = key_system.Key
pub type RetiredKey = key_system.RetiredKey
pub type Share = share.Share
pub type Name = places.Name
pub type Place = places.Place
pub type PlacePath = places.PlacePath

// What to change.
pub type Request = requests.Request
pub type NewKey = requests.NewKey
pub type Grant = requests.Grant
pub type Search = allocator.Search
pub type Rekeying = rekeying.Rekeying

// Why it can't be done.
pub type Refusal = refusals.Refusal
pub type Mistake = refusals.Mistake
pub type Conflict = key_system.Conflict
pub type Verdict = allocator.Verdict
pub type Blocker = refusals.Blocker
pub type Hindrance = refusals.Hindrance
pub type KeyId = key_system.KeyId

// Returns the system after all of the request's changes, or refuses it whole.
pub fn apply(system: KeySystem, request: Request, search: Search) -> KeySystem fails Refusal {
  claim same as requests.apply

  requests.apply(system, request, search)
}

// Acts as `apply` does, unless a key that's already cut would open a door that it shouldn't, or no
// safe bittings remain for a request that replaces a key. Then it also replaces the cheapest choice
// of other keys that works, apart from `request.keep`.
pub fn rekey(system: KeySystem, request: Request, search: Search) -> Rekeying fails Refusal {
  claim same as rekeying.rekey

  rekeying.rekey(system, request, search)
}

// Returns the system with a door or a group renamed, or refuses. There's nothing to cut or pin.
pub fn rename(system: KeySystem, from: PlacePath, to: PlacePath) -> KeySystem fails Refusal {
  claim same as renaming.rename

  renaming.rename(system, from, to)
}

// Says whether filing a key, which only makes its cuts deeper, could give it the other bitting.
pub fn can_be_filed(from: Bitting, into: Bitting) -> Bool {
  claim result == keyway.is_fileable(from, into)

  keyway.can_be_filed(from, into)
}

// Puts a refusal in a locksmith's words. Given the request that was refused, it also says when a
// rekeying may free a bitting.
pub fn explain(refusal: Refusal, request: Request = Request {}) -> Text {
  wording.explain(refusal, request)
}
