// Why a request, a rekeying or a rename can't be carried out. explain.stet puts these in words.
import ./allocator { Verdict }
import ./key_system { Conflict, KeyId }
import ./places { Name, Place }

pub type Refusal =
  | mistake(Mistake)
  | conflicts(List<Conflict>)  // No choice of new bittings could help.
  | no_bitting(key: Name, verdict: Verdict, blockers: List<Blocker>)
  // Only a rekeying is refused in these ways. Unless it's sure, some choice of extra keys may work.
  | no_rekeying(conflicts: List<Conflict>, is_sure: Bool)
  | no_bitting_freed(key: Name, verdict: Verdict, blockers: List<Blocker>, is_sure: Bool)
  | no_rename(Hindrance)  // Only a rename is refused in this way.

pub type Mistake =
  | door_exists(Place)
  | door_is_group(Place)
  | key_exists(Name)
  | unknown_key(Name)
  | withdrawn_twice(Name)
  | kept_and_withdrawn(Name)
  | unknown_place(key: Name, place: Place)
  | opens_nothing(Name)

// These are the chart's obstacles, by name.
pub type Blocker = opens(door: Place) | admits(key: KeyId, door: Place) | duplicates(key: KeyId)

// What's in the way of a rename. Doors and keys' places have their names from before it.
pub type Hindrance =
  | no_door(Place)
  | name_taken(Place)
  | door_is_group(Place)
  | empties_place(key: Name, place: Place)
  | loses_door(key: Name, door: Place)  // The key would open a door that it isn't meant for.
  | gains_door(key: Name, door: Place)  // It would be meant for one that it doesn't open.
