# Notes

## Open questions about the spec
- **May a retired key still open the doors that it used to?** We say no: it opens nothing. So a
  key can't be retired alone if it's a mixture of the keys that stay on one of its doors.
- **Must a key from the past obey the locksmith's depths and limit?** We say that one still in use
  must, and that a retired one needn't, since it has to be locked out however it was cut.
- **May two keys for the same doors share a bitting?** We say no. That would be a copy, and one
  couldn't be retired without the other.
- **What if the search can't tell whether a safe choice remains?** Choosing many bittings at once
  is a hard search. When it runs out of effort it refuses, and says that it gave up. That can
  happen where a plan exists, as for two floors of ten doors on 16 positions of just two depths.
- **May a shared entrance accept every key that can be cut?** We say yes, since the spec only speaks
  of issued and retired keys. Each tenant gets a new depth there while one is left, so that most can
  be retired alone. On six positions of six depths, 25 flats can use them all. A stranger's key then
  opens the entrance, with no warning, and no key can be added that doesn't. Sharing depths from the
  start would keep the entrance tight, but then hardly any tenant's key could be retired alone.
- **May a replacement differ from the lost key by just one cut?** We say yes, as it leaves the most
  room. Whoever finds the lost key could file it into the new one, if that cut is deeper.

## Rules that must always hold
1. Every key opens all the doors that it's meant for.
2. No key opens any other door, even as a mixture of that door's keys.
3. A retired key opens no door, and is never forgotten.
4. Every issued key uses only the available depths, and its neighboring cuts never differ by more
   than the limit.
5. A key in someone's pocket keeps its bitting and its doors until I retire or replace it.
6. A refusal changes nothing, and tells me what's in the way.
7. I'm told that no safe bitting remains only when that's true.

## Other rules that a user would notice
- Depths are numbered from 0 to 63. The command allows up to 255 positions.
- A name is one word that doesn't begin with `#`, and upper and lower case differ.
- A request's lines end with LF or CR LF. One with any other line break inside it is refused.
- Nothing can be both a door and a group. A key's place has to hold at least one door.
- `retire` and `replace` mean keys from before the request. A retired key's name can be used again.
- Doors are never removed, and the depths and the limit are fixed when a system is created.
- A cylinder accepts just the cuts of its own keys. A door with no keys accepts nothing, shown as `-`.
- A saved file that breaks rules 1 to 4, or the rules here on places, cylinders and shared bittings,
  is refused by every command, and never repaired. So is one with a retired key of the wrong length.
- `new` never overwrites a file. It makes one that only its owner can read, with a random seed, so
  that two buildings don't get the same keys. A dry run gives the same bittings as the real one.
- Room for growth, and being able to replace any key alone, are given up before a request is refused.
- A note names each key that can't be retired alone. That's usual at an entrance that many keys share.
  `apply` prints it when that becomes true of a key, even a replacement, and `show` prints them all.
  A key with no note can be retired, but in a crowded system no replacement for it may be left.
