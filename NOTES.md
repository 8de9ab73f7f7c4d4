# Notes

## Open questions about the spec
- **Should `apply` warn of a key that it doesn't list, if a new door gives it a master?** While every
  door is in `east`, the keys for `east` and `*` open the same doors. `door west/201` makes one the
  other's master, and lists neither. The ticket only asks for the warning when one is listed, but rule
  17 says that I'm always warned, so we print it then too, once.

## Rules that must always hold
1. Every key opens all the doors that it's meant for.
2. No key opens any other door, even as a mixture of that door's keys.
3. A retired key opens no door, not even those that it used to, and is never forgotten.
4. Every issued key uses only the available depths, and its neighboring cuts never differ by more
   than the limit.
5. A key in someone's pocket keeps its bitting and its doors until I retire or replace it. The one
   exception is an extra key under `--rekey`: never one that I keep, and never without a note that
   names it. Its old bitting then opens nothing, and its replacement opens all of its places.
6. A refusal changes nothing, and tells me what's in the way.
7. I'm told that no safe bitting remains only when that's true. With several keys to choose, the
   search may give up though a plan exists, so long as it says so.
8. No two keys share a bitting, even for the same doors.
9. I'm never told to pin a cylinder that one key in ten would turn without a warning that gives the
   true figure.
10. If a lost key can be filed into its replacement, I'm warned. Where that's the only bitting
    chosen, it happens only when no safe one avoids it.
11. Neither `--tight` nor any wish about bittings is ever a reason to refuse a request.
12. Unless I'm told that a cheaper rekeying may exist, none does.
13. I'm told that no other keys can be replaced only when that's true.
14. Either every door in OLD is renamed, or none is, and no other door's name changes.
15. A rename adds no door and loses none, and leaves nothing to cut or pin.
16. If a key that I retire or replace could then be filed to open a door that it opened, I'm warned.
    Where its replacement is the only bitting chosen, it happens only when no safe one avoids it.
17. If a key in use could be filed into one of its masters, I'm warned.

## Other rules that a user would notice
- Depths are numbered from 0 to 63. The command allows up to 255 positions.
- A past or retired key needn't obey the depths or the limit. One that's still in use must.
- A key can't be retired alone if it's a mixture of the keys that stay on one of its doors.
- A name is one word that doesn't begin with `#`, and upper and lower case differ.
- A request's lines end with LF or CR LF. One with any other line break inside it is refused.
- Nothing can be both a door and a group. A key's place has to hold at least one door.
- `retire`, `replace` and `keep` mean keys from before the request. A retired key's name can be used
  again, but the new key isn't a replacement, so it gets no warning about filing into a replacement.
- Doors are never removed, and the depths and the limit are fixed when a system is created.
- A cylinder accepts just the cuts of its own keys. A door with no keys accepts nothing, shown as `-`.
- A saved file that breaks rules 1 to 4 or 8, or the rules here on places and cylinders,
  is refused by every command, and never repaired. So is one with a retired key of the wrong length.
- `new` never overwrites a file. It makes one that only its owner can read, with a random seed, so
  that two buildings don't get the same keys. A dry run gives the same bittings as the real one.
- Room for growth, and being able to replace any key alone, are given up before a request is refused.
- A note names each key that can't be retired alone. That's usual at an entrance that many keys share.
  `apply` prints it when that becomes true of a key, even a replacement, and `show` prints them all.
  A key with no note can be retired, but in a crowded system no replacement for it may be left.
- A door's share is the bittings that can be cut and turn its cylinder, over all that can be cut, or
  zero if none can. From one in ten up, it's warned of as a whole percentage, rounded down. `show`
  warns of every such door, and `apply` of those whose cylinders it lists.
- Every bitting that a request chooses tries to keep that request's lost keys from being filed to open
  their doors, and the replaced keys before those that are only retired. A replacement's own shallower
  cut comes first. These come before room for growth, retiring alone and `--tight`.
- Next, a new bitting tries not to be fileable into its masters, nor to let the keys below it be filed
  into it. That too comes before room for growth, retiring alone and `--tight`. A top master that's
  chosen before the keys below it tries the shallowest last cut first.
- Last, if no key stays in use, each replacement tries to differ from its lost key in half of its
  cuts, rounded up. That's so even if some keys are only retired, or are `--rekey`'s extra keys.
- Warnings go to standard output after the notes, and the exit code stays 0. Those of doors come
  first, in the doors' order. Then come those of filing into a replacement, in the keys' order, of
  filing to open a door, as the retired keys are listed, and of filing into a master, in the keys'
  order. Of those three, `show` has only the last.
- `--tight` prefers cylinders that accept few depths, and adds no depth just so that a key can be
  retired alone. It's for one request, and isn't saved. If no tight plan is found, the usual one is
  given. A tight key avoids being a mixture of its masters, though that would add no depth, since it
  would open any door that's added below them.
- `--rekey` acts on a request that's refused because a key that's already cut would open a wrong door,
  and on one with a `replace` that's refused because no safe bitting or set of them remains, even for
  a new key. Its extra keys were in use before the request, which doesn't retire, replace or keep them.
  It doesn't act when the search for the request's own bittings gave up. Nor does it act on two keys
  with the same bitting, or on a bitting that doesn't fit, whatever else is in the request.
- The cheapest rekeying is the one whose extra keys open the fewest doors after the request, counting
  each door once, even one that's repinned anyway. Then it's the one with the fewest keys.
- Extra keys are listed after the request's own replacements, in the order that `show` had them.
- `keep` is for one request. Keeping a key that wasn't in use, or that the request retires or
  replaces, is a mistake, with or without `--rekey`. Keeping one twice is harmless.
- A rekeying's `--effort` is shared among all the choices that it tries, so it may give up on one
  that would succeed if it were asked for by `replace`.
- `rename` changes OLD's whole parts to NEW, in each door and each key's place that begins with them.
  Keys keep their names, everything keeps its order, and the old name is free again.
- A rename can't move a door into or out of a key's places, or leave a key's place with no door.
  `store/1` can't be renamed to `store`, since that's already a group, even if it has no other door.
- A rename's refusal gives one reason: that OLD holds no door, or else that NEW is already a door or
  a group, or else that a door would be a group too, or else the first key that's in the way.
