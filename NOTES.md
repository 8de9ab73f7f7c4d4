# Notes

## Rules that must always hold
1. Every key opens all the doors that it's meant for, and no other, even as a mixture of that door's
   keys.
2. A retired key opens no door, not even those that it used to, and is never forgotten.
3. Every issued key uses only the available depths, and its neighboring cuts never differ by more
   than the limit.
4. No two keys share a bitting, even for the same doors.
5. A key in someone's pocket keeps its bitting and its doors until I retire or replace it. The one
   exception is an extra key under `--rekey`: never one that I keep, and never without a note that
   names it. Its old bitting then opens nothing, and its replacement opens all of its places.
6. A refusal changes nothing, and tells me what's in the way.
7. I'm told that no safe bitting remains, or that no other keys can be replaced, only when that's
   true. With several keys to choose, the search may give up though a plan exists, so long as it says
   so.
8. Neither `--tight` nor any wish about bittings is ever a reason to refuse a request.
9. Unless I'm told that a cheaper rekeying may exist, none does.
10. I'm never told to pin a cylinder that one key in ten would turn without a warning that gives the
    true figure.
11. If a key that I retire or replace could then be filed into its replacement, or to open a door that
    it opened, I'm warned. Where its replacement is the only bitting chosen, each of those happens only
    when no safe bitting avoids it.
12. If a key in use could be filed into one of its masters, I'm warned.
13. A rename changes the name of every door in OLD or of none, and of no other door. It adds no door
    and loses none, and leaves nothing to cut or pin.

## Other rules that a user would notice

### Systems and their files
- Depths are numbered from 0 to 63. The command allows up to 255 positions.
- A past or retired key needn't obey the depths or the limit.
- Doors are never removed, and the depths and the limit are fixed when a system is created.
- A door with no keys accepts nothing, which is shown as `-`.
- `new` never overwrites a file, and makes one that only its owner can read.
- A saved file that fails README.md's checks of a system is refused by every command, and never
  repaired.

### Requests
- A request has to be UTF-8. Its lines end with LF or CR LF, and one with any other line break inside
  it is refused.
- A name is one word, and upper and lower case differ.
- `retire`, `replace` and `keep` mean keys from before the request.
- A retired key's name can be used again, but the new key isn't a replacement, so it gets no warning
  about filing into a replacement. Its bitting may be near the retired key's.
- Keeping a key that wasn't in use, or that the request retires or replaces, is a mistake, with or
  without `--rekey`. Keeping one twice is harmless.
- A dry run gives the same bittings as the real one.

### Which bittings are chosen
- Room for growth, and being able to replace any key alone, are given up before a request is refused.
- Each bitting that a request chooses has these wishes, with the most important first. Those about
  filing come before room for growth, retiring alone and `--tight`.
  1. A replacement has a shallower cut than its lost key.
  2. The request's lost keys can't be filed to open their doors. The replaced keys come before those
     that are only retired.
  3. It can't be filed into its masters, and the keys below it can't be filed into it. A top master
     that's chosen before the keys below it tries the shallowest last cut first.
  4. If no key stays in use, a replacement differs from its lost key in half of its cuts, rounded up.
     That's so even if some keys are only retired, or are `--rekey`'s extra keys.
- A tight key avoids being a mixture of its masters, though that would add no depth, since it would
  open any door that's added below them.

### Notes and warnings
- A note names each key that can't be retired alone. That's usual at an entrance that many keys share.
  `apply` prints it when that becomes true of a key, even a replacement, and `show` prints them all.
  A key with no note can be retired, but in a crowded system no replacement for it may be left.
- Warnings go to standard output after the notes, and the exit code stays 0. Those of doors come
  first, in the doors' order. Then come those of filing into a replacement, in the keys' order, of
  filing to open a door, as the retired keys are listed, and of filing into a master, in the keys'
  order. Of those three, `show` has only the last.

### Rekeying
- `--rekey` acts on a request with a `replace` even if it's a new key that has no safe bitting. It
  doesn't act when the search for the request's own bittings gave up. Nor does it act on two keys with
  the same bitting, or on a bitting that doesn't fit, whatever else is in the request.
- A rekeying's cost counts each door once, even one that's repinned anyway.
- Extra keys are listed after the request's own replacements, in the order that `show` had them.
- A rekeying's `--effort` is shared among all the choices that it tries, so it may give up on one
  that would succeed if it were asked for by `replace`.

### Renaming
- `store/1` can't be renamed to `store`, since that's already a group, even if it has no other door.
- A rename's refusal gives one reason: that OLD holds no door, or else that NEW is already a door or
  a group, or else that a door would be a group too, or else the first key that's in the way.
