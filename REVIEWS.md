# Reviews

## 2027-01-06, at 4e28778: no bug found

What was tried, with the built program:
- 21,000 random requests and 6,700 renames on small keyways, against a separate model that tries every
  bitting and every choice of extra keys. It checked safety, refusals, the cheapest rekeying, warnings
  and dry runs, and all agreed. Eight cases were too large for the model to finish.
- Some 35,000 requests on buildings of up to 600 rooms and keys of 5 to 22 positions, with shared
  entrances, keys across the hierarchy, `--tight` and `--rekey`. Then 5,000 doors, and 255 positions.
  None panicked.
- Files that were cut short, doubled, missing or reached by a link, or had a repeated or unknown field.
  Thirty callers applying and renaming at once. Full or closed output, and `show` piped into `apply`.
- Odd names and line ends, huge limits, and renaming a place into itself. From another project, keyways
  with unsorted, repeated or no depths.

### For the owner to decide
README.md or NOTES.md allows each of these, but each could hurt a user. The worst is first. Unless
it says otherwise, a system has `--positions 6 --depths 0-9 --max-step 7`.

1. **A lost key can often be filed to open its old door, with no warning.** Run README.md's first
   example with `--seed 3`. `replace ann` retires 421206, and pins east/101 to accept
   `4,9 2,9 1,7 2,4,8 0,9 1,8`. File the last cut from 6 to 8, and `opens` with 421208 prints
   `east/101`. Some filing of the lost key opened that door for 93 of the seeds 1 to 200. Only filing
   into the replacement itself is checked. Also, for 199 of those seeds the replacement differed from
   the lost key in just one cut, so it's easy to guess. Should either be avoided, or warned of?
2. **`retire ann` with a new `key ann` skips the check on filing.** On the rename ticket's system with
   `--seed 1`, `retire ann` and `key ann opens east/101` retire 2233 and issue 2954. The first can be
   filed into the second, and the output looks just like that of a safe `replace`. Should it warn?
3. **A door can't be handed from one master to another by grants and a rename.** Renaming `east/101`
   to `west/101` is refused until both wings' keys are granted it. The east master then opens `west/101`,
   as any replacement for it would. The only way to take a place from a key is to retire the key.
4. **A lost master may have no replacement, though no note said so.** With `--seed 1`, plan five wings
   of ten floors of 100 rooms in one request, with a key for `*` and for each wing, floor and room,
   and a lobby in each wing that its rooms' keys are granted. Replacing the key for floor `w0/0` is
   then refused with "no safe bitting remains", even with `--rekey`, as the owner has settled.
5. **A retired key that's deleted from the file is forgotten.** With `old` edited out of the rename
   ticket's system, `door z` and `key z cut 8888 opens z` issue its bitting again.
6. **The search can give up on a small building with many keys across the hierarchy.** It says so. One
   case had 25 rooms, 60 staff keys for two to eight random rooms each, and 11 positions of depths 0-5.
   Whether that has a plan isn't known.
7. **A rekeying can take longer than README.md's half a minute.** Retiring 50 room keys in the building
   of point 4 took 59 seconds, on a busy machine. `--effort` bounds the time only loosely: one
   rekeying of 264 rooms with 22 positions took 13 seconds at `--effort 0`, and 42 at `--effort 20`.

## 2027-01-06, at 55745ce: no bug found

This looked where the review above didn't. What was tried, with the built program:
- Buildings made from a known safe plan, and then asked for without its bittings. All 24 with keys
  across the hierarchy were planned. So were ten textbook two-step systems of up to 4,096 rooms, with
  six seeds each, except for one run that said it gave up.
- Histories of up to 400 replacements, of one key or of random ones. Masters added after their rooms,
  30 top masters, 2,000 keys for one door, and replacing every key of 5,000 doors.
- Requests that are too large for their keyway. Rekeyings for 100 past keys, for a late entrance, for a
  room's key that's granted `*`, and at a lobby of 2,000 flats. The slowest request of this review took
  29 seconds, to add 20 top masters to 5,000 doors.
- README.md's advice on tightening a wide entrance, which worked. `--tight` on 25 and 50 flats with 500
  seeds, and against the usual plan on 500 estates.
- Four signals during an `apply`, and its file replaced, overwritten or deleted meanwhile. A save that
  hits a size limit, file modes, and a hard link.
- Names that look like the request's own words or like options, malformed options and bittings, repeated
  lines, and a system's file given as its own request.

### For the owner to decide
The seven points above are still open, so these go on from 8, with the worst first. None breaks a
stated rule. "The example" is README.md's first, with `--seed 3`, before `replace ann`. "Two-step" is six
positions with depths `0,2,4,6,8` and `1,3,5,7,9` in turn, and limit 7.

8. **A key that's in use can be filed into a master, or a neighbor's key, with no warning.** In the
   example, `ann` is 421206 and `top` is 997898, so ann can file her key to open every door. Of the
   seeds 1 to 200, 10 let her make the top master and 34 the east master. On a floor of ten rooms, at
   least eight keys could be filed into another room's, for every one of those seeds. Should each
   master have a cut that's shallower than those of the keys below it?
9. **Replacing every key doesn't give a fresh start.** In the example, `replace top east-master ann bob`
   changes the top master from 997898 to 997897. It changed by one cut for all 200 seeds, so whoever
   has the lost one has few keys to try. The seed never changes either. A copy of the file from two
   requests earlier gave the very same new top master for 110 of them.
10. **Point 4 also happens in a small building, to the first top master that's lost.** On a two-step
    system with `--seed 1`, plan `lobby`, `top` for `*`, and 24 flats whose keys open the lobby too. No
    note names `top`, but `replace top` is refused with "no safe bitting remains", even with `--rekey`.
    It was refused for 23 of the seeds 1 to 50. With seed 1, replacing the tenants' keys too works, but
    the refusal doesn't suggest it.
11. **A slip in a `door` line adds a door for good.** In the example, `door east/Staff Room` adds
    `east/Staff` and `Room`, and `door east/Room #3` adds `east/Room`. A `süd` typed with a combining
    accent looks the same, but is another group, which the key for `süd` doesn't open. Each door is
    printed, but none can be removed.
12. **A hard link to the file keeps the old system after a save.** Under that other name, a key that's
    been replaced is still in use, and nothing says that the record is stale.
13. **`--tight` can give a wider door than the usual plan.** That happened on 2 of the 500 estates, at
    `--effort 20`. Both had four blocks of 12 flats with two keys each, a lobby for each block, a shared
    gate and a plant room. On the two-step one, the widest door accepted 34% of keys, against 12%
    without the option. Both were warned of. Should it take the narrower of the two plans?
