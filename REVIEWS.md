# Reviews

## 2027-01-06, at 4e28778: no bug found

What was tried, with the built program:
- 21,000 random requests and 6,700 renames on small keyways, against a separate model that tries every
  bitting and every choice of extra keys. It checked safety, refusals, the cheapest rekeying, warnings
  and dry runs, and all agreed. Eight cases were too large for the model to finish.
- Some 35,000 requests on buildings of up to 600 rooms and keys of 5 to 22 positions, with shared
  entrances, keys across the hierarchy, `--tight` and `--rekey`. Then 5,000 doors, and 255 positions.
  None panicked.
- Files that were cut short, doubled, missing or reached by a link, or had a repeated or unknown field.
  Thirty callers applying and renaming at once. Full or closed output, and `show` piped into `apply`.
- Odd names and line ends, huge limits, and renaming a place into itself. From another project, keyways
  with unsorted, repeated or no depths.

### For the owner to decide
README.md or NOTES.md allows each of these, but each could hurt a user. The worst is first. Unless
it says otherwise, a system has `--positions 6 --depths 0-9 --max-step 7`.

1. **A lost key can often be filed to open its old door, with no warning.** Run README.md's first
   example with `--seed 3`. `replace ann` retires 421206, and pins east/101 to accept
   `4,9 2,9 1,7 2,4,8 0,9 1,8`. File the last cut from 6 to 8, and `opens` with 421208 prints
   `east/101`. Some filing of the lost key opened that door for 93 of the seeds 1 to 200. Only filing
   into the replacement itself is checked. Also, for 199 of those seeds the replacement differed from
   the lost key in just one cut, so it's easy to guess. Should either be avoided, or warned of?
2. **`retire ann` with a new `key ann` skips the check on filing.** On the rename ticket's system with
   `--seed 1`, `retire ann` and `key ann opens east/101` retire 2233 and issue 2954. The first can be
   filed into the second, and the output looks just like that of a safe `replace`. Should it warn?
3. **A door can't be handed from one master to another by grants and a rename.** Renaming `east/101`
   to `west/101` is refused until both wings' keys are granted it. The east master then opens `west/101`,
   as any replacement for it would. The only way to take a place from a key is to retire the key.
4. **A lost master may have no replacement, though no note said so.** With `--seed 1`, plan five wings
   of ten floors of 100 rooms in one request, with a key for `*` and for each wing, floor and room,
   and a lobby in each wing that its rooms' keys are granted. Replacing the key for floor `w0/0` is
   then refused with "no safe bitting remains", even with `--rekey`, as the owner has settled.
5. **A retired key that's deleted from the file is forgotten.** With `old` edited out of the rename
   ticket's system, `door z` and `key z cut 8888 opens z` issue its bitting again.
6. **The search can give up on a small building with many keys across the hierarchy.** It says so. One
   case had 25 rooms, 60 staff keys for two to eight random rooms each, and 11 positions of depths 0-5.
   Whether that has a plan isn't known.
7. **A rekeying can take longer than README.md's half a minute.** Retiring 50 room keys in the building
   of point 4 took 59 seconds, on a busy machine. `--effort` bounds the time only loosely: one
   rekeying of 264 rooms with 22 positions took 13 seconds at `--effort 0`, and 42 at `--effort 20`.
