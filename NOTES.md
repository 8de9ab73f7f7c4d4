# Notes

## Open questions about the spec
- **May a retired key still open the doors that it used to?** We say no: it opens nothing. So a
  key can't be retired alone if it's a mixture of the keys that stay on one of its doors.
- **Must a key from the past obey the locksmith's depths and limit?** We say that one still in use
  must, and that a retired one needn't, since it has to be locked out however it was cut.
- **May two keys for the same doors share a bitting?** We say no. That would be a copy, and one
  couldn't be retired without the other.
- **What if the search can't tell whether a safe choice remains?** Choosing many bittings at once
  is a hard search. When it runs out of effort it refuses, and says that it gave up.

## Rules that must always hold
1. Every key opens all the doors that it's meant for.
2. No key opens any other door, even as a mixture of that door's keys.
3. A retired key opens no door, and is never forgotten.
4. Every issued key uses only the available depths, and its neighboring cuts never differ by more
   than the limit.
5. A key in someone's pocket keeps its bitting and its doors until I retire or replace it.
6. A refusal changes nothing, and tells me what's in the way.
7. I'm told that no safe bitting remains only when that's true.
