import ./chart { Slot }
import ./keyway { Keyway }

fn slot(doors: List<Size>, groups: Size = 0) -> Slot { Slot { doors, groups, bitting: none } }

test "each key goes below the narrowest master of its least shared door" {
  // Door 0 is an entrance. Doors 1 to 3 are a floor, and door 4 is alone in its group.
  slots = [
    slot([0, 1]),
    slot([0, 2]),
    slot([1, 2, 3], groups: 1),
    slot([0, 1, 2, 3, 4], groups: 3),
    slot([4]),
    slot([4], groups: 1),
    slot([]),
    slot([0, 3]),
  ]

  family = Family(Chart(Keyway { depths: [[0]], max_step: 0 }, 5, slots))
  expect family.ranked == [3, 2, 0, 1, 7, 5, 4]
  expect family.members[3].children == [2, 5] and family.members[2].children == [0, 1, 7]
  expect family.members[4].parent == 5 and family.members[4].seniors == [3, 5]
}
