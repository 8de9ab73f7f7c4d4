test "a key can be cut only from its positions' depths, within the limit" {
  keyway = Keyway { depths: [[0, 2, 4], [1, 3, 5]], max_step: 3 }
  expect keyway.can_cut([0, 3]) and keyway.can_cut([4, 1])
  expect not keyway.can_cut([0, 5]) and not keyway.can_cut([1, 1])
  expect not keyway.can_cut([0]) and not keyway.can_cut([0, 1, 1])
}

test "a cylinder accepts its keys and their mixtures, and nothing else" {
  cylinder = pin_for([[3, 2, 5], [1, 4, 5]], 3)
  expect depths_text(cylinder) == "1,3 2,4 5"
  expect turns([each(1, 3), each(2, 4), 5], cylinder)
  expect not turns([1, 2, 4], cylinder) and not turns([1, 2], cylinder)
}

expect depths_text(pin_for([], 2)) == "- -"

test "a key can be filed into another unless that has a shallower cut" {
  expect can_be_filed([1, 2], into: [each(1, 3), each(2, 3)])
  expect not can_be_filed([1, 2], into: [3, 1]) and not can_be_filed([1, 2], into: [0, 9])
  expect not can_be_filed([1, 2], into: [3]) and not can_be_filed([1, 2], into: [3, 3, 3])
}

test "a bitting reads back from its text" (first: Depth, rest: Bitting) {
  bitting: Bitting = [first] + rest
  expect parse_bitting(bitting_text(bitting)) == bitting
}

expect bitting_text([3, 0, 9]) == "309" and bitting_text([3, 10]) == "3.10"
expect parse_bitting(each("", ".", "1..2", "12a", "1.64", "-1")) is none

expect parse_depths("7,1,3-5,4") == [1, 3, 4, 5, 7]
expect parse_depths(each("", "1,", "5-3", "1-", "0-64", "1-2-3")) is none
