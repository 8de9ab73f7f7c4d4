const bob = Key { opens: ["a"], bitting: [1, 2] }
const cy = Key { opens: ["a", "b"], bitting: [2, 1] }
const di = Key { opens: ["b"], bitting: [2, 3] }
const ed = Key { opens: ["b"], bitting: [3, 1] }

// Retired ann is a mixture of bob and cy, and cy is a mixture of di and ed.
fn survey_of(candidates: [Key], fixed: [Key]) -> Survey {
  Survey(2, ["a", "b", "c"], candidates, fixed, [RetiredKey { name: "ann", bitting: [1, 1] }])
}

test "a key is locked out by replacing all the keys that have one of its cuts" {
  survey = survey_of([bob, cy, Key { opens: ["a"], bitting: [1, 4] }], fixed: [])
  expect survey.remedies([false, false, false]) is some([[0, 2], [1]])
  expect survey.remedies([true, false, false]) is some([[2], [1]])
  expect survey.remedies(each([true, false, true], [false, true, false])) is none
}

test "a replaced key has to be locked out too" {
  survey = survey_of([cy, di], fixed: [bob, ed])
  expect survey.remedies([false, false]) is some([[0]])
  expect survey.remedies([true, false]) is some([[1]])
  expect survey.remedies([true, true]) is none
  expect survey_of([cy], fixed: [bob, di, ed]).remedies([true]) is some([])
}

test "replacing an intruder doesn't lock it out" {
  survey = survey_of([Key { opens: ["c"], bitting: [3, 3] }, di, ed], fixed: [])
  expect survey.remedies([each(false, true), false, false]) is some([[2], [1]])
}

test "a breach with no remedy is found before those that have one" {
  intruder = Key { opens: ["c"], bitting: [3, 3] }
  expect survey_of([bob, cy], fixed: [di, ed, intruder]).remedies([false, false]) is some([])
}

test "each door costs once, and doors come before keys" {
  survey = survey_of([bob, cy, di, ed], fixed: [])
  expect survey.cost([true, true, true, false]) == Cost { doors: 2, keys: 3 }
  expect survey.cost([false, false, true, true]).is_below(survey.cost([false, true, false, false]))
  expect survey.cost([false, false, true, false]).is_below(survey.cost([false, false, true, true]))
}
