import ./keyway { Bitting, turns }

fn share_of(keyway: Keyway, cylinder: Cylinder) -> Share { shares(keyway, [cylinder])[0] }

fn counts(share: Share) -> Text { "{share.turning} of {share.cuttable}" }

test "both counts obey the limit on steps" {
  share = share_of(Keyway { depths: List.filled(2, [1, 2, 3, 4]), max_step: 1 }, [[1, 3], [2, 4]])
  expect counts(share) == "3 of 10" and share.percent() == 30
}

test "a share is rounded down" {
  expect share_of(Keyway { depths: [[1, 2, 3]], max_step: 2 }, [[1, 2]]).percent() == 66
}

test "the share is zero if no bitting can be cut" {
  depths: List<List<Depth>> = each([[0], [5]], [[0], []])
  share = share_of(Keyway { depths, max_step: 4 }, depths)
  expect counts(share) == "0 of 0" and share.percent() == 0
}

test "the largest keyway is counted exactly" {
  all = List.filled_by(64, depth => Depth(depth))
  keyway = Keyway { depths: List.filled(255, all), max_step: each(63, Size.largest()) }
  share = share_of(keyway, keyway.depths[1..] + [all[..16]])
  expect share.cuttable == Integer.from_int(64).pow(255) and share.percent() == 25
}

test "a share that's short of the whole by one key in 2^100 isn't 100%" {
  // A 0 can only be followed by 0s, and after a 2 each cut may be 2 or 3.
  var keyway = Keyway { depths: List.filled(101, [0, 2, 3]), max_step: 1 }
  keyway.depths[0] = [0, 2]
  expect share_of(keyway, List.filled(101, [2, 3])).percent() == 99
}

// The depths at both ends of the range, and a gap between them.
type Drawn = Int where 0 <= it <= 5
const few: List<Depth> = [0, 1, 2, 4, 62, 63]

// The lists may be empty or out of order, and may repeat a depth.
test "the counts agree with trying every bitting" (
  available: [List<Drawn>; 3],
  accepted: [List<Drawn>; 3],
) {
  depths = available.map(drawn => drawn.map(index => few[index]))
  keyway = Keyway { depths, max_step: each(0, 1, 2, 59, 63) }
  cylinder = accepted.map(drawn => drawn.map(index => few[index]))
  all: List<Bitting> = List.filled_by(216, n => [few[n / 36], few[n / 6 % 6], few[n % 6]])
  cuttable = all.filter(cuts => keyway.can_cut(cuts))
  turning = cuttable.count(cuts => turns(cuts, cylinder))
  expect counts(share_of(keyway, cylinder)) == "{turning} of {cuttable.size}"
}
