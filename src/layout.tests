// These plan whole buildings, mostly with no extra effort.
import ./allocator { Search }
import ./helpers { empty, hierarchy, key_for, plan, plan_tightly }
import ./key_system { KeySystem, RetiredKey }
import ./places { Name, Place }
import ./report
import ./requests { NewKey, Request }

test "it holds as many keys as total position progression does" {
  // With five depths, four are left for the doors' keys at each of the four positions.
  shape: List<Size> = each([256], [4, 64], [16, 16], [4, 4, 16], [4, 4, 4, 4])
  expect plan(empty(4, "0-4", 4), hierarchy(shape), seed: each(0..2)).doors.size == 256
}

test "it rotates constants when that holds more keys" {
  expect plan(empty(5, "0-2", 2), hierarchy([80]), seed: 1).doors.size == 80  // 32 without them
  expect plan(empty(8, "0-1", 1), hierarchy([70]), seed: 1).doors.size == 70  // 1 without them
  expect plan(empty(5, "0-2", 2), hierarchy([2, 32]), seed: 1).doors.size == 64
}

test "it fills most of the space that a limit on steps leaves" {
  expect plan(empty(4, "0-5", 3), hierarchy([8, 20]), seed: each(0..10)).doors.size == 160
}

test "with room to spare, any one key can be replaced, again and again" {
  seed = each(0..5)
  name: Name = each("*", "1", "1/2", "1/2/3")
  var system = plan(empty(6, "0-9", 7), hierarchy([2, 3, 6]), seed)
  for _ in 0..3 { system = plan(system, Request { replace: [name] }, seed) }
  expect system.retired.size == 3
}

test "a building grows to many times its first size, a door at a time" {
  seed = each(0..3)
  var system = plan(empty(5, "0-5", 4), hierarchy([2, 2]), seed)
  for floor in 0..6 {
    for room in 0..20 {
      door: Place = "{floor}/new{room}"
      var keys: List<NewKey> = [key_for(door)]
      if floor >= 2 and room == 0 { keys.push(key_for("{floor}")) }
      system = plan(system, Request { doors: [door], keys }, seed + room)
    }
  }

  expect system.doors.size == 124
}

test "keys may cross the hierarchy, share an entrance or have the same doors" {
  var request = hierarchy([4, 12])
  request.doors.push("entrance")
  for edit key in request.keys[1..] { key.opens.push("entrance") }
  request.keys.push(NewKey { name: "cleaner", opens: ["0/0", "1/0", "2/0", "3/0", "entrance"] })
  request.keys.push(NewKey { name: "owner", opens: ["*"] })
  request.keys.push(NewKey { name: "deputy", opens: ["2", "entrance"] })
  request.keys.push(NewKey { name: "roommate", opens: ["3/3", "entrance"] })
  expect plan(empty(6, "0-9", 7), request, seed: each(0..10)).keys.size == 57
}

test "floors of very different sizes share the space" {
  var request = hierarchy([20, 3])
  for room in 0..400 {
    request.doors.push("0/big{room}")
    request.keys.push(key_for("0/big{room}"))
  }

  expect plan(empty(6, "0-4", 4), request, seed: each(0..2)).doors.size == 460
}

test "it tries other top masters when the first leaves too little room" {
  system = empty(5, "0,2,4,6,8", 4)
  expect plan(system, hierarchy([8, 20]), seed: 309) fails :no_bitting(_, :gave_up, _)
  expect requests.apply(system, hierarchy([8, 20]), Search { seed: 309 }).doors.size == 160
}

test "past keys in every block don't make the masters share one" {
  var request = hierarchy([5, 100])
  for n in 0..10 {
    request.past_keys.push(RetiredKey { name: "past", bitting: List.filled(4, n) })
  }

  system = plan(empty(4, "0-9", 9), request, seed: each(0..3))
  first_cuts = List.filled_by(5, n => system.keys["{n}"].bitting[0])
  expect Set.of(first_cuts).size == 5
}

// Adds flats whose keys also open an entrance that they share.
fn add_flats(edit request: Request, block: Str, count: Size) {
  entrance: Place = "{block}/entrance"
  request.doors.push(entrance)
  for n in 0..count {
    flat: Place = "{block}/{n}"
    request.doors.push(flat)
    request.keys.push(NewKey { name: flat, opens: [flat, entrance] })
  }
}

test "an entrance that 50 flats share leaves a bitting for the boiler room" {
  var request = Request { doors: ["boiler"], keys: [key_for("*"), key_for("boiler")] }
  add_flats(edit request, "block", 50)
  expect plan(empty(6, "0-5", 5), request, seed: 1).keys.size == 52
}

type Flats = Int where 1 <= it <= 60
type Rooms = Int where 0 <= it <= 3
data Block { flats: Flats, has_master: Bool, staff_rooms: Rooms }

// There's always a plan. Beside the top master's cuts, each position has five depths. The first cut
// can tell the blocks apart, the second the flats from the staff's rooms, and the rest the doors.
test "blocks with an entrance each are planned, whoever else needs a key" (
  blocks: [Block?; 3],
  has_top: Bool,
  seed: Int,
) {
  var request = Request {}
  for number, drawn in blocks {
    block = drawn else continue
    add_flats(edit request, "{number}", block.flats)
    if block.has_master { request.keys.push(key_for("{number}")) }
    for n in 0..block.staff_rooms {
      room: Place = "{number}/staff{n}"
      request.doors.push(room)
      request.keys.push(key_for(room))
    }
  }

  if has_top and not request.doors.is_empty() { request.keys.push(key_for("*")) }
  expect plan(empty(6, "0-5", 5), request, seed).keys.size == request.keys.size
}

test "50 flats are rekeyed at once, when their keys have 20 positions" {
  var request = Request { keys: [key_for("*")] }
  add_flats(edit request, "block", 50)
  system = plan(empty(20, "0-3", 3), request, seed: 1)
  replace = request.keys[1..].map(key => key.name)
  expect plan(system, Request { replace }, seed: 1).retired.size == 50
}

const six_by_six = empty(6, "1-6", 5)

fn lobby_and_top() -> Request { Request { doors: ["lobby"], keys: [key_for("*")] } }

fn add_tenant(edit request: Request, number: Size) {
  flat: Place = "flat/{number}"
  request.doors.push(flat)
  request.keys.push(NewKey { name: flat, opens: [flat, "lobby"] })
}

test "a tight plan for 25 or 50 flats has no wide door" (seed: Int) {
  var request = lobby_and_top()
  for number in 0..each(25, 50) { add_tenant(edit request, number) }
  expect not report.whole(plan_tightly(six_by_six, request, seed)).contains("warning")
}

test "50 flats that are added tightly, one at a time, have no wide door" {
  seed = each(0..20)
  var system = plan_tightly(six_by_six, lobby_and_top(), seed)
  for number in 0..50 {
    var request = Request {}
    add_tenant(edit request, number)
    system = plan_tightly(system, request, seed)
  }

  expect not report.whole(system).contains("warning")
}

test "a tight key adds no depth to a door if a mixture of its keys will do" (seed: Int) {
  keys = [
    NewKey { name: "x", opens: ["a"], bitting: [1, 1, 1] },
    NewKey { name: "y", opens: ["a"], bitting: [2, 2, 1] },
  ]

  before = plan(empty(3, "0-3", 3), Request { doors: ["a"], keys }, seed)
  request = Request { keys: [key_for("a")] }
  expect plan_tightly(before, request, seed).doors == before.doors
  expect plan(before, request, seed).doors != before.doors
}

test "tight tenants use the depths that earlier ones brought to the lobby" (seed: Int) {
  var first = lobby_and_top(), later = Request {}
  for number in 0..2 { add_tenant(edit first, number) }
  for index, edit key in first.keys { key.bitting = List.filled(6, Depth(index + 1)) }
  for number in 2..40 { add_tenant(edit later, number) }
  before = plan(six_by_six, first, seed)
  expect plan_tightly(before, later, seed).doors["lobby"] == before.doors["lobby"]
}

test "a tight plan gives its masters no depth of their own" {
  system = plan_tightly(empty(6, "0-9", 7), hierarchy([2, 3, 6]), seed: each(0..5))
  expect system.doors.all((_, cylinder) => cylinder.all(depths => depths.size <= 2))
}

test "a tight key isn't a mixture of its masters, so a floor of one door can grow" {
  seed = each(0..5)
  first = plan_tightly(empty(6, "0-9", 7), hierarchy([2, 1]), seed)
  expect plan_tightly(first, Request { doors: ["0/1"], keys: [key_for("0/1")] }, seed).doors.size
    == 3
}

test "a tight plan holds as many keys as total position progression does" {
  shape: List<Size> = each([256], [4, 64], [4, 4, 16])
  expect plan_tightly(empty(4, "0-4", 4), hierarchy(shape), seed: 1).doors.size == 256
}
