// Runs random histories through the library, beside a model that's written from the spec alone.
import ./allocator { Search }
import ./key_system { KeySystem, RetiredKey }
import ./keyway { Bitting, Keyway }
import ./places { Name, Place }
import ./requests { Grant, NewKey, Request }

// The names look alike on purpose. `doors` says what each place means, without parsing a path.
table Area | path: Place | doors: Str {
  all      | "*"         | "a/1 a/11 a/b/1 ab"
  wing     | "a"         | "a/1 a/11 a/b/1"
  corridor | "a/b"       | "a/b/1"
  first    | "a/1"       | "a/1"
  eleventh | "a/11"      | "a/11"
  inner    | "a/b/1"     | "a/b/1"
  annex    | "ab"        | "ab"
}

type Holder = ann | bob | cy | di
type Cut = Int where 0 <= it <= 3

type Step =
  | door(Area)
  | key(Holder, Area)
  | cut_key(Holder, Area, [Cut; 3])
  | past([Cut; 3])
  | grant(Holder, Area)
  | retire(Holder)
  | replace(Holder)

data Issued { areas: List<Area>, bitting: Bitting }

data Model { doors: List<Place> = [], keys: Map<Text, Issued> = Map(), retired: List<Bitting> = [] }

fn cuts_of(cuts: [Cut; 3]) -> Bitting { [cuts[0], cuts[1], cuts[2]] }

fn Holder.key(self) -> Name { Name(@name) }

fn request_for(step: Step) -> Request {
  match step {
    :door(area) => Request { doors: [area.path] }
    :key(who, area) => Request { keys: [NewKey { name: who.key(), opens: [area.path] }] }
    :cut_key(who, area, cuts) => Request {
      keys: [NewKey { name: who.key(), opens: [area.path], bitting: cuts_of(cuts) }],
    }
    :past(cuts) => Request { past_keys: [RetiredKey { name: "past", bitting: cuts_of(cuts) }] }
    :grant(who, area) => Request { grants: [Grant { key: who.key(), place: area.path }] }
    :retire(who) => Request { retire: [who.key()] }
    :replace(who) => Request { replace: [who.key()] }
  }
}

fn Issued.is_for(self, door: Str) -> Bool { @areas.any(area => area.doors.words().has(door)) }

// Returns none if the step makes no sense. `chosen` is the bitting for a new key, if there is one.
fn Model.after(self, step: Step, chosen: Bitting) -> Model? {
  var next = self
  match step {
    :door(area) => {
      if @doors.has(area.path) { return none }
      next.doors.push(area.path)
    }
    :key(who, area) | :cut_key(who, area, _) => {
      if @keys.has(who.name) or not @has_door_in(area) { return none }
      bitting = if step is :cut_key(_, _, cuts) { cuts_of(cuts) } else { chosen }
      next.keys[who.name] = Issued { areas: [area], bitting }
    }
    :past(cuts) => next.retired.push(cuts_of(cuts))
    :grant(who, area) => {
      if not @keys.has(who.name) or not @has_door_in(area) { return none }
      next.keys[who.name].areas.push(area)
    }
    :retire(who) | :replace(who) => {
      lost = try next.keys.swap_remove(who.name)
      next.retired.push(lost.bitting)
      if step is :replace(_) {
        next.keys[who.name] = Issued { areas: lost.areas, bitting: chosen }
      }
    }
  }

  next
}

fn Model.has_door_in(self, area: Area) -> Bool { @doors.any(door => area.doors.words().has(door)) }

fn Model.would_open(self, bitting: Bitting, door: Str) -> Bool {
  every at, cut in bitting {
    @keys.any((_, key) => key.bitting[at] == cut and key.is_for(door))
  }
}

fn Model.is_safe(self) -> Bool {
  for _, key in @keys {
    cuts = key.bitting
    if (cuts[0] - cuts[1]).abs() > 1 or (cuts[1] - cuts[2]).abs() > 1 or cuts.has(3) {
      return false
    }

    if @keys.count((_, other) => other.bitting == cuts) > 1 { return false }
    if @doors.any(door => @would_open(cuts, door) != key.is_for(door)) { return false }
  }

  @retired.all(cuts => not @doors.any(door => @would_open(cuts, door)))
}

fn every_bitting() -> List<Bitting> {
  List.filled_by(64, n => cuts_of([Cut(n / 16), Cut(n / 4 % 4), Cut(n % 4)]))
}

test "a step is refused just when no bitting is safe, and the cylinders match the model's" (
  steps: List<Step>,
  seed: Int,
) {
  var system = KeySystem(Keyway { depths: List.filled(3, [0, 1, 2]), max_step: 1 })
  var model = Model {}
  opening: List<Step> = [:door(:first), :door(:annex), :key(:ann, :all), :key(:bob, :first)]
  for step in opening + steps {
    // Only doors are added, and not the groups above them. Other tests try that mistake.
    if step is :door(:all | :wing | :corridor) { continue }
    system = requests.apply(system, request_for(step), Search { seed }) catch _ {
      expect not every_bitting()
        .any(cuts => model.after(step, cuts) is some(next) and next.is_safe())
      continue
    }

    chosen: Bitting = if step is :key(who, _) | :replace(who) {
      system.keys[who.key()].bitting
    } else {
      []
    }

    model = model.after(step, chosen) else panic("a step that makes no sense was accepted")
    expect model.is_safe()
    expect system.retired.map(key => key.bitting) == model.retired
    expect system.keys.size == model.keys.size
    for name, key in system.keys { expect key.bitting == model.keys[name].bitting }
    for cuts in every_bitting() {
      expect system.doors_opened_by(cuts)
        == model.doors.filter(door => model.would_open(cuts, door))
    }
  }
}
