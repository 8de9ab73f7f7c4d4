// Runs random histories through the library, beside a model that's written from the spec alone.
import random
import ./allocator { Search, default_effort }
import ./key_system { KeySystem, RetiredKey }
import ./keyway { Bitting, Depth, Keyway }
import ./places { Name, Place }
import ./refusals { Blocker, Refusal }
import ./rekeying { Rekeying, rekey }
import ./report
import ./request_text
import ./requests { Grant, NewKey, Request }

// The names look alike on purpose. `doors` says what each place means, without parsing a path.
table Area | path: Place | doors: Str {
  all      | "*"         | "a/1 a/11 a/b/1 ab"
  wing     | "a"         | "a/1 a/11 a/b/1"
  corridor | "a/b"       | "a/b/1"
  first    | "a/1"       | "a/1"
  eleventh | "a/11"      | "a/11"
  inner    | "a/b/1"     | "a/b/1"
  annex    | "ab"        | "ab"
}

type Holder = ann | bob | cy | di
type Cut = Int where 0 <= it <= 3

type Step =
  | door(Area)
  | key(Holder, Area)
  | cut_key(Holder, Area, [Cut; 3])
  | past([Cut; 3])
  | grant(Holder, Area)
  | retire(Holder)
  | replace(Holder)
  | keep(Holder)

// The bitting is empty until it's chosen.
data Issued { areas: List<Area>, bitting: Bitting = [] }

data Model { doors: List<Place> = [], keys: Map<Text, Issued> = Map(), retired: List<Bitting> = [] }

fn cuts_of(cuts: [Cut; 3]) -> Bitting { [cuts[0], cuts[1], cuts[2]] }

fn Holder.key(self) -> Name { Name(@name) }

fn request_for(steps: [Step]) -> Request {
  var request = Request {}
  for step in steps {
    match step {
      :door(area) => request.doors.push(area.path)
      :key(who, area) => request.keys.push(NewKey { name: who.key(), opens: [area.path] })
      :cut_key(who, area, cuts) => {
        request.keys.push(NewKey { name: who.key(), opens: [area.path], bitting: cuts_of(cuts) })
      }
      :past(cuts) => request.past_keys.push(RetiredKey { name: "past", bitting: cuts_of(cuts) })
      :grant(who, area) => request.grants.push(Grant { key: who.key(), place: area.path })
      :retire(who) => request.retire.push(who.key())
      :replace(who) => request.replace.push(who.key())
      :keep(who) => request.keep.push(who.key())
    }
  }

  request
}

fn replacing(steps: [Step], extra: [Holder]) -> List<Step> {
  steps + extra.map(who => Step.replace(who))
}

fn digits(cuts: [Depth]) -> Text { cuts.map(cut => "{cut}").join("") }

fn line_for(step: Step) -> Text {
  match step {
    :door(area) => "door {area.path}"
    :key(who, area) => "key {who.name} opens {area.path}"
    :cut_key(who, area, cuts) => "key {who.name} cut {digits(cuts_of(cuts))} opens {area.path}"
    :past(cuts) => "past past {digits(cuts_of(cuts))}"
    :grant(who, area) => "grant {who.name} {area.path}"
    :retire(who) => "retire {who.name}"
    :replace(who) => "replace {who.name}"
    :keep(who) => "keep {who.name}"
  }
}

test "a request's text is read as the changes that it lists" (steps: List<Step>) {
  expect request_text.parse(steps.map(line_for).join("\n")) == request_for(steps)
}

test "however its lines end, a request is read in full or else refused" (steps: List<Step>) {
  // These are all of Unicode's line breaks, and an editor may show any of them as one.
  ending = each("\n", "\r\n", "\r", "\u{b}", "\u{c}", "\u{85}", "\u{2028}", "\u{2029}")
  comment = each("", " # why")
  text = steps.map(step => line_for(step) + comment + ending).join("")
  request = request_text.parse(text) catch _ {
    expect not ending.has('\n')
    return
  }

  expect request == request_for(steps)
}

// A request's changes are made together, which comes to the same as making them in this order.
table Step.turn(self) -> Int {
  :door(_) or :past(_)            => 0
  :retire(_)                      => 1
  :replace(_)                     => 2
  :keep(_)                        => 3
  :key(_, _) or :cut_key(_, _, _) => 4
  :grant(_, _)                    => 5
}

fn Issued.is_for(self, door: Str) -> Bool { @areas.any(area => area.doors.words().has(door)) }

// Returns none if the request makes no sense.
fn Model.after(self, steps: [Step]) -> Model? {
  var next = self
  for step in (copy steps).sorted_by(step => step.turn()) {
    match step {
      :door(area) => {
        if next.doors.has(area.path) { return none }
        next.doors.push(area.path)
      }
      :key(who, area) | :cut_key(who, area, _) => {
        if next.keys.has(who.name) or not next.has_door_in(area) { return none }
        next.keys[who.name] = Issued { areas: [area] }
        if step is :cut_key(_, _, cuts) { next.keys[who.name].bitting = cuts_of(cuts) }
      }
      :past(cuts) => next.retired.push(cuts_of(cuts))
      :grant(who, area) => {
        if not next.keys.has(who.name) or not next.has_door_in(area) { return none }
        next.keys[who.name].areas.push(area)
      }
      :retire(who) | :replace(who) => {
        lost = try next.keys.swap_remove(who.name)
        if lost.bitting.is_empty() { return none }  // It has just been replaced.
        next.retired.push(lost.bitting)
        if step is :replace(_) { next.keys[who.name] = Issued { areas: lost.areas } }
      }
      :keep(who) => if (try next.keys.get(who.name)).bitting.is_empty() { return none }
    }
  }

  next
}

fn Model.has_door_in(self, area: Area) -> Bool { @doors.any(door => area.doors.words().has(door)) }

fn Model.would_open(self, bitting: Bitting, door: Str) -> Bool {
  every at, cut in bitting {
    @keys.any((_, key) => key.bitting.get(at) == cut and key.is_for(door))
  }
}

fn fits_keyway(cuts: Bitting) -> Bool {
  (cuts[0] - cuts[1]).abs() <= 1 and (cuts[1] - cuts[2]).abs() <= 1 and not cuts.has(3)
}

// Keys whose bittings aren't chosen yet are left out.
fn Model.is_safe(self) -> Bool {
  for _, key in @keys {
    cuts = key.bitting
    if cuts.is_empty() { continue }
    if not fits_keyway(cuts) { return false }
    if @keys.count((_, other) => other.bitting == cuts) > 1 { return false }
    if @doors.any(door => @would_open(cuts, door) != key.is_for(door)) { return false }
  }

  @retired.all(cuts => not @doors.any(door => @would_open(cuts, door)))
}

fn every_bitting() -> List<Bitting> {
  List.filled_by(64, n => cuts_of([Cut(n / 16), Cut(n / 4 % 4), Cut(n % 4)]))
}

fn Model.waiting(self) -> List<Text> {
  @keys.filter_map((name, key) => if key.bitting.is_empty() { name } else { none })
}

fn Model.with_bitting(self, name: Str, cuts: Bitting) -> Model {
  var next = self
  next.keys[name].bitting = cuts
  next
}

// Tries every combination of bittings for the keys that have none.
fn Model.can_be_completed(self) -> Bool {
  if not @is_safe() { return false }
  waiting = @waiting()
  name = waiting.first() else return true
  every_bitting().any(cuts => @with_bitting(name, cuts).can_be_completed())
}

fn Model.is_blocked_by(self, blocker: Blocker, name: Str, cuts: Bitting) -> Bool {
  next = @with_bitting(name, cuts)
  match blocker {
    :opens(door) => next.would_open(cuts, door) and not @keys[name].is_for(door)
    :admits(:issued(other), door) => {
      next.would_open(@keys[other].bitting, door) and not @keys[other].is_for(door)
    }
    :admits(:retired(past), door) =>
      @retired.has(past.bitting) and next.would_open(past.bitting, door)
    :duplicates(other) => other is :issued(twin) and @keys[twin].bitting == cuts
  }
}

// `asked` is the model after the request, with its new bittings still to be chosen.
fn expect_true(refusal: Refusal, asked: Model?) {
  expect (refusal is :mistake(_)) == (asked is none)
  model = asked else return
  expect not model.can_be_completed()
  expect (refusal is :conflicts(_)) == not model.is_safe()
  :no_bitting(key, verdict, blockers) = refusal else return

  stuck = model.waiting().filter(name => {
    not every_bitting().any(cuts => model.with_bitting(name, cuts).is_safe())
  })

  expect verdict == if stuck.is_empty() { :none_for_request } else { :none_for_key }
  if stuck.is_empty() { return }
  expect stuck.has(key)
  usable = every_bitting().filter(fits_keyway)
  expect usable.all(cuts => blockers.any(blocker => model.is_blocked_by(blocker, key, cuts)))
  expect blockers.all(blocker => usable.any(cuts => model.is_blocked_by(blocker, key, cuts)))
}

fn expect_same(system: KeySystem, model: Model) {
  expect model.is_safe()
  expect system.retired.map(key => key.bitting) == model.retired
  expect system.keys.size == model.keys.size
  for name, key in system.keys {
    expect key.bitting == model.keys[name].bitting
    expect Set.of(key.opens) == Set.of(model.keys[name].areas.map(area => area.path))
  }

  for cuts in every_bitting() {
    expect system.doors_opened_by(cuts) == model.doors.filter(door => model.would_open(cuts, door))
  }
}

// What a locksmith has cut, pinned and been warned of, by following what was printed.
type Workshop {
  keys: Map<Text, Text> = Map(),
  doors: Map<Text, Text> = Map(),
  retired: List<Text> = [],
  warned: Set<Text> = Set(),
  shares: Map<Text, Text> = Map(),  // The figure that came with each door's latest pinning.
  latest: Report = Report {},
}

// The rest of what one report said.
data Report {
  listed: List<Text> = [],  // The keys in use that it listed.
  extra: List<Text> = [],   // Those that it said were replaced too.
  is_cheapest: Bool = true,
  // Its three kinds of warning that a key could be filed.
  filed_into_replacements: List<Text> = [],
  filed_to_open_doors: List<Text> = [],
  filed_into_masters: List<Text> = [],
}

fn Workshop.follow(edit self, printed: Str) {
  @latest = Report {}
  for line in printed.lines() {
    words = line.words().list()
    match words {
      ["retired", name, cuts] => {
        @retired.push(cuts)
        _ = @keys.swap_remove(name)
        _ = @warned.swap_remove(name)
      }
      ["key", name, "cut", cuts, "opens", ..] => {
        @keys[name] = cuts
        @latest.listed.push(name)
      }
      ["door", door, "accepts", ..] => {
        @doors[door] = words[3..].join(" ")
        _ = @shares.swap_remove(door)
      }
      ["note:", name, "is", "replaced", "too"] => @latest.extra.push(name)
      ["note:", "a", "cheaper", "rekeying", "may", "exist"] => @latest.is_cheapest = false
      ["note:", name, ..] => @warned.add(name)
      ["warning:", door, "accepts", figure, ..] => {
        expect not @shares.has(door)
        @shares[door] = figure
      }
      ["warning:", "retired", name, "could", "be", "filed", "into", ..] => {
        @latest.filed_into_replacements.push(name)
      }
      ["warning:", "retired", name, "could", "be", "filed", "to", "open", ..] => {
        @latest.filed_to_open_doors.push("{name}: {words[8..].join(" ")}")
      }
      ["warning:", name, "could", "be", "filed", "into", master] => {
        @latest.filed_into_masters.push("{name}: {master}")
      }
      ["depths" | "max-step", ..] => {}
      else => panic("a line of no known kind was printed")
    }
  }
}

fn Model.pinning(self, door: Str) -> Text {
  List
    .filled_by(3, at => {
      cuts =
        [0, 1, 2].filter(cut => @keys.any((_, key) => key.bitting[at] == cut and key.is_for(door)))
      if cuts.is_empty() { "-" } else { cuts.map(cut => "{cut}").join(",") }
    })
    .join(" ")
}

// Returns the keys that couldn't be retired alone.
fn Model.entangled(self) -> Set<Text> {
  stuck = Holder.all.filter(who => @after([:retire(who)]) is some(next) and not next.is_safe())
  Set.of(stuck.map(who => who.name + ""))
}

// Returns the doors that one key in ten would open, each with its percentage.
fn Model.wide_doors(self) -> Map<Text, Text> {
  cuttable = every_bitting().filter(fits_keyway)
  var wide = Map<Text, Text>()
  for door in @doors {
    opening = cuttable.count(cuts => @would_open(cuts, door))
    if opening * 10 >= cuttable.size { wide[door] = "{opening * 100 / cuttable.size}%" }
  }

  wide
}

fn Workshop.expect_matches(self, model: Model) {
  expect @keys == Map.of(model.keys.entry_list(), key => (key.key, digits(key.value.bitting)))
  expect @doors == Map.of(model.doors, door => (door + "", model.pinning(door)))
  expect @retired == model.retired.map(cuts => digits(cuts))
  expect @shares == model.wide_doors()

  // A note isn't taken back when it no longer applies.
  expect @warned.has_all(model.entangled())
}

fn has_shallower_cut(cuts: Bitting, than: Bitting) -> Bool {
  cuts[0] < than[0] or cuts[1] < than[1] or cuts[2] < than[2]
}

// Returns the doors that a key opened before, and that some filing of it opens now.
fn Model.reopened(self, before: Model, name: Str) -> List<Place> {
  lost = before.keys[name].bitting
  filings = every_bitting().filter(cuts => not has_shallower_cut(cuts, lost))
  before.doors.filter(door => {
    before.would_open(lost, door) and filings.any(cuts => @would_open(cuts, door))
  })
}

// Says whether none of the lost keys has a filing that opens one of its old doors.
fn Model.shuts_out(self, before: Model, lost: [Text]) -> Bool {
  lost.all(name => @reopened(before, name).is_empty())
}

// Says whether the key could be filed into another that opens all its doors and at least one more.
fn Model.can_file_into_master(self, name: Str, master: Str) -> Bool {
  key = @keys.get(name) else return false
  other = @keys.get(master) else return false
  not has_shallower_cut(other.bitting, key.bitting)
    and @doors.all(door => other.is_for(door) or not key.is_for(door))
    and @doors.any(door => other.is_for(door) and not key.is_for(door))
}

// Names each key's first such master, if the key and one of them are to be reported.
fn Model.filed_into_masters(self, names: [Name], is_reported: fn(Str, Str) -> Bool) -> List<Text> {
  names.filter_map(name => {
    masters = names.filter(master => @can_file_into_master(name, master))
    if masters.any(master => is_reported(name, master)) { "{name}: {masters[0]}" } else { none }
  })
}

// Says whether some safe bitting for this key, with the others as they are, would pass the test.
fn Model.has_safe_bitting(self, name: Str, is_wanted: fn(Model) -> Bool) -> Bool {
  every_bitting().any(cuts => {
    other = @with_bitting(name, cuts)
    other.is_safe() and is_wanted(other)
  })
}

// A request that was carried out, as the model sees it. Each `expect_` method checks one rule.
data Change {
  before: Model,
  after: Model,
  steps: List<Step>,   // These replace any extra keys too.
  chosen: List<Text>,  // The keys whose bittings the library chose.
}

// Carries out the steps in the model, with the library's extra keys and bittings.
fn Change.new(before: Model, asked: [Step], outcome: Rekeying) -> Change {
  extra = outcome.extra.map(name => Holder.from_name(name) else panic("an extra key is unknown"))
  steps = replacing(asked, extra)
  var after = before.after(steps) else panic("a request that makes no sense was accepted")
  chosen = after.waiting()
  for name in chosen { after.keys[name].bitting = outcome.system.keys[name].bitting }
  Change { before, after, steps, chosen }
}

fn Change.replaced(self) -> List<Text> {
  @steps.filter_map(step => if step is :replace(who) { who.name + "" } else { none })
}

// The keys that it retires or replaces, in the order in which they're listed.
fn Change.withdrawn(self) -> List<Text> {
  (copy @steps)
    .sorted_by(step => step.turn())
    .filter_map(step => if step is :retire(who) | :replace(who) { who.name + "" } else { none })
}

// The replacements that have no shallower cut than their lost keys, in order.
fn Change.filed_into_replacements(self) -> List<Text> {
  @replaced().filter(name => {
    not has_shallower_cut(@after.keys[name].bitting, @before.keys[name].bitting)
  })
}

fn Change.expect_warnings_of_filing_into_replacements(self, printed: Report) {
  expect printed.filed_into_replacements == @filed_into_replacements()
}

fn Change.expect_warnings_of_filing_to_open_doors(self, printed: Report) {
  expected = @withdrawn().filter_map(name => match @after.reopened(@before, name) {
    [] => none
    [door] => "{name}: {door}"
    [door, ..] => "{name}: {door} and {@after.reopened(@before, name).size - 1} more"
  })

  expect printed.filed_to_open_doors == expected
}

// `names` has the keys in the library's order.
fn Change.expect_warnings_of_filing_into_masters(self, printed: Report, names: [Name]) {
  expect printed.filed_into_masters == @after.filed_into_masters(names, (name, master) => {
    printed.listed.has(name)
      or printed.listed.has(master)
      or not @before.can_file_into_master(name, master)
  })
}

fn Change.expect_shallower_cuts_where_possible(self) {
  for name in @filed_into_replacements() {
    lost = @before.keys[name].bitting
    expect not @after.has_safe_bitting(
      name,
      other => has_shallower_cut(other.keys[name].bitting, lost),
    )
  }
}

// A lone replacement shuts out its own lost key if it can, and likewise all of the request's.
fn Change.expect_lost_keys_shut_out_where_possible(self) {
  [name] = @chosen else return
  if not @replaced().has(name) { return }
  for lost in [[name + ""], @withdrawn()] {
    expect @after.shuts_out(@before, lost)
      or not @after.has_safe_bitting(name, other => other.shuts_out(@before, lost))
  }
}

// A lone new bitting has no part in any warning of filing, if some safe one has none.
fn Change.expect_no_filing_where_possible(self) {
  [name] = @chosen else return
  expect @is_clear(@after, name)
    or not @after.has_safe_bitting(name, other => @is_clear(other, name))
}

fn Change.is_clear(self, model: Model, name: Str) -> Bool {
  model.shuts_out(@before, @withdrawn()) and not model.keys.any((other, _) => {
    model.can_file_into_master(name, other) or model.can_file_into_master(other, name)
  })
}

fn expect_notes_of_rekeying(printed: Report, outcome: Rekeying) {
  expect printed.is_cheapest == outcome.is_cheapest
  expect printed.extra == outcome.system.keys.keys().filter(name => outcome.extra.has(name))
}

// By itself, `show` gives a locksmith all of the system, and all of its notes and warnings.
fn expect_shown_in_full(system: KeySystem, model: Model) {
  var afresh = Workshop {}
  afresh.follow(report.whole(system))
  afresh.expect_matches(model)
  expect afresh.warned == model.entangled()
  expect afresh.latest.filed_into_masters
    == model.filed_into_masters(system.keys.keys(), (_, _) => true)
}

type Outcome = done | mistake | conflicts | none_for_key | none_for_request

type Run { system: KeySystem, model: Model = Model {}, workshop: Workshop = Workshop {}, seed: Int }

fn Run.new(seed: Int) -> Run {
  var run = Run {
    system: KeySystem(Keyway { depths: List.filled(3, [0, 1, 2]), max_step: 1 }),
    seed,
  }

  opening: List<Step> = [:door(:first), :door(:annex), :key(:ann, :all), :key(:bob, :first)]
  for step in opening { _ = run.apply([step]) }
  run
}

// Makes one request of both the library and the model.
fn Run.apply(edit self, drawn: [Step], is_tight: Bool = false) -> Outcome {
  // Only doors are added, and not the groups above them. Other tests try that mistake.
  steps = drawn.filter(step => step is not :door(:all | :wing | :corridor))
  asked = @model.after(steps)
  request = request_for(steps)
  system = requests.apply(@system, request, Search { seed: @seed, is_tight }) catch refusal {
    expect_true(refusal, asked)
    return match refusal {
      :mistake(_) => :mistake
      :conflicts(_) => :conflicts
      :no_rekeying(_, _) | :no_bitting_freed(_, _, _, _) => panic("no rekeying was asked for")
      :no_rename(_) => panic("no rename was asked for")
      :no_bitting(_, verdict, _) => if verdict is :none_for_key {
        :none_for_key
      } else {
        :none_for_request
      }
    }
  }

  @accept(steps, Rekeying { system })
  :done
}

// Follows a request that the library carried out, and checks each rule about it.
fn Run.accept(edit self, asked: [Step], outcome: Rekeying) {
  change = Change(@model, asked, outcome)
  @workshop.follow(report.applied(@system, outcome, request_for(asked).replace))
  @system = outcome.system
  @model = change.after

  expect_same(@system, @model)
  @workshop.expect_matches(@model)
  expect_shown_in_full(@system, @model)

  printed = @workshop.latest
  expect_notes_of_rekeying(printed, outcome)
  change.expect_warnings_of_filing_into_replacements(printed)
  change.expect_warnings_of_filing_to_open_doors(printed)
  change.expect_warnings_of_filing_into_masters(printed, @system.keys.keys())

  change.expect_shallower_cuts_where_possible()
  change.expect_lost_keys_shut_out_where_possible()
  change.expect_no_filing_where_possible()
}

test "a step is refused just when no bitting is safe, and the cylinders match the model's" (
  steps: List<Step>,
  seed: Int,
) {
  var run = Run(seed)
  for step in steps { _ = run.apply([step]) }
}

test "requests that mix changes agree with the model" (
  history: List<(List<Step>, Bool)>,
  seed: Int,
) {
  var run = Run(seed)
  for (drawn, is_tight) in history {
    if run.apply(drawn, is_tight) is not :mistake { continue }

    // Most long requests have a mistake, so it's made again with just the steps that make sense.
    var steps = List<Step>()
    for step in drawn {
      if run.model.after(steps + [step]) is not none { steps.push(step) }
    }

    _ = run.apply(steps, is_tight)
  }
}

test "every mixture of some changes that bear on each other agrees with the model" {
  changes: List<Step> = [
    :door(:inner),
    :key(:cy, :corridor),
    :key(:bob, :annex),
    :cut_key(:di, :wing, [1, 1, 1]),
    :past([1, 0, 1]),
    :grant(:bob, :inner),
    :grant(:cy, :annex),
    :retire(:bob),
    :replace(:bob),
    :replace(:ann),
  ]

  is_tight = each(false, true)
  var outcomes = Set<Outcome>()
  var start = Run(seed: 1)
  loop {
    for chosen in 0..1 << changes.size {
      var steps = List<Step>(), run = copy start
      for index, change in changes {
        if (chosen >> index) % 2 == 1 { steps.push(change) }
      }

      outcomes.add(run.apply(steps, is_tight))
    }

    // Each replacement uses up bittings, so the next round is more crowded.
    if start.apply([:replace(:bob)]) is not :done { break }
  }

  expect outcomes == Set.of(Outcome.all)
}

// Returns how many doors the keys open, and how many keys there are.
fn Model.cost(self, extra: [Holder]) -> (Int, Int) {
  (@doors.count(door => extra.any(who => @keys[who.name].is_for(door))), extra.size)
}

// Tries every choice of extra keys. One with a key that can't be extra makes no sense as a request.
fn Model.choices_that_work(self, steps: [Step]) -> List<List<Holder>> {
  choices = List.filled_by(1 << Holder.all.size, bits => {
    Holder.all.filter(who => (bits >> Int(who)) % 2 == 1)
  })

  choices.filter(extra => @after(replacing(steps, extra)) is some(next) and next.can_be_completed())
}

type RekeyingOutcome = not_needed | cheapest | maybe_dearer | impossible | gave_up

// Asks for a rekeying. The steps' own bittings have to fit, and to differ from those in use.
fn Run.rekey(edit self, steps: [Step], search: Search) -> RekeyingOutcome {
  request = request_for(steps)
  asked = @model.after(steps) else {
    expect rekey(@system, request, search) fails :mistake(_)
    return :not_needed
  }

  lacks_bitting = not request.replace.is_empty() and not asked.can_be_completed()
  if asked.is_safe() and not lacks_bitting {
    system = requests.apply(@system, request, search) catch refusal {
      expect rekey(@system, request, search) fails refusal
      return :not_needed
    }

    expect rekey(@system, request, search) == Rekeying { system }
    return :not_needed
  }

  least = @model.choices_that_work(steps).map(extra => asked.cost(extra)).min()
  after = rekey(@system, request, search) catch refusal {
    (plain, is_sure) = match refusal {
      :no_rekeying(conflicts, is_sure) => (Refusal.conflicts(conflicts), is_sure)
      :no_bitting_freed(key, verdict, blockers, is_sure) => {
        expect verdict is not :gave_up
        (Refusal.no_bitting(key, verdict, blockers), is_sure)
      }
      :no_bitting(_, :gave_up, _) => (refusal, false)
      else => panic("no rekeying was sought")
    }

    expect requests.apply(@system, request, search) fails plain
    expect least is none or not is_sure
    return if is_sure { :impossible } else { :gave_up }
  }

  @accept(steps, after)
  if not after.is_cheapest { return :maybe_dearer }
  expect asked.cost(Holder.all.filter(who => after.extra.has(who.key()))) == least
  :cheapest
}

// Few drawn histories have a mixture, so this packs all the holders' keys into a few doors.
fn crowded_run(edit rng: random.Rng) -> Run {
  var run = Run(seed: rng.below(1000))
  _ = run.apply([:door(:eleventh), :door(:inner)])
  if rng.below(2) == 0 { _ = run.apply([:retire(:ann)]) }
  for _ in 0..8 {
    for who in Holder.all {
      if run.model.keys.has(who.name) { continue }
      _ = run.apply([:cut_key(who, any_area(edit rng), any_cuts(edit rng))])
    }
  }

  run
}

fn any_of<T: Copy>(items: [T], edit rng: random.Rng) -> T { items[rng.below(items.size)] }

fn any_area(edit rng: random.Rng) -> Area {
  areas: List<Area> = [:all, :wing, :corridor, :first, :eleventh, :annex]
  any_of(areas, edit rng)
}

fn any_cuts(edit rng: random.Rng) -> [Cut; 3] {
  cuts = any_of(every_bitting().filter(fits_keyway), edit rng)
  [Cut(cuts[0]), Cut(cuts[1]), Cut(cuts[2])]
}

fn any_change(edit rng: random.Rng) -> Step {
  who = any_of(Holder.all, edit rng)
  match rng.below(6) {
    0 => :retire(who)
    1 => :replace(who)
    2 => :keep(who)
    3 => :grant(who, any_area(edit rng))
    4 => :key(who, any_area(edit rng))
    else => :past(any_cuts(edit rng))
  }
}

test "a rekeying is the cheapest, or is impossible, just as the model finds" {
  set_time_limit(120s)
  var rng = random.new(1), outcomes = Set<RekeyingOutcome>()
  for _ in 0..100 {
    start = crowded_run(edit rng)
    for _ in 0..20 {
      steps = List.filled_by(1 + rng.below(3), _ => any_change(edit rng))
      is_tight = rng.below(2) == 0
      for effort in [0, default_effort] {
        var run = copy start
        outcome = run.rekey(steps, Search { seed: start.seed, effort, is_tight })
        expect effort == 0 or outcome is not :maybe_dearer | :gave_up
        outcomes.add(outcome)
      }
    }
  }

  expect outcomes == Set.of(RekeyingOutcome.all)
}
