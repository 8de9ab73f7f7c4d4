// What a new bitting should be, apart from safe. A wish that can't be met is dropped.
import ./chart { Chart }
import ./keyway { Bitting, Depth, Keyway, is_fileable }
import ./losses { LostKey }
import ./zones {
  DepthSet, Overlap, Pattern, Zones, any_depth, filed_from, filed_into, holds, is_within,
}

// The most searches to make for one key, if its wishes can't all be met. A top master may have
// thousands. After that many, a wish is only kept if the bitting so far happens to meet it.
const max_searches = 20

// A wish for a bitting that's outside all the zones, and shares no more cuts than the overlap says.
pub data Wish { zones: List<List<DepthSet>> = [], overlap: Overlap? = none }

pub spec fn Wish.excludes(self, cuts: [Depth]) -> Bool {
  any zone in @zones { is_within(cuts, zone) }
}

pub fn Wish.is_met_by(self, bitting: Bitting) -> Bool {
  claim if result { not @excludes(bitting) }

  if @overlap is some(overlap) and overlap.shared_with(bitting) > overlap.most { return false }
  not @zones.any(zone => every at, cut in bitting { holds(zone[at], cut) })
}

pub fn Wish.add_to(self, edit avoided: Zones) {
  claim avoided.rows == old avoided.rows + @zones and avoided.positions == old avoided.positions

  for zone in @zones { avoided.add(zone) }
}

// A pattern that has an overlap of its own keeps that one.
pub fn Wish.narrow(self, edit pattern: Pattern) {
  if pattern.overlap is none { pattern.overlap = @overlap }
}

// Only one of a key's wishes has an overlap.
fn Wish.add(edit self, other: Wish) {
  @zones += other.zones
  if other.overlap is some(overlap) { @overlap = overlap }
}

pub fn all_of(wishes: [Wish]) -> Wish {
  var all = Wish {}
  for wish in wishes { all.add(wish) }
  all
}

// Returns the wishes for a key that has no bitting yet, with the most important first. One with an
// overlap comes last.
pub fn wishes_for(chart: Chart, key: Size) -> List<Wish> {
  var wishes = List<Wish>()
  if shallower_cut(chart, key) is some(wish) { wishes.push(wish) }
  for lost in chart.losses.keys {
    if shutting_out(chart, key, lost) is some(wish) { wishes.push(wish) }
  }

  slot = chart.slots[key]
  for other in chart.slots {
    cuts = other.bitting else continue
    if other.is_master_of(slot) { wishes.push(Wish { zones: [filed_into(cuts)] }) }
    if slot.is_master_of(other) { wishes.push(Wish { zones: [filed_from(cuts)] }) }
  }

  if chart.losses.is_total and chart.losses.replaced_by(key) is some(lost) {
    wishes.push(Wish { overlap: Overlap { other: lost, least: 0, most: lost.size / 2 } })
  }

  // Any key can be filed into the deepest one, and a full search would be slow to find that out.
  wishes.filter(wish => wish.can_be_cut(chart.keyway))
}

fn Wish.can_be_cut(self, keyway: Keyway) -> Bool {
  var avoided = Zones(keyway.positions())
  @add_to(edit avoided)
  avoided.search(keyway, Pattern { choices: keyway.depths }, avoided.count()) is :found(_)
}

// A replacement wishes for a cut that's shallower than its lost key's, so that the lost key can't
// be filed into it. Returns none for any other key.
pub fn shallower_cut(chart: Chart, key: Size) -> Wish? {
  claim if chart.losses.replaced_by(key) is some(lost) {
    result is some(wish) and every cuts: Bitting { wish.excludes(cuts) == is_fileable(lost, cuts) }
  }

  lost = try chart.losses.replaced_by(key)
  Wish { zones: [filed_from(lost)] }
}

// Each of a lost key's doors should have a position at which it only accepts shallower cuts.
// Returns none if that isn't up to this key, or if it's too late for one of the doors.
fn shutting_out(chart: Chart, key: Size, lost: LostKey) -> Wish? {
  shared = lost.doors.filter(door => chart.slots[key].opens(door))
  if shared.is_empty() { return none }
  filed = filed_from(lost.bitting)
  if lost.doors.any(door => every at, set in chart.cylinder(door) { (set & filed[at]) != 0 }) {
    return none
  }

  zones = shared.map(door => List.filled_by(filed.size, at => {
    if (chart.cylinder(door)[at] & filed[at]) != 0 { any_depth } else { filed[at] }
  }))

  Wish { zones }
}

// Some wishes, and a safe bitting that meets them.
pub data Compromise { wish: Wish, bitting: Bitting }

// Keeps each wish in turn, if some safe bitting meets it along with those kept before it.
// `safe` is such a bitting to start from, and is changed as little as the search can manage.
pub fn compromise(
  wishes: [Wish],
  chart: Chart,
  key: Size,
  take safe: Bitting,
  anything: Pattern,
) -> Compromise {
  var avoided = chart.forbidden_for(key).zones, nearby = anything
  for at, edit depths in nearby.choices { depths.sort_by(depth => depth != safe[at]) }

  var kept = Compromise { wish: Wish {}, bitting: safe }, searches = 0
  for wish in wishes {
    if not wish.is_met_by(kept.bitting) {
      if searches == max_searches { continue }
      searches += 1
      var trial = copy avoided
      wish.add_to(edit trial)
      wish.narrow(edit nearby)
      :found(bitting) = trial.search(chart.keyway, nearby, trial.count()) else continue
      kept.bitting = bitting
    }

    wish.add_to(edit avoided)
    kept.wish.add(wish)
  }

  kept
}
