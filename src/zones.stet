// Finds a bitting outside some forbidden zones.
//
// A zone is a set of depths for each position, and holds the bittings that match it everywhere,
// just as a cylinder does. Every reason not to use a bitting can be put in this form.
part proofs/dead_ends

import ./keyway { Bitting, Depth, Keyway, is_fileable }

// Bit n stands for depth n.
pub type DepthSet = u64

pub const any_depth: DepthSet = u64.max_value()

pub fn only(depth: Depth) -> DepthSet { u64(1) << depth }

// Returns the zone of the bittings that a key could be filed into.
pub fn filed_from(lost: [Depth]) -> List<DepthSet> {
  claim every cuts: Bitting { is_within(cuts, result) == is_fileable(lost, cuts) }

  lost.map(cut => any_depth <<% cut)
}

// Returns the zone of the bittings that could be filed into a key.
pub fn filed_into(master: [Depth]) -> List<DepthSet> {
  claim every cuts: Bitting { is_within(cuts, result) == is_fileable(cuts, master) }

  master.map(cut => any_depth >> (63 - cut))
}

pub fn holds(set: DepthSet, depth: Depth) -> Bool { (set & only(depth)) != 0 }

// No proof cites this. It checks the two helpers above, which the claims share with the code.
pub proof fn only_holds_one() {
  claim every one: Depth {
    every depth: Depth { holds(only(one), depth) == (depth == one) }
  }
}

pub spec fn is_within(bitting: [Depth], zone: [DepthSet]) -> Bool { matches_from(0, bitting, zone) }

spec fn matches_from(start: Int, bitting: [Depth], zone: [DepthSet]) -> Bool {
  bitting.size == zone.size and every at, cut in bitting { at < start or holds(zone[at], cut) }
}

// Zones are numbered from 0, in the order in which they were added.
pub type Zones {
  pub readonly positions: Size,
  sets: List<DepthSet> = [],  // A row for each zone.
  lengths: List<Size> = [],   // After this many positions, the zone holds any depth.
  pub readonly rows: ProofOnly<List<List<DepthSet>>> = proof_only([]),
}
  claim @rows.size == @lengths.size and @sets.size == @rows.size * @positions
  claim every index, row in @rows {
    row.size == @positions and every at, set in row {
      @sets.get(index * @positions + at) == set and (at < @lengths[index] or set == any_depth)
    }
  }

pub fn Zones.new(positions: Size) -> Zones { Zones { positions } }

pub fn Zones.count(self) -> Size { @lengths.size }

pub fn Zones.add(edit self, zone: [DepthSet]) {
  require zone.size == @positions
  claim @rows == old @rows + [zone] and @positions == old @positions

  @rows = proof_only(@rows + [zone])
  @sets.extend(zone)
  @lengths.push(if zone.find_last_where(set => set != any_depth) is some(at) { at + 1 } else { 0 })
}

// Says whether one of the zones numbered `first` or more holds all of `zone`.
pub fn Zones.includes(self, zone: [DepthSet], first: Size) -> Bool {
  for index in first..@count() {
    if every at, set in zone { (set & ~@set(index, at)) == 0 } { return true }
  }

  false
}

fn Zones.set(self, index: Size, at: Size) -> DepthSet {
  claim if index < @rows.size and at < @positions { result == @rows[index][at] }

  @sets[index * @positions + at]
}

// The depths that a search may use at each position, with the best first.
pub data Pattern { choices: List<List<Depth>>, overlap: Overlap? = none }

// Says whether the bitting has only the pattern's depths, and keeps to the limit on steps.
pub spec fn Pattern.allows(self, keyway: Keyway, bitting: [Depth]) -> Bool {
  bitting.size == @choices.size and every at, cut in bitting {
    @choices[at].has(cut) and (at == 0 or keyway.allows_step(bitting[at - 1], cut))
  }
}

// Asks for a bitting that has from `least` to `most` of another's cuts.
pub data Overlap { other: Bitting, least: Size, most: Size }

pub fn Overlap.shared_with(self, cuts: [Depth]) -> Size {
  var shared = 0
  for at, cut in cuts {
    if cut == @other[at] { shared += 1 }
  }

  shared
}

// `covered` lists zones that between them hold every bitting that the search could have returned.
pub type Outcome = found(Bitting) | covered(List<Size>)

// Returns the pattern's best bitting that keeps to the keyway's limit on steps, and is outside the
// first `count` zones. It always finds one if there is one.
pub fn Zones.search(self, keyway: Keyway, pattern: Pattern, count: Size) -> Outcome {
  require count <= @count(), pattern.choices.size == @positions
  claim if result is :found(bitting) { bitting.size == @positions }
  claim if result is :covered(blamed) {
    every index in blamed { index < count }
  }

  claim if result is :covered(blamed) and pattern.overlap is none {
    every bitting: Bitting {
      if pattern.allows(keyway, bitting) {
        any index in blamed { index < count and is_within(bitting, @rows[index]) }
      }
    }
  }

  var walk = Walk {}
  walk.complete(self, keyway, pattern, List.filled_by(count, index => index))
}

type Walk {
  cuts: Bitting = [],
  // Each list is some zones that blocked every way on from the situation. They do so again after
  // any other cuts that they all match, whichever other zones match too.
  dead_ends: Map<Situation, List<List<Size>>> = Map(),
}

// Apart from the zones, all that decides whether the cuts so far can be completed.
type Situation { at: Size, previous: Depth?, shared: Size }

// Adds the remaining cuts, or blames some of `matching`, the zones that match the cuts so far.
fn Walk.complete(
  edit self,
  zones: Zones,
  keyway: Keyway,
  pattern: Pattern,
  matching: [Size],
) -> Outcome {
  proved require pattern.choices.size == zones.positions, @cuts.size <= zones.positions
  proved require every index in matching { index < zones.rows.size }
  claim if result is :found(bitting) { bitting.size == zones.positions }
  claim if result is :covered(blamed) {
    @cuts == old @cuts and every index in blamed { matching.has(index) }
  }

  claim if result is :covered(blamed)
      and pattern.overlap is none
      and (old self).knows_dead_ends(zones, keyway, pattern) {
    @knows_dead_ends(zones, keyway, pattern)
      and is_dead_end(zones, keyway, pattern, @cuts.size, @cuts.last(), blamed)
  }

  at = @cuts.size
  if matching.first_where(index => zones.lengths[index] <= at) is some(index) {
    return :covered([index])
  }

  var shared = 0
  if pattern.overlap is some(overlap) {
    shared = overlap.shared_with(@cuts)
    if shared > overlap.most or shared + zones.positions - at < overlap.least {
      return :covered([])
    }
  }

  if at == zones.positions { return :found(@cuts) }
  situation = Situation { at, previous: @cuts.last(), shared }
  if @dead_ends.get(situation) is some(known)
      and known.last_where(blamed => has_all(matching, blamed)) is some(blamed) {
    return :covered(blamed)
  }

  spec is_sound = pattern.overlap is none and @knows_dead_ends(zones, keyway, pattern)
  var blamed = List<Size>()
  for tried, depth in pattern.choices[at] {
    invariant @cuts == old @cuts and every index in blamed { matching.has(index) }
    invariant if is_sound { @knows_dead_ends(zones, keyway, pattern) }
    invariant if is_sound { has_tried(zones, keyway, pattern, situation, tried, blamed) }

    if situation.previous is some(cut) and not keyway.allows_step(cut, depth) { continue }

    still_matching = matching.filter(index => holds(zones.set(index, at), depth))
    @cuts.push(depth)
    match @complete(zones, keyway, pattern, still_matching) {
      :found(bitting) => return :found(bitting)
      :covered(more) => blamed += more
    }

    _ = @cuts.pop()
  }

  blamed.sort()
  blamed.dedup()
  @dead_ends.get_or_insert(situation, []).push(blamed)
  :covered(blamed)
}

// Both lists are in rising order.
fn has_all(all: [Size], wanted: [Size]) -> Bool {
  claim if result {
    every index in wanted { all.has(index) }
  }

  wanted.all(index => all.get(all.partition_point(each => each < index)) == index)
}
