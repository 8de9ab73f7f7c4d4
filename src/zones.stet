// Finds a bitting outside some forbidden zones.
//
// A zone is a set of depths for each position, and holds the bittings that match it everywhere,
// just as a cylinder does. Every reason not to use a bitting can be put in this form.
import ./keyway { Bitting, Depth, Keyway }

// Bit n stands for depth n.
pub type DepthSet = u64

pub const any_depth: DepthSet = u64.max_value()

pub fn only(depth: Depth) -> DepthSet { u64(1) << depth }

pub fn holds(set: DepthSet, depth: Depth) -> Bool { (set & only(depth)) != 0 }

// Zones are numbered from 0, in the order in which they were added.
pub type Zones {
  positions: Size,
  sets: List<DepthSet> = [],  // A row for each zone.
  lengths: List<Size> = [],   // After this many positions, the zone holds any depth.
}

pub fn Zones.new(positions: Size) -> Zones { Zones { positions } }

pub fn Zones.count(self) -> Size { @lengths.size }

pub fn Zones.add(edit self, zone: [DepthSet]) {
  require zone.size == @positions

  @sets.extend(zone)
  @lengths.push(if zone.find_last_where(set => set != any_depth) is some(at) { at + 1 } else { 0 })
}

// Says whether one of the zones numbered `first` or more holds all of `zone`.
pub fn Zones.includes(self, zone: [DepthSet], first: Size) -> Bool {
  for index in first..@count() {
    if every at, set in zone { (set & ~@set(index, at)) == 0 } { return true }
  }

  false
}

fn Zones.set(self, index: Size, at: Size) -> DepthSet { @sets[index * @positions + at] }

// The depths that a search may use at each position, with the best first.
pub data Pattern { choices: List<List<Depth>>, overlap: Overlap? = none }

// Asks for a bitting that has exactly `count` of another's cuts.
pub data Overlap { other: Bitting, count: Size }

// `covered` lists zones that between them hold every bitting that the search could have returned.
pub type Outcome = found(Bitting) | covered(List<Size>)

// Returns the pattern's best bitting that keeps to the keyway's limit on steps, and is outside the
// first `count` zones. It always finds one if there is one.
pub fn Zones.search(self, keyway: Keyway, pattern: Pattern, count: Size) -> Outcome {
  require count <= @count(), pattern.choices.size == @positions

  var walk = Walk { is_blamed: List.filled(count, false) }
  if walk.complete(self, keyway, pattern, List.filled_by(count, index => index)) {
    return :found(walk.cuts)
  }

  var blamed = List<Size>()
  for index, is_blamed in walk.is_blamed {
    if is_blamed { blamed.push(index) }
  }

  :covered(blamed)
}

type Walk {
  cuts: Bitting = [],
  is_blamed: List<Bool>,
  // Without these, zones that only block the last cuts would be met again after every start.
  dead_ends: Set<Situation> = Set(),
}

// All that decides whether the cuts so far can be completed.
type Situation { at: Size, previous: Depth?, shared: Size, matching: List<Size> }

// Adds the remaining cuts, or returns false. `matching` is the zones that match the cuts so far.
fn Walk.complete(
  edit self,
  zones: Zones,
  keyway: Keyway,
  pattern: Pattern,
  take matching: List<Size>,
) -> Bool {
  at = @cuts.size
  if matching.first_where(index => zones.lengths[index] <= at) is some(index) {
    @is_blamed[index] = true
    return false
  }

  var shared = 0
  if pattern.overlap is some(overlap) {
    for position, cut in @cuts {
      if cut == overlap.other[position] { shared += 1 }
    }

    if not (shared <= overlap.count <= shared + zones.positions - at) { return false }
  }

  if at == zones.positions { return true }
  situation = Situation { at, previous: @cuts.last(), shared, matching }
  if @dead_ends.has(situation) { return false }

  for depth in pattern.choices[at] {
    if situation.previous is some(cut) and not keyway.allows_step(cut, depth) { continue }
    still_matching = situation.matching.filter(index => holds(zones.set(index, at), depth))
    @cuts.push(depth)
    if @complete(zones, keyway, pattern, still_matching) { return true }
    _ = @cuts.pop()
  }

  @dead_ends.add(situation)
  false
}
