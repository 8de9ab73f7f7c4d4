// Says which bittings to try first for a key, so that a building has room for many keys. Nothing
// here bears on safety, since every choice still has to be outside the chart's forbidden zones.
//
// It follows a locksmith's total position progression. A door's own key differs from the top master
// at every position, so no two such keys can open each other's doors. Each parent in the family has
// a *block*: some leading cuts that the keys below it share. After those, it has the top master's
// cuts.
//
//     top master      0 0 0 0 0 0
//     floor master    1 1 9 0 0 0     Its block is 1 1, and its marker is 9.
//     door keys       1 1 1 1 1 1
//                     1 1 1 1 1 2
//
// A *marker* is a cut of the master's that the keys below it avoid. Without one, the master would
// be a mixture of the top and a door's key, and losing it would mean replacing all the keys below
// it.
//
// A key can't be filed into a master that has a shallower cut. So the top master has the shallowest
// last cut, which its other masters share, and leaves them deeper cuts where their own cuts end.
//
// When that can't hold enough keys, the rotating constant method may. There each door's key keeps
// the same number of the top's cuts, its *constants*, at any positions.
//
// A *tight* layout has no markers, and tries first the cuts that add the fewest depths to a key's
// doors. It still keeps door keys apart from the top master. Keys that differed from it by one cut
// would each add less, but between them they'd soon bring every depth to an entrance that they
// share.
import ./aims { Aim }
import ./chart { Chart }
import ./family { Family, rank }
import ./keyway { Bitting, Depth, Keyway }
import ./zones { DepthSet, Overlap, Pattern, any_depth, holds, only }

const max_room = 1024.0

pub data Layout {
  has_markers: Bool,
  constants: Size,
  free_positions: List<Size>,  // For each parent, how many positions are left after its block.
  aim: Aim = :plain,           // With wishes, masters are steered so that those can be met.
}

// Returns the layouts to try, from the one that's kindest to later changes to the densest.
pub fn layouts(keyway: Keyway, family: Family, aim: Aim) -> List<Layout> {
  has_markers = not aim.is_tight
  var room = max_room
  while room > 1.0 and not size_blocks(keyway, family, room, has_markers).fits { room /= 2.0 }

  var all = List<Layout>()
  all.push_unique(size_blocks(keyway, family, room, has_markers).layout)
  all.push_unique(size_blocks(keyway, family, 1.0, has_markers).layout)
  all.push_unique(size_blocks(keyway, family, 1.0, has_markers: false).layout)
  for constants in 1..=keyway.positions() / 2 {
    rotating = size_blocks(keyway, family, 1.0, has_markers: false, constants)
    if rotating.fits { all.push(rotating.layout) }
  }

  all.map(layout => Layout { ..layout, aim })
}

data Sizing { layout: Layout, fits: Bool }

// Gives each parent the smallest block that holds `room` times what's below it.
fn size_blocks(
  keyway: Keyway,
  family: Family,
  room: F64,
  has_markers: Bool,
  constants: Size = 0,
) -> Sizing {
  var free_positions = List.filled(family.members.size, Size(0))
  var sizes = List.filled(family.members.size, 1.0), fits = true
  for key in reverse family.ranked {
    member = family.members[key]
    if not member.is_parent { continue }
    need = room * max(member.children.sum(child => sizes[child]), 1.0)
    is_lowest = member.children.all(child => not family.members[child].is_parent)
    var capacity = 0.0
    for at in reverse 0..keyway.positions() {
      sizes[key] *= breadth(keyway, at)
      free_positions[key] += 1
      capacity = sizes[key]
      others = F64(keyway.depths[at].size - 1)
      if others > 0.0 {
        if has_markers and member.parent is not none { capacity *= (others - 1.0) / others }
        if is_lowest {
          capacity *= gain_from_rotating(constants, free_positions[key], others)
        }
      }

      is_above_children = member.children.all(child => free_positions[child] < free_positions[key])
      if capacity >= need and is_above_children { break }
    }

    if capacity < need { fits = false }
  }

  Sizing { layout: Layout { has_markers, constants, free_positions }, fits }
}

// There are several ways to place the constants, but each takes away a choice among `others`
// depths.
fn gain_from_rotating(constants: Size, positions: Size, others: F64) -> F64 {
  var gain = 1.0
  for n in 0..constants { gain *= F64(positions - n) / F64(n + 1) / others }
  gain
}

// Estimates how many depths a door's key can choose from at one position.
fn breadth(keyway: Keyway, at: Size) -> F64 {
  depths = keyway.depths[at]
  if at == 0 { return F64(depths.size - 1) }
  before = keyway.depths[at - 1]
  steps = before.sum(from => depths.count(to => keyway.allows_step(from, to)))
  F64(depths.size - 1) * F64(steps) / F64(before.size * depths.size)
}

pub data Advice {
  patterns: List<Pattern>,              // To be tried in turn.
  reserved: List<List<DepthSet>> = [],  // Zones in which it would crowd another parent.
  // Zones in which its block would have other keys in it already.
  occupied: List<List<DepthSet>> = [],
  // To be tried before `patterns`, but only outside all those zones.
  shortcuts: List<Pattern> = [],
}

// The key's seniors have to have their bittings. The last pattern has all that `anything` does.
pub fn Layout.advise(self, chart: Chart, family: Family, key: Size, anything: Pattern) -> Advice {
  is_free = not @has_company(chart, key)
  var advice = if family.members[key].parent is some(parent) and is_free {
    @within_block(chart, family, key, parent, @ordered(chart, key, anything))
  } else if @aim.has_wishes and is_free and not chart.slots[key].is_for_one_door() {
    Advice { patterns: [@shallow_top(family, anything)] }
  } else {
    Advice { patterns: [@ordered(chart, key, @among_existing(chart, key, anything))] }
  }

  if @aim.is_tight { add_shortcuts(edit advice, chart, family, key) }
  advice
}

// Only a few cuts are steered, so that the top master is still hard to guess.
fn Layout.shallow_top(self, family: Family, take pattern: Pattern) -> Pattern {
  parents = family.ranked[1..].filter(key => family.members[key].is_parent)
  positions = pattern.choices.size
  for at, edit depths in pattern.choices {
    // A parent's own cuts end with its marker, or else with its block.
    left = if @has_markers { positions - at } else { positions - at - 1 }
    if at == positions - 1 {
      depths.sort()
    } else if parents.any(parent => @free_positions[parent] == left) {
      middle = depths.sorted()[(depths.size - 1) / 2]
      depths.sort_by(depth => depth > middle)
    }
  }

  pattern
}

fn Layout.within_block(
  self,
  chart: Chart,
  family: Family,
  key: Size,
  parent: Size,
  anything: Pattern,
) -> Advice {
  member = family.members[key]
  top = bitting_of(chart, family.ranked[0])
  inherited = @block_of(chart, family, parent)
  var open = List<Size>()
  for at, set in inherited {
    if set == any_depth { open.push(at) }
  }

  // Without a marker, a parent needs a position of its own to tell it from the one above it.
  most = if @has_markers or open.is_empty() { open.size } else { open.size - 1 }
  free = open.last_items(min(@free_positions[key], most))
  var strict = anything, loose = anything
  is_rotating = @constants > 0 and not member.is_parent
  if is_rotating {
    strict.overlap = Overlap { other: top, least: @constants, most: @constants }
  }

  for at in 0..top.size {
    // Avoiding the cuts of the masters below the top only lets those be retired alone.
    taken = if @aim.is_tight {
      [top[at]]
    } else {
      member.seniors.map(senior => bitting_of(chart, senior)[at])
    }

    is_marker = @has_markers and free.first() == at
    if inherited[at] != any_depth {
      strict.choices[at].retain(depth => holds(inherited[at], depth))
    } else if free.has(at) and not is_marker {
      strict.choices[at] = [top[at]]
    } else {
      strict.choices[at].retain(depth => not taken.has(depth) or (is_rotating and depth == top[at]))
    }

    // Near misses of a full block would each spoil many bittings, so an overflow starts far away.
    loose.choices[at].sort_by(depth => taken.has(depth))
  }

  var advice = Advice { patterns: [strict, loose] }
  if @aim.has_wishes and member.is_parent {
    // Under a deep top master, a deeper cut in a free position costs it less than its whole block.
    var deeper = strict
    for at in free {
      if deeper.choices[at] != [top[at]] { continue }
      deeper.choices[at] += anything.choices[at].filter(depth => depth > top[at])
    }

    advice.patterns.insert(1, deeper)
  }

  @add_neighbors(edit advice, chart, family, key, free)
  advice
}

// Returns how many of the key's cylinders would have to accept one more depth for this cut.
fn added_depths(chart: Chart, key: Size, at: Size, depth: Depth) -> Size {
  chart.slots[key].doors.count(door => not holds(chart.cylinder(door)[at], depth))
}

fn Layout.ordered(self, chart: Chart, key: Size, take pattern: Pattern) -> Pattern {
  if not @aim.is_tight { return pattern }
  for at, edit depths in pattern.choices {
    depths.sort_by(depth => added_depths(chart, key, at, depth))
  }

  pattern
}

// A search changes the last cuts first, and would add a depth there before it changed an earlier
// cut for free. So these patterns have only each position's cheapest depths.
fn add_shortcuts(edit advice: Advice, chart: Chart, family: Family, key: Size) {
  if chart.slots[key].doors.all(door => chart.cylinder(door)[0] == 0) { return }
  for pattern in reverse advice.patterns {
    var cheapest = pattern
    for at, edit depths in cheapest.choices {
      fewest = depths.map(depth => added_depths(chart, key, at, depth)).min()
      depths.retain(depth => added_depths(chart, key, at, depth) == fewest)
    }

    advice.shortcuts.push(cheapest)
  }

  // A mixture of its masters would add nothing, but would open any door that's added below them.
  var mixtures = List.filled(chart.keyway.positions(), u64(0))
  for senior in family.members[key].seniors {
    if chart.slots[senior].groups == 0 { continue }
    for at, cut in bitting_of(chart, senior) { mixtures[at] |= only(cut) }
  }

  advice.reserved.push(mixtures)
}

// Says whether a master has to fit in with keys that are already below it or beside it. In a tight
// layout, so does a second key for one door.
fn Layout.has_company(self, chart: Chart, key: Size) -> Bool {
  slot = chart.slots[key]
  if slot.is_for_one_door() and not @aim.is_tight { return false }
  slot.doors.any(door => chart.keys_of_door[door].any(other => {
    theirs = chart.slots[other]
    theirs.bitting is not none
      and (rank(chart, other) < rank(chart, key)
        or theirs.doors == slot.doors and theirs.groups == slot.groups)
  }))
}

// Prefers cuts that bring the fewest new mixtures: those of the key that it stands in for, then
// those that all its doors accept already, and then those that few keys have.
fn Layout.among_existing(self, chart: Chart, key: Size, anything: Pattern) -> Pattern {
  slot = chart.slots[key]
  twin = chart.slots.first_where(other => other.bitting is not none and other.doors == slot.doors)
  predecessor = if @aim.starts_afresh(chart.losses) { none } else { chart.losses.predecessor(key) }
  model = copy (predecessor?.bitting else twin?.bitting)
  var pattern = anything
  for at, edit depths in pattern.choices {
    depths.sort_by(
      depth => (
        not (model is some(cuts) and cuts[at] == depth),
        not slot.doors.all(door => holds(chart.cylinder(door)[at], depth)),
        chart.slots.count(other => other.bitting is some(cuts) and cuts[at] == depth),
      )
    )
  }

  pattern
}

// Works out a parent's block from the bittings, so that it also suits keys that were cut elsewhere.
fn Layout.block_of(self, chart: Chart, family: Family, parent: Size) -> List<DepthSet> {
  top = bitting_of(chart, family.ranked[0])
  own = bitting_of(chart, parent)
  children = family.members[parent].children
  placed = children.count(child => chart.slots[child].bitting is not none)
  var block = List.filled(own.size, any_depth)
  for at, cut in own {
    if cut == top[at] { continue }
    sharing = children.count(child => chart.slots[child].bitting is some(cuts) and cuts[at] == cut)
    if placed == 0 or sharing * 2 > placed { block[at] = only(cut) }
  }

  if placed == 0
      and @has_markers
      and block.find_last_where(set => set != any_depth) is some(marker) {
    block[marker] = any_depth
  }

  block
}

// Parents' blocks shouldn't overlap. Other keys in a block matter less, since each takes only a few
// of its bittings, and a handful of past keys can be in all of the largest blocks.
fn Layout.add_neighbors(
  self,
  edit advice: Advice,
  chart: Chart,
  family: Family,
  key: Size,
  free: [Size],
) {
  member = family.members[key]
  for other, slot in chart.slots {
    bitting = slot.bitting else continue
    if member.seniors.has(other) { continue }
    is_parent = family.members[other].is_parent
    if is_parent { advice.reserved.push(@block_of(chart, family, other)) }
    if not member.is_parent { continue }
    around =
      List.filled_by(bitting.size, at => if free.has(at) { any_depth } else { only(bitting[at]) })
    if is_parent { advice.reserved.push(around) } else { advice.occupied.push(around) }
  }

  advice.reserved.retain(zone => zone.any(set => set != any_depth))
}

fn bitting_of(chart: Chart, key: Size) -> read Bitting {
  chart.slots[key].bitting else panic("seniors get their bittings first")
}
