// The hardware: which keys can be cut, and which keys turn a cylinder.

// Makers number a dozen depths or fewer. With at most 64, the search holds a set of them in a word.
pub type Depth = Int where 0 <= it <= 63

// A key's cut at each position.
pub type Bitting = List<Depth>

// The depths that a lock accepts at each position.
pub type Cylinder = List<List<Depth>>

// The depths that are available at each position, and how far apart neighboring cuts may be.
pub data Keyway { depths: List<List<Depth>>, max_step: Size }
  where not depths.is_empty(), "there has to be at least one position"

pub fn Keyway.positions(self) -> Size { @depths.size }

pub fn Keyway.allows_step(self, from: Depth, to: Depth) -> Bool { (from - to).abs() <= @max_step }

pub fn Keyway.can_cut(self, bitting: [Depth]) -> Bool {
  claim result
    == (bitting.size == @depths.size
      and (every at, cut in bitting { @depths[at].has(cut) })
      and every at in 1..bitting.size { -@max_step <= bitting[at] - bitting[at - 1] <= @max_step })

  if bitting.size != @positions() { return false }
  for at, cut in bitting {
    if not @depths[at].has(cut) { return false }
    if at > 0 and not @allows_step(bitting[at - 1], cut) { return false }
  }

  true
}

pub fn turns(bitting: [Depth], cylinder: [List<Depth>]) -> Bool {
  claim result
    == (bitting.size == cylinder.size and every at, cut in bitting { cylinder[at].has(cut) })

  if bitting.size != cylinder.size { return false }
  for at, cut in bitting {
    if not cylinder[at].has(cut) { return false }
  }

  true
}

// A higher number is a deeper cut, and a file only deepens.
pub fn can_be_filed(from: [Depth], into: [Depth]) -> Bool {
  claim result == is_fileable(from, into)

  from.size == into.size and every at, cut in from { cut <= into[at] }
}

// `into` has no cut that's shallower than the same cut of `from`.
pub spec fn is_fileable(from: [Depth], into: [Depth]) -> Bool {
  from.size == into.size and not any at, cut in into { cut < from[at] }
}

// Returns the cylinder that accepts these keys' cuts and no others. Every cylinder that they all
// turn accepts at least as much, so there's never a reason to pin a lock in another way.
pub fn pin_for(bittings: [Bitting], positions: Size) -> Cylinder {
  require bittings.all(bitting => bitting.size == positions)
  claim every bitting in bittings { turns(bitting, result) }
  claim result.size == positions
  claim every at, depths in result {
    every depth in depths {
      any bitting in bittings { bitting[at] == depth }
    }
  }

  List.filled_by(positions, at => depths_at(bittings, at))
}

fn depths_at(bittings: [Bitting], at: Size) -> List<Depth> {
  require bittings.all(bitting => at < bitting.size)
  claim every bitting in bittings { result.has(bitting[at]) }
  claim every depth in result {
    any bitting in bittings { bitting[at] == depth }
  }

  var depths = List<Depth>()
  for bitting in bittings { depths.push_unique(bitting[at]) }

  depths.sorted()
}

// Reads a digit for each cut, as in "3517", or numbers with dots between them, as in "3.10.1.7".
// A dot may also come last, which tells the single cut "10." from the two cuts "10".
pub fn parse_bitting(text: Str) -> Bitting? {
  if text.is_empty() { return none }
  var bitting = List<Depth>()
  if text.has('.') {
    for number in text.trim_suffix(".").split('.') { bitting.push(try parse_depth(number)) }
  } else {
    for digit in text.bytes { bitting.push(try Depth.of(try digit.to_digit(10))) }
  }

  bitting
}

// Reads depths and ranges of them, as in "0-9" or "1,3,5-7".
pub fn parse_depths(text: Str) -> List<Depth>? {
  var depths = List<Depth>()
  for item in text.split(',') {
    (first, last) = item.cut('-')
    low = try parse_depth(first)
    high = try parse_depth(last else first)
    if low > high { return none }
    for depth in low..=high { depths.push_unique(depth) }
  }

  depths.sorted()
}

fn parse_depth(text: Str) -> Depth? { Depth.of(try text.parse_digits(10)) }

pub fn bitting_text(bitting: [Depth]) -> Text {
  cuts = bitting.map(cut => "{cut}")
  if bitting.all(cut => cut <= 9) { return cuts.join("") }
  if cuts.size == 1 { "{cuts[0]}." } else { cuts.join(".") }
}

// Writes each position's depths, as in "1,3 5 0,2,4". A dash is a position that accepts nothing.
pub fn depths_text(positions: [List<Depth>]) -> Text {
  positions
    .map(depths => if depths.is_empty() { "-" } else { depths.map(depth => "{depth}").join(",") })
    .join(" ")
}
