// Draws the small random trees, rectangles and margins that the package and the model are given.
import handoff { Kind, Margin, Member, Pixels, Range, Rect, Turn }
import random
import ./model { Model, Pair }

pub fn between(edit rng: random.Rng, low: Int, high: Int) -> Int { low + rng.below(high - low + 1) }

pub fn random_pair(edit rng: random.Rng, low: Int, high: Int) -> Pair {
  [between(edit rng, low, high), between(edit rng, low, high)]
}

// Most are near the origin and not tiny, or a deep member would hardly ever show.
fn random_rect(edit rng: random.Rng, longest: Int) -> Rect {
  (farthest, shortest) = if rng.below(5) == 0 { (4, 0) } else { (1, longest / 2) }
  Rect {
    x: between(edit rng, -2, farthest),
    y: between(edit rng, -2, farthest),
    width: between(edit rng, shortest, longest),
    height: between(edit rng, shortest, longest),
  }
}

fn random_range(edit rng: random.Rng) -> Range {
  low = between(edit rng, -2, 1)
  Range { min: low, max: low + between(edit rng, 0, 4) }
}

// Half of the lists are empty, and the rest may reach beyond any range.
fn random_stops(edit rng: random.Rng) -> List<Pixels> {
  var stops = List<Pixels>()
  if rng.below(2) == 0 { return stops }
  for stop in -3..=9 {
    if rng.below(4) == 0 { stops.push(stop) }
  }

  stops
}

pub fn random_throw(edit rng: random.Rng) -> Int {
  if rng.below(4) == 0 { 0 } else { between(edit rng, -12, 12) }
}

// Gives stops to some of the members. Their ranges grow, to leave room between the stops.
pub fn with_stops(edit rng: random.Rng, take members: List<Member>) -> List<Member> {
  for edit member in members {
    (member.stops_x, member.stops_y) = (random_stops(edit rng), random_stops(edit rng))
    member.is_paged = rng.below(3) == 0
    member.range_x.max += rng.below(3)
    member.range_y.max += rng.below(3)
  }

  members
}

// Turns a member's ranges and stops about zero, so that most lie below it.
pub fn mirrored(member: Member) -> Member {
  Member {
    ..member,
    range_x: Range { min: -member.range_x.max, max: -member.range_x.min },
    range_y: Range { min: -member.range_y.max, max: -member.range_y.min },
    stops_x: member.stops_x.reversed().map(stop => -stop),
    stops_y: member.stops_y.reversed().map(stop => -stop),
  }
}

// One side in four has no length, as a caret's width hasn't.
pub fn random_target(edit rng: random.Rng) -> Rect {
  Rect {
    x: between(edit rng, -2, 8),
    y: between(edit rng, -2, 8),
    width: if rng.below(4) == 0 { 0 } else { between(edit rng, 1, 5) },
    height: if rng.below(4) == 0 { 0 } else { between(edit rng, 1, 5) },
  }
}

// Some are zero, and some are larger than any frame.
pub fn random_margin(edit rng: random.Rng) -> Margin {
  lengths = [0, 1, 1, 2, 3, 13]
  Margin { x: lengths[rng.below(6)], y: lengths[rng.below(6)] }
}

fn random_turn(edit rng: random.Rng) -> Turn {
  if rng.below(2) == 0 { :before } else { :after }
}

pub fn random_member(edit rng: random.Rng, name: Str, parent: Str?) -> Member {
  kinds: List<Kind> = [:pane, :header(between(edit rng, 0, 3)), :sheet]
  Member {
    name,
    parent,
    kind: kinds[rng.below(3)],
    frame: random_rect(edit rng, 12),
    range_x: random_range(edit rng),
    range_y: random_range(edit rng),
    forward: random_turn(edit rng),
    backward: random_turn(edit rng),
  }
}

// Most members go inside the one before, so that the trees are deep.
fn random_parent(edit rng: random.Rng, earlier: [Member]) -> Text? {
  at = if rng.below(3) > 0 { earlier.size - 1 } else { between(edit rng, -1, earlier.size - 1) }
  (try earlier.get(at)).name
}

// The names are few, so that a later layout keeps some, drops some and brings some back, each
// perhaps with another parent.
pub fn random_layout(edit rng: random.Rng) -> List<Member> {
  var names: List<Text> = ["m0", "m1", "m2", "m3", "m4"], members = List<Member>()
  if rng.below(2) == 0 { rng.shuffle(edit names) }
  for name in names {
    if rng.below(4) == 0 { continue }
    parent = random_parent(edit rng, members)
    members.push(random_member(edit rng, name, parent))
  }

  members
}

pub fn random_model(edit rng: random.Rng, size: Int) -> Model {
  var model = Model { members: [], offsets: Map() }
  for number in 0..size {
    parent = random_parent(edit rng, model.members)
    member = random_member(edit rng, "m{number}", parent)
    model.offsets[member.name] = random_offset(edit rng, member)
    model.members.push(member)
  }

  model
}

pub fn add_stops(edit rng: random.Rng, edit model: Model) {
  model.members = with_stops(edit rng, model.members)
  for member in model.members { model.offsets[member.name] = random_offset(edit rng, member) }
}

pub fn random_offset(edit rng: random.Rng, member: Member) -> Pair {
  [
    between(edit rng, member.range_x.min, member.range_x.max),
    between(edit rng, member.range_y.min, member.range_y.max),
  ]
}

// How far one edge of a sheet reaches past that of a member. Now and then it's a pixel short.
fn random_overhang(edit rng: random.Rng) -> Int {
  if rng.below(10) == 0 { -1 } else { rng.below(2) }
}

// A sheet beside a member, which covers it or only just fails to.
fn random_sheet_over(edit rng: random.Rng, name: Str, below: Member) -> Member {
  (range_x, range_y) = (random_range(edit rng), random_range(edit rng))
  slide = if below.kind is :sheet { below.range_x.max } else { 0 }
  x = below.frame.x - slide + range_x.min - random_overhang(edit rng)
  width = max(below.frame.x + below.frame.width + random_overhang(edit rng) - x, 0)
  height = between(edit rng, 0, 5)
  y = below.frame.y + below.frame.height + random_overhang(edit rng) - height
  kind: Kind = if rng.below(10) == 0 { :pane } else { :sheet }
  Member { name, parent: below.parent, kind, frame: Rect { x, y, width, height }, range_x, range_y }
}

// A sheet hardly ever covers a member by chance, so this adds some that are made to fit. Most are
// listed somewhere after their member, and the rest just before it.
pub fn random_model_with_sheets(edit rng: random.Rng) -> Model {
  var model = random_model(edit rng, between(edit rng, 1, 3))
  for number in 0..between(edit rng, 1, 3) {
    below = rng.below(model.members.size)
    sheet = random_sheet_over(edit rng, "s{number}", model.members[below])
    at = if rng.below(10) == 0 { below } else { between(edit rng, below + 1, model.members.size) }
    model.offsets[sheet.name] = random_offset(edit rng, sheet)
    model.members.insert(at, sheet)
  }

  model
}

// A tree to reveal things in. One that has no sheets made to fit has `size` members.
pub fn random_scene(
  edit rng: random.Rng,
  has_sheets: Bool,
  has_stops: Bool,
  size: Int = 4,
) -> Model {
  var model = if has_sheets {
    random_model_with_sheets(edit rng)
  } else {
    random_model(edit rng, size)
  }

  if has_stops { add_stops(edit rng, edit model) }
  model
}

// Returns the name of one of the members, and a rectangle in its content.
pub fn random_reveal(edit rng: random.Rng, model: Model) -> (Text, Rect) {
  name = model.members[rng.below(model.members.size)].name
  (name, random_target(edit rng))
}
