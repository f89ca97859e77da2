// Compares the package with a slow model that works one pixel at a time, on small random trees.
import handoff {
  Kind, Landing, Margin, Member, Move, Movement, Outcome, Pixels, Point, Range, Rect, Settling,
  Tree, Turn, Wheel,
}
import random

// Positions are [x, y], and an axis is an index into one.
type Pair = [Int; 2]

type Model { members: List<Member>, offsets: Map<Text, Pair> }

fn between(edit rng: random.Rng, low: Int, high: Int) -> Int { low + rng.below(high - low + 1) }

// Most are near the origin and not tiny, or a deep member would hardly ever show.
fn random_rect(edit rng: random.Rng, longest: Int) -> Rect {
  (farthest, shortest) = if rng.below(5) == 0 { (4, 0) } else { (1, longest / 2) }
  Rect {
    x: between(edit rng, -2, farthest),
    y: between(edit rng, -2, farthest),
    width: between(edit rng, shortest, longest),
    height: between(edit rng, shortest, longest),
  }
}

fn random_range(edit rng: random.Rng) -> Range {
  low = between(edit rng, -2, 1)
  Range { min: low, max: low + between(edit rng, 0, 4) }
}

// Half of the lists are empty, and the rest may reach beyond any range.
fn random_stops(edit rng: random.Rng) -> List<Pixels> {
  var stops = List<Pixels>()
  if rng.below(2) == 0 { return stops }
  for stop in -3..=9 {
    if rng.below(4) == 0 { stops.push(stop) }
  }

  stops
}

fn random_throw(edit rng: random.Rng) -> Int {
  if rng.below(4) == 0 { 0 } else { between(edit rng, -12, 12) }
}

// Gives stops to some of the members. Their ranges grow, to leave room between the stops.
fn with_stops(edit rng: random.Rng, take members: List<Member>) -> List<Member> {
  for edit member in members {
    (member.stops_x, member.stops_y) = (random_stops(edit rng), random_stops(edit rng))
    member.is_paged = rng.below(3) == 0
    member.range_x.max += rng.below(3)
    member.range_y.max += rng.below(3)
  }

  members
}

// Turns a member's ranges and stops about zero, so that most lie below it.
fn mirrored(member: Member) -> Member {
  Member {
    ..member,
    range_x: Range { min: -member.range_x.max, max: -member.range_x.min },
    range_y: Range { min: -member.range_y.max, max: -member.range_y.min },
    stops_x: member.stops_x.reversed().map(stop => -stop),
    stops_y: member.stops_y.reversed().map(stop => -stop),
  }
}

// One side in four has no length, as a caret's width hasn't.
fn random_target(edit rng: random.Rng) -> Rect {
  Rect {
    x: between(edit rng, -2, 8),
    y: between(edit rng, -2, 8),
    width: if rng.below(4) == 0 { 0 } else { between(edit rng, 1, 5) },
    height: if rng.below(4) == 0 { 0 } else { between(edit rng, 1, 5) },
  }
}

// Some are zero, and some are larger than any frame.
fn random_margin(edit rng: random.Rng) -> Margin {
  lengths = [0, 1, 1, 2, 3, 13]
  Margin { x: lengths[rng.below(6)], y: lengths[rng.below(6)] }
}

fn random_turn(edit rng: random.Rng) -> Turn {
  if rng.below(2) == 0 { :before } else { :after }
}

fn random_member(edit rng: random.Rng, name: Str, parent: Str?) -> Member {
  kinds: List<Kind> = [:pane, :header(between(edit rng, 0, 3)), :sheet]
  Member {
    name,
    parent,
    kind: kinds[rng.below(3)],
    frame: random_rect(edit rng, 12),
    range_x: random_range(edit rng),
    range_y: random_range(edit rng),
    forward: random_turn(edit rng),
    backward: random_turn(edit rng),
  }
}

// Most members go inside the one before, so that the trees are deep.
fn random_parent(edit rng: random.Rng, earlier: [Member]) -> Text? {
  at = if rng.below(3) > 0 { earlier.size - 1 } else { between(edit rng, -1, earlier.size - 1) }
  (try earlier.get(at)).name
}

// The names are few, so that a later layout keeps some, drops some and brings some back, each
// perhaps with another parent.
fn random_layout(edit rng: random.Rng) -> List<Member> {
  var names: List<Text> = ["m0", "m1", "m2", "m3", "m4"], members = List<Member>()
  if rng.below(2) == 0 { rng.shuffle(edit names) }
  for name in names {
    if rng.below(4) == 0 { continue }
    parent = random_parent(edit rng, members)
    members.push(random_member(edit rng, name, parent))
  }

  members
}

fn random_model(edit rng: random.Rng, size: Int) -> Model {
  var model = Model { members: [], offsets: Map() }
  for number in 0..size {
    parent = random_parent(edit rng, model.members)
    member = random_member(edit rng, "m{number}", parent)
    model.offsets[member.name] = random_offset(edit rng, member)
    model.members.push(member)
  }

  model
}

fn Model.add_stops(edit self, edit rng: random.Rng) {
  @members = with_stops(edit rng, @members)
  for member in @members { @offsets[member.name] = random_offset(edit rng, member) }
}

fn random_offset(edit rng: random.Rng, member: Member) -> Pair {
  [
    between(edit rng, member.range_x.min, member.range_x.max),
    between(edit rng, member.range_y.min, member.range_y.max),
  ]
}

// How far one edge of a sheet reaches past that of a member. Now and then it's a pixel short.
fn random_overhang(edit rng: random.Rng) -> Int {
  if rng.below(10) == 0 { -1 } else { rng.below(2) }
}

// A sheet beside a member, which covers it or only just fails to.
fn random_sheet_over(edit rng: random.Rng, name: Str, below: Member) -> Member {
  (range_x, range_y) = (random_range(edit rng), random_range(edit rng))
  slide = if below.kind is :sheet { below.range_x.max } else { 0 }
  x = below.frame.x - slide + range_x.min - random_overhang(edit rng)
  width = max(below.frame.x + below.frame.width + random_overhang(edit rng) - x, 0)
  height = between(edit rng, 0, 5)
  y = below.frame.y + below.frame.height + random_overhang(edit rng) - height
  kind: Kind = if rng.below(10) == 0 { :pane } else { :sheet }
  Member { name, parent: below.parent, kind, frame: Rect { x, y, width, height }, range_x, range_y }
}

// A sheet hardly ever covers a member by chance, so this adds some that are made to fit. Most are
// listed somewhere after their member, and the rest just before it.
fn random_model_with_sheets(edit rng: random.Rng) -> Model {
  var model = random_model(edit rng, between(edit rng, 1, 3))
  for number in 0..between(edit rng, 1, 3) {
    below = rng.below(model.members.size)
    sheet = random_sheet_over(edit rng, "s{number}", model.members[below])
    at = if rng.below(10) == 0 { below } else { between(edit rng, below + 1, model.members.size) }
    model.offsets[sheet.name] = random_offset(edit rng, sheet)
    model.members.insert(at, sheet)
  }

  model
}

fn point(pair: Pair) -> Point { Point { x: pair[0], y: pair[1] } }

fn range(member: Member, axis: Int) -> Range { [member.range_x, member.range_y][axis] }

fn listed(member: Member, axis: Int) -> [Pixels] {
  if axis == 0 { member.stops_x } else { member.stops_y }
}

// Walks an offset into a member's range.
fn counted_as(member: Member, axis: Int, offset: Int) -> Int {
  var within = offset
  while within < range(member, axis).min { within += 1 }
  while within > range(member, axis).max { within -= 1 }
  within
}

// Returns all of a member's stops, lowest first. Some may be repeated.
fn stops(member: Member, axis: Int) -> List<Int> {
  if listed(member, axis).is_empty() { return [] }
  ends: List<Int> = [range(member, axis).min, range(member, axis).max]
  (ends + listed(member, axis).map(stop => counted_as(member, axis, stop))).sorted()
}

fn pixels(rect: Rect, axis: Int) -> (Int, Int) {
  if axis == 0 { (rect.x, rect.x + rect.width) } else { (rect.y, rect.y + rect.height) }
}

fn Model.tree(self) -> Tree {
  var tree = Tree.new(@members)
  for name, offset in @offsets { tree.set_offset(name, point(offset)) }
  tree
}

// Returns a member and its ancestors, outermost first.
fn Model.path(self, name: Str?) -> List<Member> {
  wanted = name else return []
  member = @members.first_where(each => each.name == wanted) else panic("no such member")
  @path(member.parent) + [member]
}

// Offers one pixel to the first member of a path, which offers it to the rest before or after
// itself.
fn Model.offer(edit self, path: [Member], axis: Int, step: Int) -> Bool {
  member = path.first() else return false
  turn = if step > 0 { member.forward } else { member.backward }
  if turn is :after and @offer(path[1..], axis, step) { return true }

  next = @offsets[member.name][axis] + step
  if range(member, axis).min <= next <= range(member, axis).max {
    @offsets[member.name][axis] = next
    return true
  }

  turn is :before and @offer(path[1..], axis, step)
}

// Returns what's left over.
fn Model.scroll(edit self, name: Str?, movement: Pair) -> Pair {
  path = @path(name)
  var left = movement
  for axis in 0..2 {
    while left[axis] != 0 and @offer(path, axis, left[axis].sign()) {
      left[axis] -= left[axis].sign()
    }
  }

  left
}

// Offers a throw a pixel at a time, until a paged member that has taken some is on a stop. Returns
// what's left over.
fn Model.carry(edit self, path: [Member], throw: Pair) -> Pair {
  var left = throw
  for axis in 0..2 {
    before = copy @offsets
    while left[axis] != 0 and @offer(path, axis, left[axis].sign()) {
      left[axis] -= left[axis].sign()
      moved = path.filter(each => @offsets[each.name][axis] != before[each.name][axis])
      if moved.any(each => each.is_paged and stops(each, axis).has(@offsets[each.name][axis])) {
        break
      }
    }
  }

  left
}

// Returns the stop that a member goes to in a new layout, if it was on one and still has any.
fn Model.next_stop(self, member: Member, axis: Int) -> Int? {
  earlier = try @members.first_where(each => each.name == member.name)
  from = @offsets[member.name][axis]
  if not stops(earlier, axis).has(from) { return none }

  nearest = try stops(member, axis).min_by(stop => ((stop - from).abs(), stop))
  if from == 0 and stops(member, axis).has(0) { return 0 }

  (old_top, new_top) = (range(earlier, axis).max, range(member, axis).max)
  if axis == 1 and member.kind is :sheet | :header(_) and from == old_top and from > 0 {
    return new_top
  }

  var old_list = copy listed(earlier, axis), new_list = copy listed(member, axis)
  if old_top <= 0 and new_top <= 0 {
    old_list.reverse()
    new_list.reverse()
  }

  place = old_list.find_where(stop => counted_as(earlier, axis, stop) == from)
  if place is some(at) and at < new_list.size { return counted_as(member, axis, new_list[at]) }
  nearest
}

// Carries each offset over, and returns the changes to members that were there before.
fn Model.update(edit self, members: [Member]) -> List<Move> {
  var offsets = Map<Text, Pair>(), moves = List<Move>()
  for member in members {
    var to: Pair = @offsets.get(member.name) else [0, 0]
    for axis in 0..2 {
      to[axis] = @next_stop(member, axis) else counted_as(member, axis, to[axis])
    }

    offsets[member.name] = to
    if @offsets.get(member.name) is some(from) and from != to {
      moves.push(Move { member: member.name, from: point(from), to: point(to) })
    }
  }

  self = Model { members, offsets }
  moves
}

// Returns the pixels that a member covers in its parent's content.
fn Model.cover(self, member: Member, axis: Int) -> (Int, Int) {
  (start, end) = pixels(member.frame, axis)
  (if member.kind is :sheet { start - @offsets[member.name][axis] } else { start }, end)
}

// Follows a pixel of the last member's content out to the screen, unless something cuts it off.
// A caret is the line just before its pixel, so it also shows on a far edge.
fn Model.on_screen(self, path: [Member], axis: Int, pixel: Int, is_caret: Bool = false) -> Int? {
  member = path.last() else return pixel
  outside = pixels(member.frame, axis).0 + pixel - @offsets[member.name][axis]
  (start, end) = @cover(member, axis)
  if not (start <= outside < end or (is_caret and start <= outside == end)) { return none }
  if member.kind is :header(bar) and axis == 1 and outside < start + bar { return none }
  @on_screen(path[..path.size - 1], axis, outside, is_caret)
}

// Paints each child of `parent` and then what's in it, and returns the last that colored the pixel.
fn Model.painted_at(self, parent: Str?, pointer: Pair) -> Text? {
  path = @path(parent)
  var top: Text? = none
  for member in @members.filter(each => each.parent == parent) {
    var is_hit = [false, false]
    for axis in 0..2 {
      (start, end) = @cover(member, axis)
      for pixel in start..end {
        if @on_screen(path, axis, pixel) == pointer[axis] { is_hit[axis] = true }
      }
    }

    if is_hit == [true, true] { top = member.name }
    if @painted_at(member.name, pointer) is some(inner) { top = inner }
  }

  top
}

fn Model.path_at(self, pointer: Pair) -> List<Member> { @path(@painted_at(none, pointer)) }

// Returns the sheets that cover a member.
fn Model.sheets_over(self, member: Member) -> List<Member> {
  at = @members.find(member) else panic("no such member")
  @members[at + 1..].filter(
    each => each.kind is :sheet and each.parent == member.parent and spans(each, member)
  )
}

fn spans(sheet: Member, member: Member) -> Bool {
  (left, right) = pixels(sheet.frame, 0)
  (start, end) = pixels(member.frame, 0)
  for sheet_x in sheet.range_x.min..=sheet.range_x.max {
    for member_x in member.range_x.min..=member.range_x.max {
      edge = if member.kind is :sheet { start - member_x } else { start }
      if left - sheet_x > edge or right < end { return false }
    }
  }

  pixels(sheet.frame, 1).1 >= pixels(member.frame, 1).1
}

// Whether a row of the last member's content is behind a sheet that covers any member of the path.
// A caret still shows on a sheet's top edge.
fn Model.is_behind_sheet(self, path: [Member], row: Int, is_caret: Bool) -> Bool {
  var y = row
  for member in reverse path {
    y += member.frame.y - @offsets[member.name][1]
    for sheet in @sheets_over(member) {
      top = @cover(sheet, 1).0
      if y > top or (y == top and not is_caret) { return true }
    }
  }

  false
}

// Counts the target's pixels that show along one axis. A caret counts as one.
fn Model.shown(self, path: [Member], axis: Int, target: Rect) -> Int {
  (start, end) = pixels(target, axis)
  is_caret = start == end
  var count = 0
  for pixel in start..max(end, start + 1) {
    if @on_screen(path, axis, pixel, is_caret) is none { continue }
    if axis == 0 or not @is_behind_sheet(path, pixel, is_caret) { count += 1 }
  }

  count
}

// Returns the members that a reveal may move along an axis, in the order that it chooses their
// offsets: the sheets that cover the holders, and then the holders from the inside out.
fn Model.movers(self, path: [Member], axis: Int) -> List<Member> {
  (if axis == 1 { @sheets_over_path(path) } else { [] }) + path.reversed()
}

fn Model.sheets_over_path(self, path: [Member]) -> List<Member> {
  @members.filter(each => path.any(holder => @sheets_over(holder).has(each)))
}

// Returns the offsets that count for a reveal, which never lowers a covering sheet to below zero.
fn Model.options(self, path: [Member], member: Member, axis: Int) -> List<Int> {
  (from, is_holder) = (@offsets[member.name][axis], path.any(each => each.name == member.name))
  var options = List<Int>()
  for offset in range(member, axis).min..=range(member, axis).max {
    if is_holder or offset >= from or offset >= 0 { options.push(offset) }
  }

  options
}

// Tries every combination of offsets for the members that are free to move.
fn most_shown(edit model: Model, path: [Member], free: [Member], axis: Int, target: Rect) -> Int {
  member = free.first() else return model.shown(path, axis, target)
  (from, options) = (model.offsets[member.name][axis], model.options(path, member, axis))
  var most = 0
  for offset in options {
    model.offsets[member.name][axis] = offset
    most = max(most, most_shown(edit model, path, free[1..], axis, target))
  }

  model.offsets[member.name][axis] = from
  most
}

fn Model.best(self, path: [Member], axis: Int, target: Rect) -> Int {
  var trial = copy self
  most_shown(edit trial, path, @movers(path, axis), axis, target)
}

fn Model.is_whole(self, path: [Member], target: Rect) -> Bool {
  @shown(path, 0, target) == max(target.width, 1)
    and @shown(path, 1, target) == max(target.height, 1)
}

// A rectangle with the same pixels along both axes.
fn square(start: Int, length: Int) -> Rect {
  Rect { x: start, y: start, width: length, height: length }
}

// Tries each margin from the largest down, until the holders can show at once all of the pixels
// that they can show one at a time. Returns what they're to show along the axis.
fn Model.with_margin(self, path: [Member], axis: Int, target: Rect, margin: Int) -> Rect {
  if margin == 0 { return target }

  (start, end) = pixels(target, axis)
  var trial = copy self, rest = List<Int>()
  for pixel in start - margin..end + margin {
    if most_shown(edit trial, path, path, axis, square(pixel, 1)) == 1 { rest.push(pixel) }
  }

  for tried in reverse 1..=margin {
    rest.retain(pixel => start - tried <= pixel < end + tried)
    if rest.is_empty() { break }
    goal = square(rest[0], rest[rest.size - 1] + 1 - rest[0])
    if most_shown(edit trial, path, path, axis, goal) == rest.size { return goal }
  }

  target
}

// Gives each member in turn the nearest offset from which the rest can still show the most, or the
// nearest such stop if it has to move. A covering sheet whose stops are all too high goes to zero.
// The margin counts only once the sheets are in place. Returns the moves that the package should
// report.
fn Model.reveal(edit self, name: Str, target: Rect, margin: Margin = Margin {}) -> List<Move> {
  path = @path(name)
  var most = [@best(path, 0, target), @best(path, 1, target)]
  if most.has(0) or @is_whole(path, target) { return [] }

  before = copy @offsets
  for axis in 0..2 {
    movers = @movers(path, axis)
    var goal = target
    for turn, member in movers {
      if member.name == name {
        goal = @with_margin(path, axis, target, [margin.x, margin.y][axis])
        var trial = copy self
        if goal != target { most[axis] = most_shown(edit trial, path, path, axis, goal) }
      }

      var choices = List<Int>()
      for offset in @options(path, member, axis) {
        var trial = copy self
        trial.offsets[member.name][axis] = offset
        if most_shown(edit trial, path, movers[turn + 1..], axis, goal) == most[axis] {
          choices.push(offset)
        }
      }

      from = @offsets[member.name][axis]
      var on_stops = choices.filter(to => stops(member, axis).has(to))
      if on_stops.is_empty() and not path.has(member) and not stops(member, axis).is_empty() {
        on_stops = [0]
      }

      if not choices.has(from) and not on_stops.is_empty() { choices = on_stops }

      @offsets[member.name][axis] = choices.min_by(to => (to - from).abs()) else panic("no choice")
    }
  }

  @moves_since(before, path.reversed() + @sheets_over_path(path))
}

fn Model.moves_since(self, before: Map<Text, Pair>, members: [Member]) -> List<Move> {
  var moves = List<Move>()
  for member in members {
    (from, to) = (point(before[member.name]), point(@offsets[member.name]))
    if from != to { moves.push(Move { member: member.name, from, to }) }
  }

  moves
}

// Makes the moves, each of which has to be a real change.
fn Model.follow(edit self, moves: [Move]) {
  for move in moves {
    expect move.from == point(@offsets[move.member]) and move.to != move.from
    @offsets[move.member] = [move.to.x, move.to.y]
  }
}

// Shares a movement from the innermost member of a gesture's path that's still there, and returns
// the outcome that the package should give.
fn Model.drag(edit self, gesture: [Member], movement: Pair) -> Outcome {
  name = gesture.last_where(member => @offsets.has(member.name))?.name
  before = copy @offsets
  left = @scroll(name, movement)
  Outcome {
    moves: @moves_since(before, @path(name).reversed()),
    consumed: Movement { x: movement[0] - left[0], y: movement[1] - left[1] },
    leftover: Movement { x: left[0], y: left[1] },
  }
}

// Shares a throw, and then moves each member to the best of all its stops. Returns the answer that
// the package should give.
fn Model.let_go(edit self, gesture: [Member], throw: Pair) -> Landing {
  name = gesture.last_where(member => @offsets.has(member.name))?.name
  (path, before) = (@path(name), copy @offsets)
  left = @carry(path, throw)
  var settling = [0, 0]
  for member in path {
    for axis in 0..2 {
      (from, carried) = (before[member.name][axis], @offsets[member.name][axis])
      felt = if carried == from { 0 } else { throw[axis] }
      choices = stops(member, axis).filter(stop => (stop - from) * felt >= 0)
      rest = choices.min_by(stop => ((stop - carried).abs(), if felt > 0 { -stop } else { stop }))
        else continue
      settling[axis] += rest - carried
      @offsets[member.name][axis] = rest
    }
  }

  Landing {
    moves: @moves_since(before, path.reversed()),
    consumed: Movement { x: throw[0] - left[0], y: throw[1] - left[1] },
    leftover: Movement { x: left[0], y: left[1] },
    settling: Settling { x: settling[0], y: settling[1] },
  }
}

fn Model.matches(self, tree: Tree) -> Bool {
  @offsets.all((name, offset) => tree.offset(name) == point(offset))
}

test "wheel events go where the model sends them, pixel by pixel" (seed: u64) {
  var rng = random.new(seed)
  var model = random_model(edit rng, 6), tree = model.tree(), wheel = Wheel.new(pause: 3ms)
  var time = 0ms, began_on: Text? = none
  for event in 0..12 {
    gap = between(edit rng, 0, 4)
    time += gap * 1ms
    pointer = [between(edit rng, -1, 9), between(edit rng, -1, 9)]
    movement = [between(edit rng, -9, 9), between(edit rng, -9, 9)]
    if event == 0 or gap >= 3 { began_on = model.painted_at(none, pointer) }

    var reported = copy model
    left = model.scroll(began_on, movement)
    outcome =
      wheel.scroll(edit tree, point(pointer), Movement { x: movement[0], y: movement[1] }, time)
    reported.follow(outcome.moves)
    expect model.matches(tree) and reported.matches(tree)
    expect outcome.leftover == Movement { x: left[0], y: left[1] }
    expect outcome.consumed == Movement { x: movement[0] - left[0], y: movement[1] - left[1] }
  }
}

test "a movement is shared as in the model, however deep it starts" (seed: u64) {
  var rng = random.new(seed)
  var model = random_model(edit rng, 6), tree = model.tree()
  for member in copy model.members {
    movement = [between(edit rng, -9, 9), between(edit rng, -9, 9)]
    left = model.scroll(member.name, movement)
    outcome = tree.scroll(member.name, Movement { x: movement[0], y: movement[1] })
    expect model.matches(tree) and outcome.leftover == Movement { x: left[0], y: left[1] }
  }
}

test "a reveal shows as much as any offsets would, and moves only if that shows more" (seed: u64) {
  var rng = random.new(seed)
  var model = if each(false, true) {
    random_model_with_sheets(edit rng)
  } else {
    random_model(edit rng, 4)
  }

  if each(false, true) { model.add_stops(edit rng) }
  var tree = model.tree()
  for member in copy model.members {
    target = random_target(edit rng)
    path = model.path(member.name)
    most = model.best(path, 0, target) * model.best(path, 1, target)
    before = model.shown(path, 0, target) * model.shown(path, 1, target)

    plan = tree.plan_reveal(member.name, target)
    expect tree.reveal(member.name, target) == plan
    model.follow(plan.moves)
    expect model.matches(tree)
    expect model.shown(path, 0, target) * model.shown(path, 1, target) == most
    expect plan.moves.is_empty() == (before == most)
    expect (plan.visibility is :whole) == (most == max(target.width, 1) * max(target.height, 1))
    expect (plan.visibility is :hidden) == (most == 0)
    expect tree.plan_reveal(member.name, target).moves.is_empty()
  }
}

test "a reveal moves each member as little as the model does" (seed: u64) {
  var rng = random.new(seed)
  var model = if each(false, true) {
    random_model_with_sheets(edit rng)
  } else {
    random_model(edit rng, 4)
  }

  if each(false, true) { model.add_stops(edit rng) }
  var tree = model.tree()
  for _ in 0..8 {
    name = model.members[rng.below(model.members.size)].name
    target = random_target(edit rng)
    expect tree.reveal(name, target).moves == model.reveal(name, target)
    expect model.matches(tree)
  }
}

// Few of the targets above are both in reach and behind a sheet. These are drawn until one is.
test "a reveal lowers each sheet as little as the model does" (seed: u64) {
  var rng = random.new(seed)
  has_stops = each(false, true)
  for _ in 0..100 {
    var model = random_model_with_sheets(edit rng)
    if has_stops { model.add_stops(edit rng) }
    name = model.members[rng.below(model.members.size)].name
    target = random_target(edit rng)
    path = model.path(name)
    if model.best(path, 0, target) == 0 { continue }

    var trial = copy model
    if most_shown(edit trial, path, path, 1, target) == model.best(path, 1, target) { continue }

    var tree = model.tree()
    expect tree.reveal(name, target).moves == model.reveal(name, target)
    expect model.matches(tree)
    return
  }
}

// Every sheet here can go below zero, and has stops half of the time.
test "a reveal stops a sheet at zero as the model does" (seed: u64) {
  var rng = random.new(seed)
  for _ in 0..10 {
    var model = random_model_with_sheets(edit rng)
    for edit member in model.members {
      if member.kind is :sheet { member.range_y.min = -2 }
    }

    model.add_stops(edit rng)
    name = model.members[rng.below(model.members.size)].name
    target = random_target(edit rng)
    var tree = model.tree()
    moves = tree.reveal(name, target).moves
    for move in moves {
      expect model.path(name).any(holder => holder.name == move.member) or move.to.y >= 0
    }

    expect moves == model.reveal(name, target) and model.matches(tree)
  }
}

// Most targets are out of reach, so these are drawn until one isn't.
test "a reveal leaves the margin that the model does" (seed: u64) {
  var rng = random.new(seed)
  (has_sheets, has_stops) = (each(false, true), each(false, true))
  for _ in 0..100 {
    var model = if has_sheets {
      random_model_with_sheets(edit rng)
    } else {
      random_model(edit rng, 3)
    }

    if has_stops { model.add_stops(edit rng) }
    name = model.members[rng.below(model.members.size)].name
    (target, margin) = (random_target(edit rng), random_margin(edit rng))

    var tree = model.tree()
    plan = tree.reveal(name, target, margin)
    expect plan.moves == model.reveal(name, target, margin) and model.matches(tree)
    if plan.visibility is not :hidden { return }
  }
}

test "a margin changes neither how much of a rectangle shows, nor where a sheet goes" (seed: u64) {
  var rng = random.new(seed)
  var model = random_model_with_sheets(edit rng)
  if each(false, true) { model.add_stops(edit rng) }
  var tree = model.tree()
  for _ in 0..20 {
    name = model.members[rng.below(model.members.size)].name
    (path, target) = (model.path(name), random_target(edit rng))
    bare_plan = tree.plan_reveal(name, target)
    plan = tree.reveal(name, target, random_margin(edit rng))

    var bare = copy model
    bare.follow(bare_plan.moves)
    model.follow(plan.moves)
    expect plan.visibility == bare_plan.visibility
    for axis in 0..2 {
      expect model.shown(path, axis, target) == bare.shown(path, axis, target)
    }

    for sheet in model.sheets_over_path(path) {
      expect model.offsets[sheet.name] == bare.offsets[sheet.name]
    }
  }
}

test "letting go brings each member to rest where the model does" (seed: u64) {
  var rng = random.new(seed)
  var model = random_model(edit rng, 6)
  for member in copy model.members {
    model.add_stops(edit rng)
    var tree = model.tree()
    amounts = [random_throw(edit rng), random_throw(edit rng)]
    throw = Movement { x: amounts[0], y: amounts[1] }
    landing = model.let_go([member], amounts)
    expect tree.plan_let_go_of(member.name, throw) == landing
    expect tree.let_go_of(member.name, throw) == landing
    expect model.matches(tree)
  }
}

test "an update keeps members on their stops as the model does" (seed: u64) {
  var rng = random.new(seed)
  var model = random_model(edit rng, 5)
  model.add_stops(edit rng)
  var tree = model.tree()
  for _ in 0..4 {
    members = with_stops(edit rng, random_layout(edit rng))
    expect tree.update(members) == model.update(members)
    expect model.matches(tree)
  }
}

// Few of the members above are on a stop. This one starts from each of its own.
test "an update takes a member from any stop to where the model does" (seed: u64) {
  var rng = random.new(seed)
  is_mirrored = each(false, true)
  for _ in 0..10 {
    var layouts = List.filled_by(2, _ => random_member(edit rng, "m", none))
    layouts = with_stops(edit rng, layouts)
    if is_mirrored { layouts = layouts.map(mirrored) }
    for axis in 0..2 {
      for stop in stops(layouts[0], axis) {
        var offset = random_offset(edit rng, layouts[0])
        offset[axis] = stop
        var model = Model { members: [layouts[0]], offsets: Map.of_pairs([("m", offset)]) }
        var tree = model.tree()
        expect tree.update(layouts[1..]) == model.update(layouts[1..])
        expect model.matches(tree)
      }
    }
  }
}

type Step =
  | turn_wheel
  | pause
  | end_burst
  | touch(Finger)
  | drag(Finger)
  | let_go(Finger)
  | let_go_of_wheel
  | update
  | bad_update
  | set_offset
  | reveal

type Finger = first | second

test "a wheel and two fingers keep their members through updates and other calls" (
  seed: u64,
  steps: List<Step>,
) {
  var rng = random.new(seed)
  var model = random_model(edit rng, 5)
  has_stops = each(false, true)
  if has_stops { model.add_stops(edit rng) }
  var tree = model.tree(), wheel = Wheel.new(pause: 3ms)
  var time = 0ms, grips = [tree.grab(Point { x: 2, y: 2 }), tree.grab(Point { x: 5, y: 5 })]

  // The model keeps each gesture as the path that it began on. The latest burst can still be let
  // go of after a pause.
  var burst: List<Member>? = none, latest_burst = List<Member>()
  var touches = [model.path_at([2, 2]), model.path_at([5, 5])]

  for step in steps {
    pointer = [between(edit rng, -1, 9), between(edit rng, -1, 9)]
    amounts = [between(edit rng, -9, 9), between(edit rng, -9, 9)]
    movement = Movement { x: amounts[0], y: amounts[1] }
    match step {
      :turn_wheel => {
        time += 2ms
        gesture = burst else model.path_at(pointer)
        expect wheel.scroll(edit tree, point(pointer), movement, time)
          == model.drag(gesture, amounts)
        (burst, latest_burst) = (gesture, gesture)
      }
      :pause => {
        time += 1ms
        burst = none
      }
      :end_burst => {
        wheel.end_burst()
        (burst, latest_burst) = (none, [])
      }
      :touch(finger) => {
        grips[Int(finger)] = tree.grab(point(pointer))
        touches[Int(finger)] = model.path_at(pointer)
        expect grips[Int(finger)].member() == model.painted_at(none, pointer)
      }
      :drag(finger) =>
        expect tree.drag(grips[Int(finger)], movement) == model.drag(touches[Int(finger)], amounts)
      :let_go(finger) => {
        landing = model.let_go(touches[Int(finger)], amounts)
        expect tree.plan_let_go(grips[Int(finger)], movement) == landing
        expect tree.let_go(grips[Int(finger)], movement) == landing
      }
      :let_go_of_wheel => {
        landing = model.let_go(latest_burst, amounts)
        expect wheel.plan_let_go(tree, movement) == landing
        expect wheel.let_go(edit tree, movement) == landing
        (burst, latest_burst) = (none, [])
      }
      :update => {
        var members = random_layout(edit rng)
        if has_stops { members = with_stops(edit rng, members) }
        expect tree.update(members) == model.update(members)
      }
      :bad_update => {
        members = random_layout(edit rng) + [random_member(edit rng, "stray", "nobody")]
        expect tree.update(members) fails :parent_not_listed("stray")
      }
      :set_offset => if rng.choice(model.members) is some(member) {
        offset = [between(edit rng, -2, 3), between(edit rng, -2, 3)]
        if [0, 1].all(axis => range(member, axis).min <= offset[axis] <= range(member, axis).max) {
          tree.set_offset(member.name, point(offset))
          model.offsets[member.name] = offset
        } else {
          expect tree.set_offset(member.name, point(offset)) fails :out_of_range(_)
        }
      }
      :reveal => if rng.choice(model.members) is some(member) {
        model.follow(tree.reveal(member.name, random_target(edit rng)).moves)
      }
    }

    expect model.matches(tree)
  }
}
