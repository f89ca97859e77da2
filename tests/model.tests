// A slow model of the package, which works one pixel at a time. It shares no logic with the
// package, so that one slip can't change both. comparing.tests runs the two side by side.
import handoff {
  Landing, Margin, Member, Move, Movement, Outcome, Pixels, Point, Range, Rect, Settling,
}

// Positions are [x, y], and an axis is an index into one.
pub type Pair = [Int; 2]

pub data Model { members: List<Member>, offsets: Map<Text, Pair> }

pub fn point(pair: Pair) -> Point { Point { x: pair[0], y: pair[1] } }

pub fn movement_of(pair: Pair) -> Movement { Movement { x: pair[0], y: pair[1] } }

pub fn range(member: Member, axis: Int) -> Range { [member.range_x, member.range_y][axis] }

fn listed(member: Member, axis: Int) -> [Pixels] {
  if axis == 0 { member.stops_x } else { member.stops_y }
}

// Walks an offset into a member's range.
fn counted_as(member: Member, axis: Int, offset: Int) -> Int {
  var within = offset
  while within < range(member, axis).min { within += 1 }
  while within > range(member, axis).max { within -= 1 }
  within
}

// Returns all of a member's stops, lowest first. Some may be repeated.
pub fn stops(member: Member, axis: Int) -> List<Int> {
  if listed(member, axis).is_empty() { return [] }
  ends: List<Int> = [range(member, axis).min, range(member, axis).max]
  (ends + listed(member, axis).map(stop => counted_as(member, axis, stop))).sorted()
}

fn pixels(rect: Rect, axis: Int) -> (Int, Int) {
  if axis == 0 { (rect.x, rect.x + rect.width) } else { (rect.y, rect.y + rect.height) }
}

// Returns a member and its ancestors, outermost first.
pub fn Model.path(self, name: Str?) -> List<Member> {
  wanted = name else return []
  member = @members.first_where(each => each.name == wanted) else panic("no such member")
  @path(member.parent) + [member]
}

// Offers one pixel to the first member of a path, which offers it to the rest before or after
// itself.
fn Model.offer(edit self, path: [Member], axis: Int, step: Int) -> Bool {
  member = path.first() else return false
  turn = if step > 0 { member.forward } else { member.backward }
  if turn is :after and @offer(path[1..], axis, step) { return true }

  next = @offsets[member.name][axis] + step
  if range(member, axis).min <= next <= range(member, axis).max {
    @offsets[member.name][axis] = next
    return true
  }

  turn is :before and @offer(path[1..], axis, step)
}

// Returns what's left over.
fn Model.scroll(edit self, name: Str?, movement: Pair) -> Pair {
  path = @path(name)
  var left = movement
  for axis in 0..2 {
    while left[axis] != 0 and @offer(path, axis, left[axis].sign()) {
      left[axis] -= left[axis].sign()
    }
  }

  left
}

// Offers a throw a pixel at a time, until a paged member that has taken some is on a stop. Returns
// what's left over.
fn Model.carry(edit self, path: [Member], throw: Pair) -> Pair {
  var left = throw
  for axis in 0..2 {
    before = copy @offsets
    while left[axis] != 0 and @offer(path, axis, left[axis].sign()) {
      left[axis] -= left[axis].sign()
      moved = path.filter(each => @offsets[each.name][axis] != before[each.name][axis])
      if moved.any(each => each.is_paged and stops(each, axis).has(@offsets[each.name][axis])) {
        break
      }
    }
  }

  left
}

// Returns the stop that a member goes to in a new layout, if it was on one and still has any.
fn Model.next_stop(self, member: Member, axis: Int) -> Int? {
  earlier = try @members.first_where(each => each.name == member.name)
  from = @offsets[member.name][axis]
  if not stops(earlier, axis).has(from) { return none }

  nearest = try stops(member, axis).min_by(stop => ((stop - from).abs(), stop))
  if from == 0 and stops(member, axis).has(0) { return 0 }

  (old_top, new_top) = (range(earlier, axis).max, range(member, axis).max)
  if axis == 1 and member.kind is :sheet | :header(_) and from == old_top and from > 0 {
    return new_top
  }

  var old_list = copy listed(earlier, axis), new_list = copy listed(member, axis)
  if old_top <= 0 and new_top <= 0 {
    old_list.reverse()
    new_list.reverse()
  }

  place = old_list.find_where(stop => counted_as(earlier, axis, stop) == from)
  if place is some(at) and at < new_list.size { return counted_as(member, axis, new_list[at]) }
  nearest
}

// Carries each offset over, and returns the changes to members that were there before.
pub fn Model.update(edit self, members: [Member]) -> List<Move> {
  var offsets = Map<Text, Pair>(), moves = List<Move>()
  for member in members {
    var to: Pair = @offsets.get(member.name) else [0, 0]
    for axis in 0..2 {
      to[axis] = @next_stop(member, axis) else counted_as(member, axis, to[axis])
    }

    offsets[member.name] = to
    if @offsets.get(member.name) is some(from) and from != to {
      moves.push(Move { member: member.name, from: point(from), to: point(to) })
    }
  }

  self = Model { members, offsets }
  moves
}

// Returns the pixels that a member takes up in its parent's content.
fn Model.extent(self, member: Member, axis: Int) -> (Int, Int) {
  (start, end) = pixels(member.frame, axis)
  (if member.kind is :sheet { start - @offsets[member.name][axis] } else { start }, end)
}

// Follows a pixel of the last member's content out to the screen, unless something cuts it off.
// A caret is the line just before its pixel, so it also shows on a far edge.
fn Model.on_screen(self, path: [Member], axis: Int, pixel: Int, is_caret: Bool = false) -> Int? {
  member = path.last() else return pixel
  outside = pixels(member.frame, axis).0 + pixel - @offsets[member.name][axis]
  (start, end) = @extent(member, axis)
  if not (start <= outside < end or (is_caret and start <= outside == end)) { return none }
  if member.kind is :header(bar) and axis == 1 and outside < start + bar { return none }
  @on_screen(path[..path.size - 1], axis, outside, is_caret)
}

// Paints each child of `parent` and then what's in it, and returns the last that colored the pixel.
pub fn Model.painted_at(self, parent: Str?, pointer: Pair) -> Text? {
  path = @path(parent)
  var top: Text? = none
  for member in @members.filter(each => each.parent == parent) {
    var is_hit = [false, false]
    for axis in 0..2 {
      (start, end) = @extent(member, axis)
      for pixel in start..end {
        if @on_screen(path, axis, pixel) == pointer[axis] { is_hit[axis] = true }
      }
    }

    if is_hit == [true, true] { top = member.name }
    if @painted_at(member.name, pointer) is some(inner) { top = inner }
  }

  top
}

pub fn Model.path_at(self, pointer: Pair) -> List<Member> { @path(@painted_at(none, pointer)) }

// Returns the sheets that cover a member.
fn Model.sheets_over(self, member: Member) -> List<Member> {
  at = @members.find(member) else panic("no such member")
  @members[at + 1..].filter(
    each => each.kind is :sheet and each.parent == member.parent and spans(each, member)
  )
}

fn spans(sheet: Member, member: Member) -> Bool {
  (left, right) = pixels(sheet.frame, 0)
  (start, end) = pixels(member.frame, 0)
  for sheet_x in sheet.range_x.min..=sheet.range_x.max {
    for member_x in member.range_x.min..=member.range_x.max {
      edge = if member.kind is :sheet { start - member_x } else { start }
      if left - sheet_x > edge or right < end { return false }
    }
  }

  pixels(sheet.frame, 1).1 >= pixels(member.frame, 1).1
}

// Whether a row of the last member's content is behind a sheet that covers any member of the path.
// A caret still shows on a sheet's top edge.
fn Model.is_behind_sheet(self, path: [Member], row: Int, is_caret: Bool) -> Bool {
  var y = row
  for member in reverse path {
    y += member.frame.y - @offsets[member.name][1]
    for sheet in @sheets_over(member) {
      top = @extent(sheet, 1).0
      if y > top or (y == top and not is_caret) { return true }
    }
  }

  false
}

// Counts the target's pixels that show along one axis. A caret counts as one.
pub fn Model.shown(self, path: [Member], axis: Int, target: Rect) -> Int {
  (start, end) = pixels(target, axis)
  is_caret = start == end
  var count = 0
  for pixel in start..max(end, start + 1) {
    if @on_screen(path, axis, pixel, is_caret) is none { continue }
    if axis == 0 or not @is_behind_sheet(path, pixel, is_caret) { count += 1 }
  }

  count
}

// Returns the members that a reveal may move along an axis, in the order that it chooses their
// offsets: the sheets that cover the holders, and then the holders from the inside out.
fn Model.movers(self, path: [Member], axis: Int) -> List<Member> {
  (if axis == 1 { @sheets_over_path(path) } else { [] }) + path.reversed()
}

pub fn Model.sheets_over_path(self, path: [Member]) -> List<Member> {
  @members.filter(each => path.any(holder => @sheets_over(holder).has(each)))
}

// Returns the offsets that count for a reveal, which never lowers a covering sheet to below zero.
fn Model.options(self, path: [Member], member: Member, axis: Int) -> List<Int> {
  (from, is_holder) = (@offsets[member.name][axis], path.any(each => each.name == member.name))
  var options = List<Int>()
  for offset in range(member, axis).min..=range(member, axis).max {
    if is_holder or offset >= from or offset >= 0 { options.push(offset) }
  }

  options
}

// Tries every combination of offsets for the members that are free to move.
pub fn most_shown(
  edit model: Model,
  path: [Member],
  free: [Member],
  axis: Int,
  target: Rect,
) -> Int {
  member = free.first() else return model.shown(path, axis, target)
  (from, options) = (model.offsets[member.name][axis], model.options(path, member, axis))
  var most = 0
  for offset in options {
    model.offsets[member.name][axis] = offset
    most = max(most, most_shown(edit model, path, free[1..], axis, target))
  }

  model.offsets[member.name][axis] = from
  most
}

pub fn Model.best(self, path: [Member], axis: Int, target: Rect) -> Int {
  var trial = copy self
  most_shown(edit trial, path, @movers(path, axis), axis, target)
}

fn Model.is_whole(self, path: [Member], target: Rect) -> Bool {
  @shown(path, 0, target) == max(target.width, 1)
    and @shown(path, 1, target) == max(target.height, 1)
}

// A rectangle with the same pixels along both axes.
fn square(start: Int, length: Int) -> Rect {
  Rect { x: start, y: start, width: length, height: length }
}

// Tries each margin from the largest down, until the holders can show at once all of the pixels
// that they can show one at a time. Returns what they're to show along the axis.
fn Model.with_margin(self, path: [Member], axis: Int, target: Rect, margin: Int) -> Rect {
  if margin == 0 { return target }

  (start, end) = pixels(target, axis)
  var trial = copy self, rest = List<Int>()
  for pixel in start - margin..end + margin {
    if most_shown(edit trial, path, path, axis, square(pixel, 1)) == 1 { rest.push(pixel) }
  }

  for tried in reverse 1..=margin {
    rest.retain(pixel => start - tried <= pixel < end + tried)
    if rest.is_empty() { break }
    goal = square(rest[0], rest[rest.size - 1] + 1 - rest[0])
    if most_shown(edit trial, path, path, axis, goal) == rest.size { return goal }
  }

  target
}

// Gives each member in turn the nearest offset from which the rest can still show the most, or the
// nearest such stop if it has to move. A covering sheet whose stops are all too high goes to zero.
// The margin counts only once the sheets are in place. Returns the moves that the package should
// report.
pub fn Model.reveal(edit self, name: Str, target: Rect, margin: Margin = Margin {}) -> List<Move> {
  path = @path(name)
  var most = [@best(path, 0, target), @best(path, 1, target)]
  if most.has(0) or @is_whole(path, target) { return [] }

  before = copy @offsets
  for axis in 0..2 {
    movers = @movers(path, axis)
    var goal = target
    for turn, member in movers {
      if member.name == name {
        goal = @with_margin(path, axis, target, [margin.x, margin.y][axis])
        var trial = copy self
        if goal != target { most[axis] = most_shown(edit trial, path, path, axis, goal) }
      }

      var choices = List<Int>()
      for offset in @options(path, member, axis) {
        var trial = copy self
        trial.offsets[member.name][axis] = offset
        if most_shown(edit trial, path, movers[turn + 1..], axis, goal) == most[axis] {
          choices.push(offset)
        }
      }

      from = @offsets[member.name][axis]
      var on_stops = choices.filter(to => stops(member, axis).has(to))
      if on_stops.is_empty() and not path.has(member) and not stops(member, axis).is_empty() {
        on_stops = [0]
      }

      if not choices.has(from) and not on_stops.is_empty() { choices = on_stops }

      @offsets[member.name][axis] = choices.min_by(to => (to - from).abs()) else panic("no choice")
    }
  }

  @moves_since(before, path.reversed() + @sheets_over_path(path))
}

fn Model.moves_since(self, before: Map<Text, Pair>, members: [Member]) -> List<Move> {
  var moves = List<Move>()
  for member in members {
    (from, to) = (point(before[member.name]), point(@offsets[member.name]))
    if from != to { moves.push(Move { member: member.name, from, to }) }
  }

  moves
}

// Makes the moves, each of which has to be a real change.
pub fn Model.follow(edit self, moves: [Move]) {
  for move in moves {
    expect move.from == point(@offsets[move.member]) and move.to != move.from
    @offsets[move.member] = [move.to.x, move.to.y]
  }
}

// Shares a movement from the innermost member of a gesture's path that's still there, and returns
// the outcome that the package should give.
pub fn Model.drag(edit self, gesture: [Member], movement: Pair) -> Outcome {
  name = gesture.last_where(member => @offsets.has(member.name))?.name
  before = copy @offsets
  left = @scroll(name, movement)
  Outcome {
    moves: @moves_since(before, @path(name).reversed()),
    consumed: Movement { x: movement[0] - left[0], y: movement[1] - left[1] },
    leftover: movement_of(left),
  }
}

// Shares a throw, and then moves each member to the best of all its stops. Returns the answer that
// the package should give.
pub fn Model.let_go(edit self, gesture: [Member], throw: Pair) -> Landing {
  name = gesture.last_where(member => @offsets.has(member.name))?.name
  (path, before) = (@path(name), copy @offsets)
  left = @carry(path, throw)
  var settling = [0, 0]
  for member in path {
    for axis in 0..2 {
      (from, carried) = (before[member.name][axis], @offsets[member.name][axis])
      felt = if carried == from { 0 } else { throw[axis] }
      choices = stops(member, axis).filter(stop => (stop - from) * felt >= 0)
      rest = choices.min_by(stop => ((stop - carried).abs(), if felt > 0 { -stop } else { stop }))
        else continue
      settling[axis] += rest - carried
      @offsets[member.name][axis] = rest
    }
  }

  Landing {
    moves: @moves_since(before, path.reversed()),
    consumed: Movement { x: throw[0] - left[0], y: throw[1] - left[1] },
    leftover: movement_of(left),
    settling: Settling { x: settling[0], y: settling[1] },
  }
}
