// Compares the package with the slow model, on small random trees.
import handoff { Margin, Member, Plan, Point, Rect, Tree, Wheel }
import random
import ./model { Model, most_shown, movement_of, point, range, stops }
import ./random_trees {
  add_stops, between, mirrored, random_layout, random_margin, random_member, random_model,
  random_model_with_sheets, random_offset, random_pair, random_reveal, random_scene, random_target,
  random_throw, with_stops,
}

fn Model.tree(self) -> Tree {
  var tree = Tree.new(@members)
  for name, offset in @offsets { tree.set_offset(name, point(offset)) }
  tree
}

fn Model.matches(self, tree: Tree) -> Bool {
  @offsets.all((name, offset) => tree.offset(name) == point(offset))
}

// Reveals in both, and checks that they report the same moves and end at the same offsets.
fn reveal_in_both(
  edit model: Model,
  edit tree: Tree,
  name: Str,
  target: Rect,
  margin: Margin = Margin {},
) -> Plan {
  plan = tree.reveal(name, target, margin)
  expect plan.moves == model.reveal(name, target, margin)
  expect model.matches(tree)
  plan
}

test "wheel events go where the model sends them, pixel by pixel" (seed: u64) {
  var rng = random.new(seed)
  var model = random_model(edit rng, 6), tree = model.tree(), wheel = Wheel.new(pause: 3ms)
  var time = 0ms, burst = List<Member>()
  for event in 0..12 {
    gap = between(edit rng, 0, 4)
    time += gap * 1ms
    (pointer, amounts) = (random_pair(edit rng, -1, 9), random_pair(edit rng, -9, 9))
    if event == 0 or gap >= 3 { burst = model.path_at(pointer) }

    expect wheel.scroll(edit tree, point(pointer), movement_of(amounts), time)
      == model.drag(burst, amounts)
    expect model.matches(tree)
  }
}

test "a movement is shared as in the model, however deep it starts" (seed: u64) {
  var rng = random.new(seed)
  var model = random_model(edit rng, 6), tree = model.tree()
  for member in copy model.members {
    amounts = random_pair(edit rng, -9, 9)
    expect tree.scroll(member.name, movement_of(amounts)) == model.drag([member], amounts)
    expect model.matches(tree)
  }
}

test "a reveal shows as much as any offsets would, and moves only if that shows more" (seed: u64) {
  var rng = random.new(seed)
  var model = random_scene(edit rng, has_sheets: each(false, true), has_stops: each(false, true))
  var tree = model.tree()
  for member in copy model.members {
    target = random_target(edit rng)
    path = model.path(member.name)
    most = model.best(path, 0, target) * model.best(path, 1, target)
    before = model.shown(path, 0, target) * model.shown(path, 1, target)

    plan = tree.plan_reveal(member.name, target)
    expect tree.reveal(member.name, target) == plan
    model.follow(plan.moves)
    expect model.matches(tree)
    expect model.shown(path, 0, target) * model.shown(path, 1, target) == most
    expect plan.moves.is_empty() == (before == most)
    expect (plan.visibility is :whole) == (most == max(target.width, 1) * max(target.height, 1))
    expect (plan.visibility is :hidden) == (most == 0)
    expect tree.plan_reveal(member.name, target).moves.is_empty()
  }
}

test "a reveal moves each member as little as the model does" (seed: u64) {
  var rng = random.new(seed)
  var model = random_scene(edit rng, has_sheets: each(false, true), has_stops: each(false, true))
  var tree = model.tree()
  for _ in 0..8 {
    (name, target) = random_reveal(edit rng, model)
    _ = reveal_in_both(edit model, edit tree, name, target)
  }
}

// Few of the targets above are both in reach and behind a sheet. These are drawn until one is.
test "a reveal lowers each sheet as little as the model does" (seed: u64) {
  var rng = random.new(seed)
  has_stops = each(false, true)
  for _ in 0..100 {
    var model = random_scene(edit rng, has_sheets: true, has_stops: has_stops)
    (name, target) = random_reveal(edit rng, model)
    path = model.path(name)
    if model.best(path, 0, target) == 0 { continue }

    var trial = copy model
    if most_shown(edit trial, path, path, 1, target) == model.best(path, 1, target) { continue }

    var tree = model.tree()
    _ = reveal_in_both(edit model, edit tree, name, target)
    return
  }
}

// Every sheet here can go below zero, and has stops half of the time.
test "a reveal stops a sheet at zero as the model does" (seed: u64) {
  var rng = random.new(seed)
  for _ in 0..10 {
    var model = random_model_with_sheets(edit rng)
    for edit member in model.members {
      if member.kind is :sheet { member.range_y.min = -2 }
    }

    add_stops(edit rng, edit model)
    (name, target) = random_reveal(edit rng, model)
    var tree = model.tree()
    plan = reveal_in_both(edit model, edit tree, name, target)
    for move in plan.moves {
      expect model.path(name).any(holder => holder.name == move.member) or move.to.y >= 0
    }
  }
}

// Most targets are out of reach, so these are drawn until one isn't.
test "a reveal leaves the margin that the model does" (seed: u64) {
  var rng = random.new(seed)
  (has_sheets, has_stops) = (each(false, true), each(false, true))
  for _ in 0..100 {
    var model = random_scene(edit rng, has_sheets, has_stops, size: 3), tree = model.tree()
    (name, target) = random_reveal(edit rng, model)
    plan = reveal_in_both(edit model, edit tree, name, target, random_margin(edit rng))
    if plan.visibility is not :hidden { return }
  }
}

test "a margin changes neither how much of a rectangle shows, nor where a sheet goes" (seed: u64) {
  var rng = random.new(seed)
  var model = random_scene(edit rng, has_sheets: true, has_stops: each(false, true))
  var tree = model.tree()
  for _ in 0..20 {
    (name, target) = random_reveal(edit rng, model)
    path = model.path(name)
    bare_plan = tree.plan_reveal(name, target)
    plan = tree.reveal(name, target, random_margin(edit rng))

    var bare = copy model
    bare.follow(bare_plan.moves)
    model.follow(plan.moves)
    expect plan.visibility == bare_plan.visibility
    for axis in 0..2 {
      expect model.shown(path, axis, target) == bare.shown(path, axis, target)
    }

    for sheet in model.sheets_over_path(path) {
      expect model.offsets[sheet.name] == bare.offsets[sheet.name]
    }
  }
}

test "letting go brings each member to rest where the model does" (seed: u64) {
  var rng = random.new(seed)
  var model = random_model(edit rng, 6)
  for member in copy model.members {
    add_stops(edit rng, edit model)
    var tree = model.tree()
    amounts = [random_throw(edit rng), random_throw(edit rng)]
    throw = movement_of(amounts)
    landing = model.let_go([member], amounts)
    expect tree.plan_let_go_of(member.name, throw) == landing
    expect tree.let_go_of(member.name, throw) == landing
    expect model.matches(tree)
  }
}

test "an update keeps members on their stops as the model does" (seed: u64) {
  var rng = random.new(seed)
  var model = random_model(edit rng, 5)
  add_stops(edit rng, edit model)
  var tree = model.tree()
  for _ in 0..4 {
    members = with_stops(edit rng, random_layout(edit rng))
    expect tree.update(members) == model.update(members)
    expect model.matches(tree)
  }
}

// Few of the members above are on a stop. This one starts from each of its own.
test "an update takes a member from any stop to where the model does" (seed: u64) {
  var rng = random.new(seed)
  is_mirrored = each(false, true)
  for _ in 0..10 {
    var layouts = List.filled_by(2, _ => random_member(edit rng, "m", none))
    layouts = with_stops(edit rng, layouts)
    if is_mirrored { layouts = layouts.map(mirrored) }
    for axis in 0..2 {
      for stop in stops(layouts[0], axis) {
        var offset = random_offset(edit rng, layouts[0])
        offset[axis] = stop
        var model = Model { members: [layouts[0]], offsets: Map.of_pairs([("m", offset)]) }
        var tree = model.tree()
        expect tree.update(layouts[1..]) == model.update(layouts[1..])
        expect model.matches(tree)
      }
    }
  }
}

type Step =
  | turn_wheel
  | pause
  | end_burst
  | touch(Finger)
  | drag(Finger)
  | let_go(Finger)
  | let_go_of_wheel
  | update
  | bad_update
  | set_offset
  | reveal

type Finger = first | second

test "a wheel and two fingers keep their members through updates and other calls" (
  seed: u64,
  steps: List<Step>,
) {
  var rng = random.new(seed)
  var model = random_model(edit rng, 5)
  has_stops = each(false, true)
  if has_stops { add_stops(edit rng, edit model) }
  var tree = model.tree(), wheel = Wheel.new(pause: 3ms)
  var time = 0ms, grips = [tree.grab(Point { x: 2, y: 2 }), tree.grab(Point { x: 5, y: 5 })]

  // The model keeps each gesture as the path that it began on. The latest burst can still be let
  // go of after a pause.
  var burst: List<Member>? = none, latest_burst = List<Member>()
  var touches = [model.path_at([2, 2]), model.path_at([5, 5])]

  for step in steps {
    pointer = random_pair(edit rng, -1, 9)
    amounts = random_pair(edit rng, -9, 9)
    movement = movement_of(amounts)
    match step {
      :turn_wheel => {
        time += 2ms
        gesture = burst else model.path_at(pointer)
        expect wheel.scroll(edit tree, point(pointer), movement, time)
          == model.drag(gesture, amounts)
        (burst, latest_burst) = (gesture, gesture)
      }
      :pause => {
        time += 1ms
        burst = none
      }
      :end_burst => {
        wheel.end_burst()
        (burst, latest_burst) = (none, [])
      }
      :touch(finger) => {
        grips[Int(finger)] = tree.grab(point(pointer))
        touches[Int(finger)] = model.path_at(pointer)
        expect grips[Int(finger)].member() == model.painted_at(none, pointer)
      }
      :drag(finger) =>
        expect tree.drag(grips[Int(finger)], movement) == model.drag(touches[Int(finger)], amounts)
      :let_go(finger) => {
        landing = model.let_go(touches[Int(finger)], amounts)
        expect tree.plan_let_go(grips[Int(finger)], movement) == landing
        expect tree.let_go(grips[Int(finger)], movement) == landing
      }
      :let_go_of_wheel => {
        landing = model.let_go(latest_burst, amounts)
        expect wheel.plan_let_go(tree, movement) == landing
        expect wheel.let_go(edit tree, movement) == landing
        (burst, latest_burst) = (none, [])
      }
      :update => {
        var members = random_layout(edit rng)
        if has_stops { members = with_stops(edit rng, members) }
        expect tree.update(members) == model.update(members)
      }
      :bad_update => {
        members = random_layout(edit rng) + [random_member(edit rng, "stray", "nobody")]
        expect tree.update(members) fails :parent_not_listed("stray")
      }
      :set_offset => if rng.choice(model.members) is some(member) {
        offset = random_pair(edit rng, -2, 3)
        if [0, 1].all(axis => range(member, axis).min <= offset[axis] <= range(member, axis).max) {
          tree.set_offset(member.name, point(offset))
          model.offsets[member.name] = offset
        } else {
          expect tree.set_offset(member.name, point(offset)) fails :out_of_range(_)
        }
      }
      :reveal => if rng.choice(model.members) is some(member) {
        model.follow(tree.reveal(member.name, random_target(edit rng)).moves)
      }
    }

    expect model.matches(tree)
  }
}
