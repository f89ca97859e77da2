// A list in a pull-up sheet, under a collapsing header, on a page that also scrolls.
import handoff { Member, Move, Movement, Outcome, Point, Rect, Tree, Wheel }

fn print_moves(moves: [Move]) {
  for move in moves {
    Console.print("  {move.member}: {move.from.y} -> {move.to.y}")
  }

  if moves.is_empty() { Console.print("  nothing moves") }
}

fn print_outcome(outcome: Outcome) {
  print_moves(outcome.moves)
  if outcome.leftover.y != 0 { Console.print("  left over: {outcome.leftover.y}") }
}

fn main() {
  screen = Rect { width: 400, height: 800 }
  lowered = Rect { y: 600, width: 400, height: 350 }
  var tree = Tree.new([
    Member.pane("page", screen, content_height: 1100),
    Member.header("header", screen, bar: 50, shrinks_by: 150, parent: "page"),
    Member.sheet("sheet", lowered, rises_by: 400, parent: "header"),
    Member.pane("list", Rect { width: 400, height: 750 }, content_height: 2000, parent: "sheet"),
  ])

  var wheel = Wheel.new()
  pointer = Point { x: 200, y: 500 }
  Console.print("The wheel turns, just above the sheet.")
  print_outcome(wheel.scroll(edit tree, pointer, Movement { y: 150 }, 0ms))
  Console.print("The list has slid under the pointer, but the burst stays where it began.")
  print_outcome(wheel.scroll(edit tree, pointer, Movement { y: 40 }, 16ms))
  Console.print("After a pause, a new burst begins on the list.")
  print_outcome(wheel.scroll(edit tree, pointer, Movement { y: 450 }, 2s))

  Console.print("A finger pulls the list down, farther than anything can go.")
  (start, end) = (Point { x: 200, y: 60 }, Point { x: 200, y: 790 })
  grip = tree.grab(start)
  print_outcome(tree.drag(grip, Movement.of_finger(start, end)))

  row = Rect { y: 1500, width: 400, height: 50 }
  Console.print("A row deep in the list is revealed.")
  print_moves(tree.reveal("list", row).moves)
  Console.print("It's revealed again.")
  print_moves(tree.reveal("list", row).moves)
}
