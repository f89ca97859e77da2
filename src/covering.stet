// Finds the sheets that cover a rectangle's holders, and how far to lower them.

part of tree

// The sheet at position `sheet` covers the node at `level` of a chain, and is to have this vertical
// offset.
data Cover { sheet: Size, level: Size, offset: Pixels }

// Returns the sheets that cover a chain's nodes, each lowered just far enough to let the most of
// the target show, and then on to a stop if it has any, but never to below zero. It may return none
// if the target is out of reach.
fn Tree.covers_for(self, chain: [Size], target: Span) -> List<Cover>? {
  proved require is_chain(@nodes, chain), target.is_bounded() and target.start <= target.end

  spec whole = stretch_of(target)

  claim if result is none {
    every other: List<Node> {
      if is_option(@nodes, other, chain[0]) {
        length_shown(other, chain[0], :y, whole) < min(target.end - target.start, 1)
      }
    }
  }

  claim if result is some(covers) {
    lists_covers(@nodes, chain, covers)
      and (every cover in covers { is_descent(@nodes[cover.sheet], cover.offset) })
      and every tracks: List<Track> {
        if are_under(tracks, @nodes, chain, covers) {
          is_best_lowering(@nodes, chain[0], covers, whole, most_shown(tracks, 0, whole))
        }
      }
  }

  var covers = @lowest_covers(chain)
  spec lowest = covers

  // No offsets show more than the holders can with every sheet as low as it may go.
  prove every tracks: List<Track> {
    if are_under(tracks, @nodes, chain, lowest) {
      every other: List<Node> {
        if is_option(@nodes, other, chain[0]) {
          length_shown(other, chain[0], :y, whole) <= most_shown(tracks, 0, whole)
        }
      }
    }
  } by {
    lowest_shows_most(tracks, @nodes, chain, lowest, target)
  }

  if covers.is_empty() { return covers }

  tracks = @tracks_under(chain, covers)
  ends = try least_ends(tracks, target)
  spec uncut = tracks
  for edit cover in covers {
    sheet = @nodes[cover.sheet]
    cover.offset = sheet.lowered_to(sheet.member.frame.y - ends[cover.level])
  }

  // The sheets now leave room for just as much, and wouldn't if any that moved were higher.
  prove every cut: List<Track> {
    if are_under(cut, @nodes, chain, covers) {
      is_best_lowering(@nodes, chain[0], covers, whole, most_shown(cut, 0, whole))
    }
  } by {
    least_ends_lower_least(uncut, cut, @nodes, chain, lowest, covers, target, ends)
  }

  covers
}

// Returns the lowest offset that a reveal may give a covering sheet. Below zero, the sheet could be
// out of any finger's reach.
fn Node.floor(self) -> Pixels { max(@member.range_y.min, min(@offset.y, 0)) }

// Returns the offset that a sheet goes to if it may be no higher than `limit`.
fn Node.lowered_to(self, limit: Int) -> Pixels {
  proved require is_rising(@member.stops_y), limit >= @floor()
  claim is_lowered_to(stops_along(@member, :y), @offset.y, limit, result)

  if @offset.y <= limit { return @offset.y }
  stops = @member.stops(:y)
  if stops.is_empty() { limit } else { max(stops.at_or_below(limit), 0) }
}

// Returns the sheets that cover a chain's nodes, in the order of the description, each as low as it
// may go.
fn Tree.lowest_covers(self, chain: [Size]) -> List<Cover> {
  proved require is_chain(@nodes, chain)
  claim lists_covers(@nodes, chain, result)
  claim every cover in result { cover.offset == @nodes[cover.sheet].floor() }

  var covers = List<Cover>()
  for level, at in chain {
    invariant are_covers(@nodes, chain, covers) and covers.all_distinct(cover => cover.sheet)
    invariant every cover in covers {
      cover.level < level and cover.offset == @nodes[cover.sheet].floor()
    }

    invariant every done in 0..level {
      every sheet in 0..@nodes.size {
        if is_cover(@nodes, sheet, chain[done]) {
          any cover in covers { cover.sheet == sheet and cover.level == done }
        }
      }
    }

    node = @nodes[at]
    sheets = if node.parent is some(parent) { @nodes[parent].sheets[..] } else { @root_sheets[..] }
    prove are_sheets(@nodes, sheets, node.parent)

    // Each level has a parent of its own, so no sheet is found twice.
    prove every inner in 0..level { @nodes[chain[inner]].parent != node.parent }
    for count, sheet in reverse sheets {
      invariant every cover in covers {
        cover.offset == @nodes[cover.sheet].floor()
          and (cover.level < level
            or (cover.level == level and count < sheets.size and cover.sheet >= sheets[count]))
      }

      invariant every done in 0..level {
        every each in 0..@nodes.size {
          if is_cover(@nodes, each, chain[done]) {
            any cover in covers { cover.sheet == each and cover.level == done }
          }
        }
      }

      invariant every later in count..sheets.size {
        if is_cover(@nodes, sheets[later], at) {
          any cover in covers { cover.sheet == sheets[later] and cover.level == level }
        }
      }

      if sheet <= at { break }
      if @nodes[sheet].member.can_cover(node.member) {
        covers.push(Cover { sheet, level, offset: @nodes[sheet].floor() })
      }
    }
  }

  covers.sort_by(cover => cover.sheet)
  covers
}

// Returns a chain's vertical tracks, with each window cut short where a sheet begins.
fn Tree.tracks_under(self, chain: [Size], covers: [Cover]) -> List<Track> {
  from self
  proved require are_covers(@nodes, chain, covers)
  claim are_under(result, @nodes, chain, covers) and have_rising_stops(result)
  claim every level, at in chain { result[level].offset == @nodes[at].offset.y }

  var tracks = @tracks(chain, :y)
  for count, cover in covers {
    invariant are_under(tracks, @nodes, chain, covers[..count])

    top = @nodes[cover.sheet].member.frame.y - cover.offset
    edit track = tracks[cover.level]
    track.window.end = min(track.window.end, top)
  }

  tracks
}

// Lists what would change if the sheets had these offsets.
fn Tree.lowerings(self, covers: [Cover]) -> List<Move> {
  proved require are_in_order(@nodes, covers)
  claim lists_lowerings(@nodes, covers, result)

  var moves = List<Move>()
  for count, cover in covers {
    invariant lists_lowerings(@nodes, covers[..count], moves)

    node = @nodes[cover.sheet]
    to = Point { ..node.offset, y: cover.offset }
    if to != node.offset {
      moves.push(Move { member: node.member.name, from: node.offset, to })
    }
  }

  moves
}

fn Tree.lower(edit self, covers: [Cover]) {
  proved require are_in_order(@nodes, covers)
  claim is_lowered(old @nodes, @nodes, covers)

  for count, cover in covers {
    invariant is_lowered(old @nodes, @nodes, covers[..count])

    @nodes[cover.sheet].offset.y = cover.offset
  }
}

// The terms that the claims use.

// Whether the node at `sheet` is a sheet that covers the node at `at`.
spec fn is_cover(nodes: [Node], sheet: Int, at: Int) -> Bool {
  0 <= at < sheet < nodes.size
    and nodes[sheet].member.kind is :sheet
    and nodes[sheet].parent == nodes[at].parent
    and spans(nodes[sheet].member, nodes[at].member)
}

// The sheet's present top edge, in its parent's content.
spec fn top_of(sheet: Node) -> Int { sheet.member.frame.y - sheet.offset.y }

spec fn bottom_of(node: Node) -> Int { node.member.frame.y + node.member.frame.height }

// The highest of a node's bottom edge and the top edges of the sheets that cover it, among the
// first `count` nodes.
spec fn foot_of(nodes: [Node], at: Int, count: Int) -> Int {
  decreases max(count, 0)
  claim -(1 << 54) <= result <= 1 << 54
  claim if nodes.get(at) is some(node) {
    result <= bottom_of(node)
      and (every sheet in 0..count {
        if is_cover(nodes, sheet, at) { result <= top_of(nodes[sheet]) }
      })
      and (result == bottom_of(node) or any sheet in 0..count {
        is_cover(nodes, sheet, at) and result == top_of(nodes[sheet])
      })
  }

  if not 0 <= at < nodes.size { return 0 }
  if count <= 0 { return bottom_of(nodes[at]) }

  foot = foot_of(nodes, at, count - 1)
  if is_cover(nodes, count - 1, at) { min(foot, top_of(nodes[count - 1])) } else { foot }
}

// Where a node stops showing, in its parent's content.
spec fn far_edge(nodes: [Node], at: Int, axis: Axis) -> Int {
  node = nodes.get(at) else return 0
  if axis is :x {
    node.member.frame.x + node.member.frame.width
  } else {
    foot_of(nodes, at, nodes.size)
  }
}

// Whether each of these sheets covers the node at its level.
spec fn are_covers(nodes: [Node], chain: [Size], covers: [Cover]) -> Bool {
  is_chain(nodes, chain) and every cover in covers {
    cover.level < chain.size and is_cover(nodes, cover.sheet, chain[cover.level])
  }
}

// Whether these are just the sheets that cover the chain's nodes, in the order of the description.
spec fn lists_covers(nodes: [Node], chain: [Size], covers: [Cover]) -> Bool {
  are_covers(nodes, chain, covers)
    and (every level, at in chain {
      every sheet in 0..nodes.size {
        if is_cover(nodes, sheet, at) {
          any cover in covers { cover.sheet == sheet and cover.level == level }
        }
      }
    })
    and are_in_order(nodes, covers)
}

// Whether the sheets are in the order of the description, and each offset is within its range.
spec fn are_in_order(nodes: [Node], covers: [Cover]) -> Bool {
  (every cover in covers {
    cover.sheet < nodes.size
      and nodes[cover.sheet].member.range_y.min
        <= cover.offset
        <= nodes[cover.sheet].member.range_y.max
  })
    and every later in 0..covers.size {
      every earlier in 0..later { covers[earlier].sheet < covers[later].sheet }
    }
}

// Whether these are the chain's vertical tracks, with each window ending at the highest of its
// frame's bottom edge and the top edges that its sheets are to have.
spec fn are_under(tracks: [Track], nodes: [Node], chain: [Size], covers: [Cover]) -> Bool {
  describes(tracks, nodes, chain, :y)
    and are_covers(nodes, chain, covers)
    and (every cover in covers {
      tracks[cover.level].window.end <= nodes[cover.sheet].member.frame.y - cover.offset
    })
    and every level, track in tracks {
      track.window.end <= bottom_of(nodes[chain[level]])
        and (track.window.end == bottom_of(nodes[chain[level]]) or any cover in covers {
          cover.level == level
            and track.window.end == nodes[cover.sheet].member.frame.y - cover.offset
        })
    }
}

// Whether the moves are just the changes that these offsets would make to the sheets, in order.
spec fn lists_lowerings(nodes: [Node], covers: [Cover], moves: [Move]) -> Bool {
  (every cover in covers { cover.sheet < nodes.size })
    and is_in_listed_order(nodes, moves)
    and (every move in moves {
      any cover in covers {
        is_change(move, nodes[cover.sheet], lowered(nodes[cover.sheet], cover))
      }
    })
    and every cover in covers {
      nodes[cover.sheet].offset.y == cover.offset or any move in moves {
        is_change(move, nodes[cover.sheet], lowered(nodes[cover.sheet], cover))
      }
    }
}

spec fn lowered(sheet: Node, cover: Cover) -> Point { Point { x: sheet.offset.x, y: cover.offset } }

// Whether the sheets have been given these offsets, and nothing else has changed.
spec fn is_lowered(before: [Node], after: [Node], covers: [Cover]) -> Bool {
  same_layout(before, after)
    and (every cover in covers {
      cover.sheet < after.size and after[cover.sheet].offset == lowered(before[cover.sheet], cover)
    })
    and every at in 0..after.size {
      after[at].offset == before[at].offset or any cover in covers { cover.sheet == at }
    }
}

// Whether a reveal may lower the sheet to this offset: to zero, or above that where it can rest.
spec fn can_lower_to(sheet: Node, to: Int) -> Bool {
  to == 0 or (to > 0 and can_rest(sheet, :y, to))
}

// Whether the sheet stays, or goes down to where it may be lowered.
spec fn is_descent(sheet: Node, to: Int) -> Bool {
  to == sheet.offset.y or (to < sheet.offset.y and can_lower_to(sheet, to))
}

// Whether `rival` would lower the sheet too, and at least as far as `to` if it may be left there.
spec fn is_least_descent(sheet: Node, to: Int, rival: Int) -> Bool {
  rival < sheet.offset.y and if can_lower_to(sheet, rival) { rival <= to }
}

// Whether no offsets show more than `shown` of a target's height, and none that show as much spare
// a sheet that's lowered, or let it rest higher.
spec fn is_best_lowering(
  nodes: [Node],
  innermost: Int,
  covers: [Cover],
  target: Stretch,
  shown: Int,
) -> Bool {
  (every cover in covers { cover.sheet < nodes.size }) and every other: List<Node> {
    if is_option(nodes, other, innermost) {
      length_shown(other, innermost, :y, target) <= shown
        and if length_shown(other, innermost, :y, target) == shown {
          every cover in covers {
            cover.offset == nodes[cover.sheet].offset.y
              or is_least_descent(nodes[cover.sheet], cover.offset, other[cover.sheet].offset.y)
          }
        }
    }
  }
}

// Whether the sheet has gone down just until it's clear of the end for its level, and may stay.
spec fn is_clear_of(nodes: [Node], cover: Cover, ends: [Coordinate]) -> Bool {
  nodes.get(cover.sheet) is some(sheet)
    and ends.get(cover.level) is some(end)
    and is_lowered_to(
      stops_along(sheet.member, :y),
      sheet.offset.y,
      sheet.member.frame.y - end,
      cover.offset,
    )
}
