// Which sheets cover a rectangle's holders, and how far a reveal may lower them.

part of tree

// Whether the node at `sheet` covers the one at `innermost` or one of its ancestors.
spec fn covers_holder(nodes: [Node], sheet: Int, innermost: Int) -> Bool {
  any at in 0..nodes.size {
    encloses(nodes, at, innermost) and is_cover(nodes, sheet, at)
  }
}

// Whether each sheet that covers a holder is at the same height in both.
spec fn are_covered_alike(a: [Node], b: [Node], innermost: Int) -> Bool {
  a.size == b.size and every sheet in 0..a.size {
    if covers_holder(a, sheet, innermost) { a[sheet].offset.y == b[sheet].offset.y }
  }
}

// Whether each of these sheets covers the node at its level.
spec fn are_covers(nodes: [Node], chain: [Size], covers: [Cover]) -> Bool {
  is_chain(nodes, chain) and every cover in covers {
    cover.level < chain.size and is_cover(nodes, cover.sheet, chain[cover.level])
  }
}

// Whether these are just the sheets that cover the chain's nodes, in the order of the description.
spec fn lists_covers(nodes: [Node], chain: [Size], covers: [Cover]) -> Bool {
  are_covers(nodes, chain, covers)
    and (every level, at in chain {
      every sheet in 0..nodes.size {
        if is_cover(nodes, sheet, at) {
          any cover in covers { cover.sheet == sheet and cover.level == level }
        }
      }
    })
    and are_in_order(nodes, covers)
}

// Whether the sheets are in the order of the description, and each offset is within its range.
spec fn are_in_order(nodes: [Node], covers: [Cover]) -> Bool {
  (every cover in covers {
    cover.sheet < nodes.size
      and nodes[cover.sheet].member.range_y.min
        <= cover.offset
        <= nodes[cover.sheet].member.range_y.max
  })
    and every later in 0..covers.size {
      every earlier in 0..later { covers[earlier].sheet < covers[later].sheet }
    }
}

// Whether these are the chain's vertical tracks, with each window ending at the highest of its
// frame's bottom edge and the top edges that its sheets are to have.
spec fn are_under(tracks: [Track], nodes: [Node], chain: [Size], covers: [Cover]) -> Bool {
  describes(tracks, nodes, chain, :y)
    and are_covers(nodes, chain, covers)
    and (every cover in covers {
      tracks[cover.level].window.end <= nodes[cover.sheet].member.frame.y - cover.offset
    })
    and every level, track in tracks {
      track.window.end <= bottom_of(nodes[chain[level]])
        and (track.window.end == bottom_of(nodes[chain[level]]) or any cover in covers {
          cover.level == level
            and track.window.end == nodes[cover.sheet].member.frame.y - cover.offset
        })
    }
}

// Whether the placement is that of the holders, and then has each sheet that's lowered, in the
// order of the description.
spec fn adds_sheets(
  nodes: [Node],
  holders: Placement,
  covers: [Cover],
  placement: Placement,
) -> Bool {
  Placement { positions, xs, ys } = placement
  count = holders.positions.size
  can_place(nodes, placement)
    and count <= positions.size
    and positions[..count] == holders.positions
    and xs[..count] == holders.xs
    and ys[..count] == holders.ys
    and (every index in count..positions.size {
      xs[index] == nodes[positions[index]].offset.x
        and (any cover in covers {
          cover.sheet == positions[index] and cover.offset == ys[index]
        })
        and every earlier in count..index { positions[earlier] < positions[index] }
    })
    and every cover in covers {
      nodes.get(cover.sheet) is some(sheet)
        and (sheet.offset.y == cover.offset or positions.has(cover.sheet))
    }
}

// Whether a reveal may lower the sheet to this offset: to zero, or above that where it can rest.
spec fn can_lower_to(sheet: Node, to: Int) -> Bool {
  to == 0 or (to > 0 and can_rest(stops_along(sheet.member, :y), to))
}

// Whether the sheet stays, or goes down to where it may be lowered.
spec fn is_descent(sheet: Node, to: Int) -> Bool {
  to == sheet.offset.y or (to < sheet.offset.y and can_lower_to(sheet, to))
}

// Whether `rival` would lower the sheet too, and at least as far as `to` if it may be left there.
spec fn is_least_descent(sheet: Node, to: Int, rival: Int) -> Bool {
  rival < sheet.offset.y and if can_lower_to(sheet, rival) { rival <= to }
}

// Whether no offsets show more than `shown` of a target's height, and none that show as much spare
// a sheet that's lowered, or let it rest higher.
spec fn is_best_lowering(
  nodes: [Node],
  innermost: Int,
  covers: [Cover],
  target: Stretch,
  shown: Int,
) -> Bool {
  (every cover in covers { cover.sheet < nodes.size }) and every other: List<Node> {
    if is_option(nodes, other, innermost) {
      length_shown(other, innermost, :y, target) <= shown
        and if length_shown(other, innermost, :y, target) == shown {
          every cover in covers {
            cover.offset == nodes[cover.sheet].offset.y
              or is_least_descent(nodes[cover.sheet], cover.offset, other[cover.sheet].offset.y)
          }
        }
    }
  }
}

// Whether the sheet has gone down just until it's clear of the end for its level, and may stay.
spec fn is_clear_of(nodes: [Node], cover: Cover, ends: [Coordinate]) -> Bool {
  nodes.get(cover.sheet) is some(sheet)
    and ends.get(cover.level) is some(end)
    and is_lowered_to(
      stops_along(sheet.member, :y),
      sheet.offset.y,
      sheet.member.frame.y - end,
      cover.offset,
    )
}
