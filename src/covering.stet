// Finds the sheets that cover a rectangle's holders, and how far to lower them.

part of tree

// The sheet at position `sheet` covers the node at `level` of a chain, and is to have this vertical
// offset.
data Cover { sheet: Size, level: Size, offset: Pixels }

// Returns the sheets that cover a chain's nodes, each lowered just far enough to let the most of
// the target show, and then on to a stop if it has any, but never to below zero. It may return none
// if the target is out of reach.
fn Tree.covers_for(self, chain: [Size], target: Span) -> List<Cover>? {
  proved require is_chain(@nodes, chain), target.is_bounded() and target.start <= target.end

  spec whole = stretch_of(target)

  claim if result is none {
    every other: List<Node> {
      if is_option(@nodes, other, chain[0]) {
        length_shown(other, chain[0], :y, whole) < min(target.end - target.start, 1)
      }
    }
  }

  claim if result is some(covers) {
    lists_covers(@nodes, chain, covers)
      and (every cover in covers { is_descent(@nodes[cover.sheet], cover.offset) })
      and every tracks: List<Track> {
        if are_under(tracks, @nodes, chain, covers) {
          is_best_lowering(@nodes, chain[0], covers, whole, most_shown(tracks, 0, whole))
        }
      }
  }

  var covers = @lowest_covers(chain)
  spec lowest = covers

  // No offsets show more than the holders can with every sheet as low as it may go.
  prove every tracks: List<Track> {
    if are_under(tracks, @nodes, chain, lowest) {
      every other: List<Node> {
        if is_option(@nodes, other, chain[0]) {
          length_shown(other, chain[0], :y, whole) <= most_shown(tracks, 0, whole)
        }
      }
    }
  } by {
    lowest_shows_most(tracks, @nodes, chain, lowest, target)
  }

  if covers.is_empty() { return covers }

  tracks = @tracks_under(chain, covers)
  ends = try least_ends(tracks, target)
  spec uncut = tracks
  for edit cover in covers {
    sheet = @nodes[cover.sheet]
    cover.offset = sheet.lowered_to(sheet.member.frame.y - ends[cover.level])
  }

  // The sheets now leave room for just as much, and wouldn't if any that moved were higher.
  prove every cut: List<Track> {
    if are_under(cut, @nodes, chain, covers) {
      is_best_lowering(@nodes, chain[0], covers, whole, most_shown(cut, 0, whole))
    }
  } by {
    least_ends_lower_least(uncut, cut, @nodes, chain, lowest, covers, target, ends)
  }

  covers
}

// Returns the lowest offset that a reveal may give a covering sheet. Below zero, the sheet could be
// out of any finger's reach.
fn Node.floor(self) -> Pixels { max(@member.range_y.min, min(@offset.y, 0)) }

// Returns the offset that a sheet goes to if it may be no higher than `limit`.
fn Node.lowered_to(self, limit: Int) -> Pixels {
  proved require is_rising(@member.stops_y), limit >= @floor()
  claim is_lowered_to(stops_along(@member, :y), @offset.y, limit, result)

  if @offset.y <= limit { return @offset.y }
  stops = @member.stops(:y)
  if stops.is_empty() { limit } else { max(stops.at_or_below(limit), 0) }
}

// Returns the sheets that cover a chain's nodes, in the order of the description, each as low as it
// may go.
fn Tree.lowest_covers(self, chain: [Size]) -> List<Cover> {
  proved require is_chain(@nodes, chain)
  claim lists_covers(@nodes, chain, result)
  claim every cover in result { cover.offset == @nodes[cover.sheet].floor() }

  var covers = List<Cover>()
  for level, at in chain {
    invariant are_covers(@nodes, chain, covers) and covers.all_distinct(cover => cover.sheet)
    invariant every cover in covers {
      cover.level < level and cover.offset == @nodes[cover.sheet].floor()
    }

    invariant every done in 0..level {
      every sheet in 0..@nodes.size {
        if is_cover(@nodes, sheet, chain[done]) {
          any cover in covers { cover.sheet == sheet and cover.level == done }
        }
      }
    }

    node = @nodes[at]
    sheets = if node.parent is some(parent) { @nodes[parent].sheets[..] } else { @root_sheets[..] }
    prove are_sheets(@nodes, sheets, node.parent)

    // Each level has a parent of its own, so no sheet is found twice.
    prove every inner in 0..level { @nodes[chain[inner]].parent != node.parent }
    for count, sheet in reverse sheets {
      invariant every cover in covers {
        cover.offset == @nodes[cover.sheet].floor()
          and (cover.level < level
            or (cover.level == level and count < sheets.size and cover.sheet >= sheets[count]))
      }

      invariant every done in 0..level {
        every each in 0..@nodes.size {
          if is_cover(@nodes, each, chain[done]) {
            any cover in covers { cover.sheet == each and cover.level == done }
          }
        }
      }

      invariant every later in count..sheets.size {
        if is_cover(@nodes, sheets[later], at) {
          any cover in covers { cover.sheet == sheets[later] and cover.level == level }
        }
      }

      if sheet <= at { break }
      if @nodes[sheet].member.can_cover(node.member) {
        covers.push(Cover { sheet, level, offset: @nodes[sheet].floor() })
      }
    }
  }

  covers.sort_by(cover => cover.sheet)
  covers
}

// Returns a chain's vertical tracks, with each window cut short where a sheet begins.
fn Tree.tracks_under(self, chain: [Size], covers: [Cover]) -> List<Track> {
  from self
  proved require are_covers(@nodes, chain, covers)
  claim are_under(result, @nodes, chain, covers) and have_rising_stops(result)
  claim every level, at in chain { result[level].offset == @nodes[at].offset.y }

  var tracks = @tracks(chain, :y)
  for count, cover in covers {
    invariant are_under(tracks, @nodes, chain, covers[..count])

    top = @nodes[cover.sheet].member.frame.y - cover.offset
    edit track = tracks[cover.level]
    track.window.end = min(track.window.end, top)
  }

  tracks
}

// Adds the sheets that are lowered to a placement of the nodes that they cover.
inline fn Tree.with_sheets(self, take holders: Placement, covers: [Cover]) -> Placement {
  proved require can_place(@nodes, holders), lists_covers(@nodes, holders.positions, covers)
  claim adds_sheets(@nodes, old holders, covers, result)

  proof covers_are_apart(@nodes, holders.positions, covers)
  spec start = holders
  var placement = holders
  for count, cover in covers {
    invariant adds_sheets(@nodes, start, covers[..count], placement)

    from = @nodes[cover.sheet].offset
    if from.y == cover.offset { continue }
    placement.positions.push(cover.sheet)
    placement.xs.push(from.x)
    placement.ys.push(cover.offset)
  }

  placement
}
