// Finds the sheets that cover a rectangle's holders, and how far to lower them.

part of tree

// The sheet at position `sheet` covers the node at `level` of a chain, and is to have this vertical
// offset.
data Cover { sheet: Size, level: Size, offset: Pixels }

// Returns the sheets that cover a chain's nodes, each lowered just far enough to let the most of
// the target show. It may return none if the target is out of reach.
fn Tree.covers_for(self, chain: [Size], target: Span) -> List<Cover>? {
  proved require is_chain(@nodes, chain)

  var covers = @lowest_covers(chain)
  if covers.is_empty() { return covers }

  ends = try least_ends(@tracks_under(chain, covers), target)
  for edit cover in covers {
    sheet = @nodes[cover.sheet]
    cover.offset = min(sheet.offset.y, sheet.member.frame.y - ends[cover.level])
  }

  covers
}

// Returns the sheets that cover a chain's nodes, in the order of the description, each all the way
// down.
fn Tree.lowest_covers(self, chain: [Size]) -> List<Cover> {
  proved require is_chain(@nodes, chain)

  var covers = List<Cover>()
  for level, at in chain {
    node = @nodes[at]
    sheets = if node.parent is some(parent) { @nodes[parent].sheets[..] } else { @root_sheets[..] }
    for sheet in reverse sheets {
      if sheet <= at { break }
      member = @nodes[sheet].member
      if member.can_cover(node.member) {
        covers.push(Cover { sheet, level, offset: member.range_y.min })
      }
    }
  }

  covers.sort_by(cover => cover.sheet)
  covers
}

// Returns a chain's vertical tracks, with each window cut short where a sheet begins.
fn Tree.tracks_under(self, chain: [Size], covers: [Cover]) -> List<Track> {
  proved require is_chain(@nodes, chain)

  var tracks = @tracks(chain, :y)
  for cover in covers {
    top = @nodes[cover.sheet].member.frame.y - cover.offset
    edit track = tracks[cover.level]
    track.window.end = min(track.window.end, top)
  }

  tracks
}

// Lists what would change if the sheets had these offsets.
fn Tree.lowerings(self, covers: [Cover]) -> List<Move> {
  var moves = List<Move>()
  for cover in covers {
    node = @nodes[cover.sheet]
    to = Point { ..node.offset, y: cover.offset }
    if to != node.offset {
      moves.push(Move { member: node.member.name, from: node.offset, to })
    }
  }

  moves
}

fn Tree.lower(edit self, covers: [Cover]) {
  for cover in covers { @nodes[cover.sheet].offset.y = cover.offset }
}
