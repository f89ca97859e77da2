// Finds the sheets that cover the members that hold a rectangle.

part of tree

// The sheet at position `sheet` covers the node at `level` of a chain, and is to have this vertical
// offset.
data Cover { sheet: Size, level: Size, offset: Pixels }

// Returns the sheets that cover a chain's nodes.
fn Tree.covers(self, chain: [Size]) -> List<Cover> {
  proved require is_chain(@nodes, chain)

  var covers = List<Cover>()
  for level, at in chain {
    node = @nodes[at]
    sheets = if node.parent is some(parent) { @nodes[parent].sheets[..] } else { @root_sheets[..] }
    for sheet in reverse sheets {
      if sheet <= at { break }
      if @nodes[sheet].member.can_cover(node.member) {
        covers.push(Cover { sheet, level, offset: @nodes[sheet].offset.y })
      }
    }
  }

  covers
}

// Returns a chain's vertical tracks, with each window cut short where a sheet begins.
fn Tree.tracks_under(self, chain: [Size], covers: [Cover]) -> List<Track> {
  proved require is_chain(@nodes, chain)

  var tracks = @tracks(chain, :y)
  for cover in covers {
    top = @nodes[cover.sheet].member.frame.y - cover.offset
    edit track = tracks[cover.level]
    track.window.end = min(track.window.end, top)
  }

  tracks
}
