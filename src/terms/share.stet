// What sharing a movement or a throw promises of the tracks.

part of share

// Whether `part` goes the same way as `whole`, and no farther.
pub spec fn is_part_of(part: Int, whole: Int) -> Bool { 0 <= part <= whole or whole <= part <= 0 }

// The tracks stay in bounds and keep their turns, and something is left over only if all are full.
pub spec fn is_shared(tracks: [Track], amount: Int, shares: Shares) -> Bool {
  stays_in_bounds(tracks, shares.offsets, amount)
    and keeps_turns(tracks, shares.offsets, amount)
    and if shares.leftover != 0 {
      every level, track in tracks { is_full(track, shares.offsets[level], amount) }
    }
}

// The same for a throw, except that it may also be left over once a paged track has moved to a
// stop.
pub spec fn is_thrown(tracks: [Track], throw: Int, shares: Shares) -> Bool {
  offsets = shares.offsets
  stays_in_bounds(tracks, offsets, throw)
    and keeps_turns(tracks, offsets, throw)
    and keeps_to_pages(tracks, offsets, throw)
    and if shares.leftover != 0 {
      (every level, track in tracks { is_full(track, offsets[level], throw) })
        or any level, track in tracks {
          track.is_paged
            and offsets[level] != track.offset
            and is_stop(stops_of(track), offsets[level])
        }
    }
}

// A paged track passes no stop, and if it moves at all, none whose turn is later does.
spec fn keeps_to_pages(tracks: [Track], offsets: [Pixels], throw: Int) -> Bool {
  offsets.size == tracks.size and every level, track in tracks {
    if track.is_paged and offsets[level] != track.offset {
      has_none_between(
        stops_of(track),
        min(track.offset, offsets[level]),
        max(track.offset, offsets[level]),
      )
        and every at, other in tracks {
          is_later = if at < level {
            goes_before(track, throw)
          } else {
            at > level and not goes_before(other, throw)
          }

          not is_later or offsets[at] == other.offset
        }
    }
  }
}

spec fn goes_before(track: Track, amount: Int) -> Bool {
  if amount > 0 { track.forward is :before } else { track.backward is :before }
}

// Whether the track, at this offset, can go no farther in the amount's direction.
spec fn is_full(track: Track, offset: Int, amount: Int) -> Bool {
  offset == if amount > 0 { track.range.max } else { track.range.min }
}

// No track leaves its range, or moves against the movement.
spec fn stays_in_bounds(tracks: [Track], offsets: [Pixels], amount: Int) -> Bool {
  offsets.size == tracks.size and every level, track in tracks {
    track.range.min <= offsets[level] <= track.range.max
      and is_part_of(offsets[level] - track.offset, amount)
  }
}

// Of any two tracks, the outer says which goes first, and the other moves only once that one is
// full.
spec fn keeps_turns(tracks: [Track], offsets: [Pixels], amount: Int) -> Bool {
  offsets.size == tracks.size and every outer in 0..tracks.size {
    every inner in 0..outer {
      if goes_before(tracks[outer], amount) {
        offsets[inner] == tracks[inner].offset or is_full(tracks[outer], offsets[outer], amount)
      } else {
        offsets[outer] == tracks[outer].offset or is_full(tracks[inner], offsets[inner], amount)
      }
    }
  }
}
