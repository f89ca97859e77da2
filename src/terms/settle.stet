// What settling promises of the tracks, and how each stop is chosen.

part of settle

// Whether the throw is shared, leaving this much over, and each track then settles at its offset.
pub spec fn is_rest(tracks: [Track], throw: Int, offsets: [Pixels], leftover: Int) -> Bool {
  opaque

  any carried: Shares {
    carried.leftover == leftover and is_rest_after(tracks, throw, carried, offsets)
  }
}

spec fn is_rest_after(tracks: [Track], throw: Int, carried: Shares, offsets: [Pixels]) -> Bool {
  offsets.size == tracks.size
    and is_thrown(tracks, throw, carried)
    and carried.offsets.sum() + carried.leftover == tracks.sum(track => track.offset) + throw
    and every level, track in tracks {
      is_settled(track, carried.offsets[level], offsets[level])
        and heeds_only_its_share(track, carried.offsets[level], throw, offsets[level])
    }
}

// A track that took some of the throw doesn't end up against it. One that took none isn't pushed
// by it, and so passes up no nearer stop.
spec fn heeds_only_its_share(track: Track, carried: Int, throw: Int, to: Int) -> Bool {
  if carried != track.offset { return not is_behind(to, track.offset, throw) }
  to == track.offset or is_nearest_stop(stops_of(track), track.offset, to)
}

// Whether `to` is the nearest to `carried` of the stops that count, with ties broken by what the
// track took of the throw.
spec fn is_settled(track: Track, carried: Int, to: Int) -> Bool {
  if track.listed_stops.size == 0 { return to == carried }
  taken = carried - track.offset
  is_stop(stops_of(track), to) and not is_behind(to, track.offset, taken) and every other: Int {
    if is_stop(stops_of(track), other) and not is_behind(other, track.offset, taken) {
      (to - carried).abs() < (other - carried).abs()
        or ((to - carried).abs() == (other - carried).abs()
          and if taken > 0 { to >= other } else { to <= other })
    }
  }
}

pub spec fn is_behind(offset: Int, from: Int, throw: Int) -> Bool {
  (throw > 0 and offset < from) or (throw < 0 and offset > from)
}

// What a user relies on, however the stop is chosen. The track ends in its range, and on a stop if
// it has any. It goes against the throw only to its nearest stop, and doesn't skip a page, or leave
// its rest with no throw.
pub spec fn is_fair_rest(track: Track, throw: Int, to: Int) -> Bool {
  (stops, from) = (stops_of(track), track.offset)
  track.range.min <= to <= track.range.max
    and (stops.listed.size == 0 or is_stop(stops, to))
    and (not is_behind(to, from, throw) or is_nearest_stop(stops, from, to))
    and (not track.is_paged or has_none_between(stops, min(from, to), max(from, to)))
    and if throw == 0 and (stops.listed.size == 0 or is_stop(stops, from)) { to == from }
}
