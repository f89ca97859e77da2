// What settling promises of the tracks, and how each stop is chosen.

part of settle

// All that settling promises of a track, however its stop is chosen. `thrown` is where its share of
// the throw left it, and `to` is where it ends.
// - It ends in its range, and on a stop if it has any. If it's paged, it passes none.
// - If it took some of the throw, it doesn't end up against it.
// - If it took none, it stays if it can rest there, and otherwise goes to its nearest stop.
spec fn is_fair_rest(track: Track, throw: Int, thrown: Int, to: Int) -> Bool {
  (stops, from) = (stops_of(track), track.offset)
  track.range.min <= to <= track.range.max
    and can_rest(stops, to)
    and (not track.is_paged or has_none_between(stops, min(from, to), max(from, to)))
    and if thrown != from {
      not is_behind(to, from, throw)
    } else if can_rest(stops, from) {
      to == from
    } else {
      is_nearest_stop(stops, from, to)
    }
}

// How the stop is chosen. It's the nearest to `thrown` of those that count, with ties broken by
// what the track took of the throw. Keep this apart from `is_fair_rest`, which checks it.
spec fn is_settled(track: Track, thrown: Int, to: Int) -> Bool {
  if track.listed_stops.size == 0 { return to == thrown }
  taken = thrown - track.offset
  is_stop(stops_of(track), to) and not is_behind(to, track.offset, taken) and every other: Int {
    if is_stop(stops_of(track), other) and not is_behind(other, track.offset, taken) {
      (to - thrown).abs() < (other - thrown).abs()
        or ((to - thrown).abs() == (other - thrown).abs()
          and if taken > 0 { to >= other } else { to <= other })
    }
  }
}

spec fn is_behind(offset: Int, from: Int, throw: Int) -> Bool {
  (throw > 0 and offset < from) or (throw < 0 and offset > from)
}

// Whether the throw is shared, leaving this much over, and each track then settles fairly at its
// offset.
pub spec fn is_rest(tracks: [Track], throw: Int, offsets: [Pixels], leftover: Int) -> Bool {
  opaque

  any thrown: Shares {
    thrown.leftover == leftover and is_rest_after(tracks, throw, thrown, offsets)
  }
}

spec fn is_rest_after(tracks: [Track], throw: Int, thrown: Shares, offsets: [Pixels]) -> Bool {
  offsets.size == tracks.size
    and is_thrown(tracks, throw, thrown)
    and thrown.offsets.sum() + thrown.leftover == tracks.sum(track => track.offset) + throw
    and every level, track in tracks {
      is_fair_rest(track, throw, thrown.offsets[level], offsets[level])
        and is_settled(track, thrown.offsets[level], offsets[level])
    }
}
