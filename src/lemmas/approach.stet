// The lemmas that the proofs of approach.stet need.

part of approach

// At level 0, this says that `most_shown` deserves its name, and so that `approach` can't be
// bettered.
pub proof fn no_offsets_show_more(tracks: [Track], offsets: [Pixels], target: Span, level: Int) {
  require not tracks.is_empty(), are_allowed(tracks, offsets), 0 <= level <= tracks.size
  decreases tracks.size - level
  claim shown_by(tracks, offsets, target)
    <= most_shown(tracks, level, seen(tracks, offsets[..level], target))

  if level < tracks.size { no_offsets_show_more(tracks, offsets, target, level + 1) }
}

// Whatever shows of one span, the part that it shares with another shows of that one too.
pub proof fn overlap_is_seen(tracks: [Track], offsets: [Pixels], one: Span, other: Span) {
  decreases offsets.size
  claim seen(tracks, offsets, other).start - seen(tracks, offsets, one).start
    <= max(other.start - one.start, 0)
  claim seen(tracks, offsets, one).end - seen(tracks, offsets, other).end
    <= max(one.end - other.end, 0)

  if offsets.size > 0 {
    overlap_is_seen(tracks, offsets[..offsets.size - 1], one, other)
  }
}

// A length can be shown just if each window has room for it after its earliest start.
proof fn room_decides(tracks: [Track], target: Stretch, length: Int, level: Int) {
  require 0 <= level < tracks.size, length <= 1 << 60
  decreases tracks.size - level
  claim (reach_of(tracks, level).end - earliest(tracks, target, level) >= length
      and narrowest(tracks, level) >= length)
    == every at in level..tracks.size {
      tracks[at].window.end - earliest(tracks, target, at + 1) >= length
    }

  if level + 1 < tracks.size { room_decides(tracks, target, length, level + 1) }
}

proof fn reach_ignores_ends(a: [Track], b: [Track], level: Int) {
  require differ_only_in_ends(a, b), 0 <= level <= a.size
  decreases a.size - level
  claim reach_of(a, level).start == reach_of(b, level).start

  if level < a.size { reach_ignores_ends(a, b, level + 1) }
}

proof fn starts_ignore_ends(a: [Track], b: [Track], target: Stretch, count: Int) {
  require differ_only_in_ends(a, b), 0 <= count <= a.size
  decreases count
  claim every at in 0..=count { earliest(a, target, at) == earliest(b, target, at) }

  reach_ignores_ends(a, b, count)
  if count > 0 { starts_ignore_ends(a, b, target, count - 1) }
}

pub proof fn shorter_windows_show_no_more(tracks: [Track], cut: [Track], target: Stretch) {
  require not tracks.is_empty(), differ_only_in_ends(tracks, cut)
  require every level, track in cut { track.window.end <= tracks[level].window.end }
  claim most_shown(cut, 0, target) <= most_shown(tracks, 0, target)

  starts_ignore_ends(tracks, cut, target, tracks.size)
  room_decides(cut, target, most_shown(cut, 0, target), 0)
  room_decides(tracks, target, most_shown(cut, 0, target), 0)
}
