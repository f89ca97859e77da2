// A track's stops, as the claims see them.

part of track

pub spec fn have_rising_stops(tracks: [Track]) -> Bool {
  every track in tracks { is_rising(track.listed_stops) }
}

pub spec fn stops_of(track: Track) -> Stops {
  Stops { listed: track.listed_stops, range: track.range }
}
