// Links the sources that are one location on different days, and so share its stock.
//
// Once a location is late, each day is later than the last, so each is in a wave of its own. It may
// have several days that are on time. A good plan uses only one of those, since whatever would
// leave on the earlier of two can go with the later for nothing.
import ../sources { Source }

pub type Timetable {
  // The sources before this one are on time.
  pub readonly on_time_end: Size,
  // The on-time sources of each location that has several, in order of day.
  pub readonly alternatives: List<List<Size>>,
  // The sources that aren't their location's first. There are none without receipts.
  pub readonly repeats: List<Size>,
  // For each source, its location's sources on either side of it.
  pub readonly previous: List<Size?>,
  pub readonly next: List<Size?>,
  // Whether a source has no later alternative. One of those has all of the same stock, so adding up
  // the fresh units of just the fullest counts nothing twice.
  pub readonly is_fullest: List<Bool>,
}

// `sources` has to be ranked.
pub fn Timetable.new(sources: [Source]) -> Timetable {
  on_time_end = sources.count(source => source.days_late == 0)
  var previous: List<Size?> = List.filled(sources.size, none), next = copy previous
  var latest = Map<Text, Size>(), alternatives = Map<Text, List<Size>>(), repeats = List<Size>()
  for at, source in sources {
    location = source.rate.location
    if latest.get(location) is some(earlier) {
      repeats.push(at)
      previous[at] = earlier
      next[earlier] = at
      if at < on_time_end { alternatives.get_or_insert(location, [earlier]).push(at) }
    }

    latest[location] = at
  }

  is_fullest = next.map(later => not (later is some(source) and source < on_time_end))
  Timetable {
    on_time_end,
    alternatives: alternatives.values(),
    repeats,
    previous,
    next,
    is_fullest,
  }
}

// The last source that this one's location has in an earlier wave.
pub fn Timetable.sooner(self, source: Size) -> Size? {
  if source < @on_time_end { none } else { @previous[source] }
}

// Of what a source can spare, the units that its location couldn't have sent in an earlier wave.
pub fn Timetable.fresh(self, spare: [Int], source: Size) -> Int {
  sooner = @sooner(source) else return spare[source]
  spare[source] - spare[sooner]
}

// Says which sources are open, and have no later alternative that's open.
pub fn Timetable.fullest_among(self, is_open: fn(Size) -> Bool) -> List<Bool> {
  var is_fullest = List.filled_by(@next.size, is_open)
  for days in @alternatives {
    last = days.find_last_where(source => is_fullest[source]) else continue
    for source in days[..last] { is_fullest[source] = false }
  }

  is_fullest
}
