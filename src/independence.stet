// Proves what the histories and counts don't depend on: the order in which records were posted, and
// deaths that capture didn't cause. Nothing here runs.
import time { Date }
import ./bird_records { death_of, have_same_captures }
import ./birds
import ./census { are_counts }
import ./counts { Counts }
import ./roster { Sighting }
import ./seasons { Season }
import ./state { State }

// A history depends only on which records there are, and not on their order or their repeats.
pub proof fn posting_order_is_ignored(a: State, b: State, id: Text, season: Season) {
  require have_same_captures(a, b)
  require every bird: Text { death_of(a, bird) == death_of(b, bird) }
  require every sighting: Sighting { a.has_sighting(sighting) == b.has_sighting(sighting) }
  claim a.was_seen(id, season) == b.was_seen(id, season)
  claim a.was_caught(id, season) == b.was_caught(id, season)
  claim a.died_from_capture_in(id, season) == b.died_from_capture_in(id, season)

  prove every bird: Text { has_captures_of(a, b, bird) and has_captures_of(b, a, bird) } by {
    captures_carry_over(a, b, bird)
    captures_carry_over(b, a, bird)  // The same argument works the other way.
  }

  prove every bird: Text, sighting: Sighting {
    a.could_be(bird, sighting) == b.could_be(bird, sighting)
  } by {
    candidates_carry_over(a, b, bird, sighting)
  }
}

spec fn death_from_capture_of(state: State, id: Str) -> Date? {
  death = try death_of(state, id)
  if death.from_capture { death.date } else { none }
}

// The two states may differ in any deaths that capture didn't cause. Unless that changes who a
// sighting is credited to, they have the same counts, and the estimates follow from those alone.
pub proof fn other_deaths_are_ignored(
  a: State,
  b: State,
  counts: Counts,
  ids: [Text],
  calendar: [(Text, Season)],
  at: Int,
) {
  require have_same_captures(a, b)
  require every bird: Text {
    death_from_capture_of(a, bird) == death_from_capture_of(b, bird)
  }

  require every sighting: Sighting { a.has_sighting(sighting) == b.has_sighting(sighting) }
  require every bird: Text, sighting: Sighting {
    if a.has_sighting(sighting) {
      a.is_credited(bird, sighting) == b.is_credited(bird, sighting)
    }
  }

  claim are_counts(counts, a, ids, calendar, at) == are_counts(counts, b, ids, calendar, at)

  prove every bird: Text { has_captures_of(a, b, bird) and has_captures_of(b, a, bird) } by {
    captures_carry_over(a, b, bird)
    captures_carry_over(b, a, bird)  // The same argument works the other way.
  }

  census.counts_carry_over(a, b, counts, ids, calendar, at)
}

// ## Steps of those proofs

// Each of the bird's captures in `a` is in `b`.
spec fn has_captures_of(a: State, b: State, id: Str) -> Bool {
  bird = a.birds.row(id) else return true
  every capture in bird.captures { b.birds.row(id) is some(same) and same.captures.has(capture) }
}

proof fn captures_carry_over(a: State, b: State, id: Text) {
  require have_same_captures(a, b)
  claim has_captures_of(a, b, id)
}

proof fn candidates_carry_over(a: State, b: State, id: Text, sighting: Sighting) {
  require has_captures_of(a, b, id), has_captures_of(b, a, id)
  require death_of(a, id) == death_of(b, id)
  claim a.could_be(id, sighting) == b.could_be(id, sighting)

  if a.birds.row(id) is some(in_a) and b.birds.row(id) is some(in_b) {
    birds.only_records_matter(in_a, in_b, sighting.bands, sighting.date)
  }
}
