// Boils the stored records down to histories. The spec functions say what those have to show, in
// terms of the stored rows alone.
part of state

pub spec fn State.was_caught(self, id: Str, season: Season) -> Bool {
  @birds.row(id) is some(bird) and any caught in bird.captures { season.includes(caught.date) }
}

pub spec fn State.has_sighting(self, sighting: Sighting) -> Bool {
  any key: Text {
    @sightings.row(key) is some(report) and report.sighting == sighting
  }
}

spec fn State.was_sighted(self, id: Str, season: Season) -> Bool {
  any sighting: Sighting {
    @has_sighting(sighting) and season.includes(sighting.date) and @is_credited(id, sighting)
  }
}

pub spec fn State.was_seen(self, id: Str, season: Season) -> Bool {
  @was_caught(id, season) or @was_sighted(id, season)
}

// The bird has a marked death in that season. Texts on Jolly-Seber call this a loss on capture.
pub spec fn State.died_from_capture_in(self, id: Str, season: Season) -> Bool {
  @birds.row(id) is some(bird)
    and bird.died_from_capture
    and bird.died_on is some(day)
    and season.includes(day)
}

// No bird is seen in a season that ended before it was banded, or began after it died.
pub proof fn is_only_seen_alive(state: State, id: Str, season: Season) {
  require state.was_seen(id, season)
  claim state.birds.row(id) is some(bird)
    and any caught in bird.captures { caught.date <= season.last_day }
    and if bird.died_on is some(death) { season.first_day <= death }
}

pub spec fn State.has_history(self, id: Str, history: History, calendar: [(Text, Season)]) -> Bool {
  every at in history.seen_in { at < calendar.size } and every at, (_, season) in calendar {
    history.seen_in.has(at) == @was_seen(id, season)
      and history.caught_in.has(at) == @was_caught(id, season)
      and if @has_seasons_apart() {
        (history.died_from_capture_in == at) == @died_from_capture_in(id, season)
      }
  }
}

// Each history is at the same position as its bird's id.
pub data Study { season_names: List<Text>, bird_ids: List<Text>, histories: List<History> }

pub fn State.study(self) -> Study {
  claim result.season_names == @calendar().map(((name, _)) => name)
  claim result.bird_ids == @bird_ids()
  claim result.histories.size == result.bird_ids.size
  claim every at, id in result.bird_ids { @has_history(id, result.histories[at], @calendar()) }

  calendar = @calendar()
  seasons = calendar.map(((_, season)) => season)
  flock = @all_birds()
  sightings = @all_sightings()
  prove every at, id in flock.ids {
    every season in seasons {
      histories.was_seen(flock.roster.birds, at, season, sightings) == @was_seen(id, season)
    }
  } by {
    seen_in_flock(self, flock, sightings, at, season)
  }

  Study {
    season_names: calendar.map(((name, _)) => name),
    bird_ids: flock.ids,
    histories: histories.build(seasons, flock.roster, sightings),
  }
}

// The state as it would be if no sighting were stored.
pub fn State.without_sightings(self) -> State {
  claim identical(result.seasons, @seasons) and identical(result.birds, @birds)
  claim every id: Text, season: Season { result.was_seen(id, season) == @was_caught(id, season) }

  State { seasons: copy @seasons, birds: copy @birds }
}

fn State.all_sightings(self) -> List<Sighting> {
  claim every sighting: Sighting { result.has(sighting) == @has_sighting(sighting) }

  var found = List<Sighting>()
  for row in @sightings.all() {
    // Nothing is made up, and nothing that's been passed is left out.
    invariant every sighting in found { @has_sighting(sighting) }
    invariant every key: Text {
      if @sightings.row(key) is some(report) {
        _rest.rows_left().has(key) or found.has(report.sighting)
      }
    }

    found.push(row.value().sighting)
  }

  found
}

proof fn seen_in_flock(state: State, flock: Flock, sightings: [Sighting], at: Int, season: Season) {
  require every reading: Reading { flock.covers(state, reading) }
  require 0 <= at < flock.ids.size
  require every sighting: Sighting { sightings.has(sighting) == state.has_sighting(sighting) }
  claim histories.was_seen(flock.roster.birds, at, season, sightings)
    == state.was_seen(flock.ids[at], season)

  prove every sighting in sightings {
    could_only_be(flock.roster.birds, at, sighting) == state.is_credited(flock.ids[at], sighting)
  } by {
    flock_stands_for_state(flock, state, sighting)
  }
}
