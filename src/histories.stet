// Turns captures and sightings into a seen-or-unseen history for each bird.
import time { Date }
import ./birds { Bird }
import ./roster { Roster, Sighting, could_only_be }
import ./seasons { Season, are_apart }

// A season is named by its position in the study's seasons, earliest first.
pub data History {
  seen_in: List<Size>,
  caught_in: List<Size> = [],  // those of `seen_in` in which it was caught, and not only sighted
  died_from_capture_in: Size? = none,
}

pub fn History.is_seen(self, season: Size) -> Bool { @seen_in.has(season) }
pub fn History.is_caught(self, season: Size) -> Bool { @caught_in.has(season) }
pub fn History.is_seen_before(self, season: Size) -> Bool { @seen_in.any(other => other < season) }
pub fn History.is_seen_after(self, season: Size) -> Bool { @seen_in.any(other => other > season) }

pub fn History.is_released(self, season: Size) -> Bool {
  @is_seen(season) and @died_from_capture_in != season
}

// The history as ecologists write it, such as "01101", with a 1 for each season that it was seen.
pub fn History.digits(self, season_count: Size) -> Text {
  claim result.size == season_count
  claim every at in 0..season_count {
    result[at] == if @seen_in.has(at) { '1' } else { '0' }
  }

  var digits = ""
  for season in 0..season_count {
    digits.push(if @is_seen(season) { '1' } else { '0' })
  }

  digits
}

// The bird was caught in that season, or was the only one to fit one of the season's sightings.
pub spec fn was_seen(birds: [Bird], at: Int, season: Season, sightings: [Sighting]) -> Bool {
  (birds.get(at) is some(bird) and any caught in bird.captures { season.includes(caught.date) })
    or any sighting in sightings {
      season.includes(sighting.date) and could_only_be(birds, at, sighting)
    }
}

// The history has just the seasons of the bird's captures, and that of a death from capture.
pub spec fn has_banders_records(history: History, bird: Bird, seasons: [Season]) -> Bool {
  every at in 0..seasons.size {
    history.caught_in.has(at) == any caught in bird.captures { seasons[at].includes(caught.date) }
      and if are_apart(seasons) {
        (history.died_from_capture_in == at)
          == (bird.died_from_capture and bird.died_on is some(day) and seasons[at].includes(day))
      }
  }
}

// Returns a history for each of the roster's birds, in the same order.
pub fn build(seasons: [Season], roster: Roster, sightings: [Sighting]) -> List<History> {
  claim result.size == roster.birds.size
  claim every at in 0..result.size {
    every season in 0..seasons.size {
      result[at].seen_in.has(season) == was_seen(roster.birds, at, seasons[season], sightings)
    }
  }

  claim every history in result {
    every season in history.seen_in { season < seasons.size }
  }

  claim every at in 0..result.size { has_banders_records(result[at], roster.birds[at], seasons) }

  sighted_on = days_sighted(roster, sightings)

  // A bird has a day in a season just when one of that season's sightings is credited to it.
  prove every at, days in sighted_on {
    every season in seasons {
      days.any(day => season.includes(day)) == any sighting in sightings {
        season.includes(sighting.date) and could_only_be(roster.birds, at, sighting)
      }
    }
  }

  List.filled_by(roster.birds.size, at => history_of(roster.birds[at], sighted_on[at], seasons))
}

// The dates of the sightings that are credited to each bird.
fn days_sighted(roster: Roster, sightings: [Sighting]) -> List<List<Date>> {
  claim result.size == roster.birds.size
  claim are_days_sighted(result, roster.birds, sightings)

  var days = List.filled(roster.birds.size, List<Date>())
  for done, sighting in sightings {
    invariant are_days_sighted(days, roster.birds, sightings[..done])

    if roster.resolve(sighting) is :credited(at) { days[at].push(sighting.date) }
  }

  days
}

spec fn are_days_sighted(days: [List<Date>], birds: [Bird], sightings: [Sighting]) -> Bool {
  every at in 0..days.size {
    every day: Date {
      days[at].has(day)
        == any sighting in sightings { sighting.date == day and could_only_be(birds, at, sighting) }
    }
  }
}

fn history_of(bird: Bird, sighted_on: [Date], seasons: [Season]) -> History {
  claim every at in 0..seasons.size {
    result.seen_in.has(at)
      == (bird.captures.any(caught => seasons[at].includes(caught.date))
        or sighted_on.any(day => seasons[at].includes(day)))
  }

  claim every season in result.seen_in { season < seasons.size }
  claim has_banders_records(result, bird, seasons)

  caught_on = bird.caught_on()
  History {
    seen_in: seasons_of(caught_on + sighted_on, seasons),
    caught_in: seasons_of(caught_on, seasons),
    died_from_capture_in: seasons.find_where(
      season => bird.died_from_capture and bird.died_on is some(day) and season.includes(day)
    ),
  }
}

// The positions of the seasons that include any of these days.
fn seasons_of(days: [Date], seasons: [Season]) -> List<Size> {
  claim every at: Size {
    result.has(at) == (at < seasons.size and days.any(day => seasons[at].includes(day)))
  }

  var found = List<Size>()
  for at, season in seasons {
    if days.any(day => season.includes(day)) { found.push(at) }
  }

  found
}
