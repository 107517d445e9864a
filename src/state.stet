// The stored data, and the rules that every change to it has to pass.
part flock, study

import server/saved_state { Tx }
import server/store
import ./access { acts_as, may_withdraw }
import ./bands { Bands, Reading, read_fully }
import ./birds { Bird, Capture }
import ./histories { History }
import ./roster { Roster, Sighting, could_be, could_only_be }
import ./seasons { Season, are_apart }

pub data Report { observer_id: Text, sighting: Sighting }

// Other writers wait for a change, so one that posts a record mustn't have to scan every bird.
data BirdIndexes { reading: store.Index<Text> }

BirdIndexes is store.Indexes<Text, Bird> {
  fn add_keys(edit self, _id: Text, bird: Bird) {
    claim every reading: Reading {
      if bird.ever_fits(reading) { @reading.has(index_key(reading)) }
    }

    readings = bird.readings()
    for done, reading in readings {
      invariant every earlier in readings[..done] { @reading.has(index_key(earlier)) }

      @reading.add(index_key(reading))
    }
  }
}

fn index_key(reading: Reading) -> Text { reading.map(band => band?.name else "?").join(" ") }

// A season's key is its name, and a bird's is the banders' id. Sightings' keys are in posting
// order.
pub type State {
  pub seasons: store.Table<Text, Season> = store.Table(),
  pub birds: store.Table<Text, Bird, store.InMemory, BirdIndexes> = store.Table(),
  pub sightings: store.Table<Text, Report> = store.Table(),
}

pub State is store.Tables

pub const database = saved_state.Database<State>.new()

// No day is in two seasons. That's so of a new server, and `State.rules` proves that it stays so.
pub spec fn State.has_seasons_apart(self) -> Bool {
  every name: Text, other_name: Text {
    if name != other_name
        and @seasons.row(name) is some(season)
        and @seasons.row(other_name) is some(other) {
      not season.overlaps(other)
    }
  }
}

pub proof fn new_state_has_seasons_apart() { claim State {}.has_seasons_apart() }

// The seasons and their names, earliest first.
pub fn State.calendar(self) -> List<(Text, Season)> {
  claim is_permutation(result, @seasons.entries())
  claim every at in 1..result.size { result[at - 1].1.first_day <= result[at].1.first_day }
  claim if @has_seasons_apart() { are_apart(result.map(((_, season)) => season)) }

  @seasons.all().to_list().sorted_by(((_, season)) => season.first_day)
}

// Returns whether `season` shares a day with one that has another name.
pub fn State.has_overlap(self, name: Str, season: Season) -> Bool {
  claim result == any other_name: Text {
    other_name != name and @seasons.row(other_name) is some(other) and other.overlaps(season)
  }

  @seasons.all().any(row => row.key() != name and row.value().overlaps(season))
}

// A capture is lost if its bands change, and a death if its date or its mark does.
fn loses_one_record_at_most(before: Bird?, after: Bird?) -> Bool {
  was = before else return true
  kept = if after is some(now) { Set.of(now.captures) } else { Set<Capture>() }
  lost = was.captures.filter(capture => not kept.has(capture))

  loses_death = was.died_on is not none
    and (after?.died_on != was.died_on or after?.died_from_capture != was.died_from_capture)
  if loses_death { lost.is_empty() } else { lost.all(capture => capture == lost[0]) }
}

// Records from before there was an earliest date may stay.
fn gains_no_early_record(before: Bird?, after: Bird?) -> Bool {
  now = after else return true
  if now.died_on is some(death) and death.year < 1900 and before?.died_on != death { return false }
  now.captures.all(
    capture => capture.date.year >= 1900 or (before is some(was) and was.captures.has(capture))
  )
}

pub State is saved_state.Stored {
  keeps_members = true

  fn rules(before: State, after: State, edit tx: Tx) {
    // A new table won't compile until it's listed here.
    State { seasons, birds, sightings } = after

    by_coordinator = seasons.all_changes(before.seasons, (_, _, _) => acts_as(tx, :coordinator))
    tx.guard_rule("only a coordinator changes the seasons", by_coordinator)

    no_overlap = seasons.all_changes(before.seasons, (name, _, saved) => {
      not (saved is some(season) and after.has_overlap(name, season))
    })

    kept_apart = tx.keeps_rule("no day is in two seasons", no_overlap)
    proved require kept_apart
    if not tx.skips_proof {
      proved require if before.has_seasons_apart() { after.has_seasons_apart() }
    }

    by_bander = birds.all_changes(before.birds, (_, _, _) => acts_as(tx, :bander))
    tx.guard_rule("only a bander changes a bird", by_bander)

    one_at_a_time =
      birds.all_changes(before.birds, (_, was, now) => loses_one_record_at_most(was, now))
    kept_other_records = tx.keeps_rule("a bird's record never takes another with it", one_at_a_time)
    proved require kept_other_records

    are_unedited =
      sightings.all_changes(before.sightings, (_, was, now) => was is none or now is none)
    kept_unedited = tx.keeps_rule("a sighting is never edited or overwritten", are_unedited)
    proved require kept_unedited

    by_observer = sightings.all_changes(before.sightings, (_, _, saved) => {
      acts_as(tx, :observer) and (saved is none or saved?.observer_id == tx.user_id)
    })

    tx.guard_rule("a sighting is posted by an observer, in their own name", by_observer)

    by_owner =
      sightings.all_old_rows(before.sightings, report => may_withdraw(tx, report.observer_id))
    kept_by_owner =
      tx.keeps_rule("only its observer or a coordinator withdraws a sighting", by_owner)
    proved require kept_by_owner

    no_early_bird =
      birds.all_changes(before.birds, (_, was, now) => gains_no_early_record(was, now))
    no_early_sighting =
      sightings.all_new_values(before.sightings, it => it.sighting.date.year, year => year >= 1900)
    no_early_season = seasons.all_changes(before.seasons, (_, _, saved) => {
      not (saved is some(season) and season.first_day.year < 1900)
    })

    kept_from_1900_on = tx.keeps_rule(
      "nothing new is dated before 1900",
      no_early_bird and no_early_sighting and no_early_season,
    )
    proved require kept_from_1900_on

    unchanged = [
      seasons.all_changes(before.seasons, (_, _, _) => false),
      birds.all_changes(before.birds, (_, _, _) => false),
      sightings.all_changes(before.sightings, (_, _, _) => false),
    ]
    kept_other_tables = tx.keeps_rule(
      "a change to one table leaves the others alone",
      unchanged.count(is_same => not is_same) <= 1,
    )
    proved require kept_other_tables
  }
}
