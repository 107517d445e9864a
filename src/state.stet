// The stored data, and the rules that every change to it has to pass.
part flock, study

import server/saved_state { Tx }
import server/store
import ./access { acts_as, may_withdraw }
import ./bands { Bands, Reading, read_fully }
import ./birds { Bird, Capture }
import ./histories { History }
import ./roster { Roster, Sighting, could_be, could_only_be }
import ./seasons { Season, are_apart }

pub data Report { observer_id: Text, sighting: Sighting }

// Other writers wait for a change, so one that posts a record mustn't have to scan every bird.
data BirdIndexes { reading: store.Index<Text> }

BirdIndexes is store.Indexes<Text, Bird> {
  fn add_keys(edit self, _id: Text, bird: Bird) {
    claim every reading: Reading {
      if bird.ever_fits(reading) { @reading.has(index_key(reading)) }
    }

    readings = bird.readings()
    for done, reading in readings {
      invariant every earlier in readings[..done] { @reading.has(index_key(earlier)) }

      @reading.add(index_key(reading))
    }
  }
}

fn index_key(reading: Reading) -> Text { reading.map(band => band?.name else "?").join(" ") }

// A season's key is its name, and a bird's is the banders' id. Sightings' keys are in posting
// order.
pub type State {
  pub seasons: store.Table<Text, Season> = store.Table(),
  pub birds: store.Table<Text, Bird, store.InMemory, BirdIndexes> = store.Table(),
  pub sightings: store.Table<Text, Report> = store.Table(),
}

pub State is store.Tables

pub const database = saved_state.Database<State>.new()

// No day is in two seasons. That's so of a new server, and `State.rules` proves that it stays so.
pub spec fn State.has_seasons_apart(self) -> Bool {
  every name: Text, other_name: Text {
    if name != other_name
        and @seasons.row(name) is some(season)
        and @seasons.row(other_name) is some(other) {
      not season.overlaps(other)
    }
  }
}

pub proof fn new_state_has_seasons_apart() { claim State {}.has_seasons_apart() }

// The seasons and their names, earliest first.
pub fn State.calendar(self) -> List<(Text, Season)> {
  claim is_permutation(result, @seasons.entries())
  claim every at in 1..result.size { result[at - 1].1.first_day <= result[at].1.first_day }
  claim if @has_seasons_apart() { are_apart(result.map(((_, season)) => season)) }

  @seasons.all().to_list().sorted_by(((_, season)) => season.first_day)
}

// Returns whether `season` shares a day with one that has another name.
pub fn State.has_overlap(self, name: Str, season: Season) -> Bool {
  claim result == any other_name: Text {
    other_name != name and @seasons.row(other_name) is some(other) and other.overlaps(season)
  }

  @seasons.all().any(row => row.key() != name and row.value().overlaps(season))
}

// ## The rules that every change has to pass

pub State is saved_state.Stored {
  keeps_members = true

  // Each table's rules begin with who may change it. Every rule is checked on every change, and
  // those that are given to `keeps_rule` are proved too.
  fn rules(before: State, after: State, edit tx: Tx) {
    // A new table won't compile until it's listed here.
    State { seasons, birds, sightings } = after

    // Seasons.
    by_coordinator = seasons.all_changes(before.seasons, (_, _, _) => acts_as(tx, :coordinator))
    tx.guard_rule("only a coordinator changes the seasons", by_coordinator)

    no_overlap = seasons.all_changes(before.seasons, (name, _, saved) => {
      not (saved is some(season) and after.has_overlap(name, season))
    })

    kept_apart = tx.keeps_rule("no day is in two seasons", no_overlap)
    proved require kept_apart

    // That rule looks only at the seasons that changed, but the claims on the results need all of
    // them to be apart. Like `keeps_rule`, this leaves out a change that skips its proof, as the
    // tests that break a rule on purpose do. package.stet lets no route skip it.
    if not tx.skips_proof {
      proved require if before.has_seasons_apart() { after.has_seasons_apart() }
    }

    // Birds.
    by_bander = birds.all_changes(before.birds, (_, _, _) => acts_as(tx, :bander))
    tx.guard_rule("only a bander changes a bird", by_bander)

    one_at_a_time =
      birds.all_changes(before.birds, (_, was, now) => loses_one_record_at_most(was, now))
    kept_other_records = tx.keeps_rule("a bird's record never takes another with it", one_at_a_time)
    proved require kept_other_records

    // Sightings.
    by_observer = sightings.all_changes(before.sightings, (_, _, saved) => {
      acts_as(tx, :observer) and (saved is none or saved?.observer_id == tx.user_id)
    })

    tx.guard_rule("a sighting is posted by an observer, in their own name", by_observer)

    by_owner =
      sightings.all_old_rows(before.sightings, report => may_withdraw(tx, report.observer_id))
    kept_by_owner =
      tx.keeps_rule("only its observer or a coordinator withdraws a sighting", by_owner)
    proved require kept_by_owner

    are_unedited =
      sightings.all_changes(before.sightings, (_, was, now) => was is none or now is none)
    kept_unedited = tx.keeps_rule("a sighting is never edited or overwritten", are_unedited)
    proved require kept_unedited

    // All the tables.
    kept_early_dates_out =
      tx.keeps_rule("nothing new is dated before 1900", adds_no_early_date(before, after))
    proved require kept_early_dates_out

    kept_other_tables = tx.keeps_rule(
      "a change to one table leaves the others alone",
      changes_one_table_at_most(before, after),
    )
    proved require kept_other_tables
  }
}

// A capture is lost if its bands change, and a death if its date or its mark does.
fn loses_one_record_at_most(before: Bird?, after: Bird?) -> Bool {
  was = before else return true
  kept = if after is some(now) { Set.of(now.captures) } else { Set<Capture>() }
  lost = was.captures.filter(capture => not kept.has(capture))

  loses_death = was.died_on is not none
    and (after?.died_on != was.died_on or after?.died_from_capture != was.died_from_capture)
  if loses_death { return lost.is_empty() }

  // No two of a bird's captures are alike, so this means `lost.size <= 1`. It's put this way for
  // the proof, since the claims in bird_records.stet say which captures remain, and not how many.
  lost.all(capture => capture == lost[0])
}

// The routes check dates against their own copy of this, in inputs.stet. The two stay apart, so
// that a slip that lets an earlier date past the routes fails the rule's proof.
const earliest_year = 1900

fn adds_no_early_date(before: State, after: State) -> Bool {
  no_early_season = after.seasons.all_changes(before.seasons, (_, _, saved) => {
    not (saved is some(season) and season.first_day.year < earliest_year)
  })

  no_early_bird =
    after.birds.all_changes(before.birds, (_, was, now) => gains_no_early_record(was, now))
  no_early_sighting = after.sightings.all_new_values(
    before.sightings,
    report => report.sighting.date.year,
    year => year >= earliest_year,
  )

  no_early_season and no_early_bird and no_early_sighting
}

// Records from before there was an earliest date may stay.
fn gains_no_early_record(before: Bird?, after: Bird?) -> Bool {
  now = after else return true
  if now.died_on is some(death) and death.year < earliest_year and before?.died_on != death {
    return false
  }

  now.captures.all(
    capture => capture.date.year >= earliest_year
      or (before is some(was) and was.captures.has(capture))
  )
}

fn changes_one_table_at_most(before: State, after: State) -> Bool {
  // No changed row passes a test that's always false, so each of these says that its table has
  // none. That reads only this change's edits, and not the whole table.
  unchanged = [
    after.seasons.all_changes(before.seasons, (_, _, _) => false),
    after.birds.all_changes(before.birds, (_, _, _) => false),
    after.sightings.all_changes(before.sightings, (_, _, _) => false),
  ]
  unchanged.count(is_same => not is_same) <= 1
}
