// The stored data, and the rules that every change to it has to pass.
import server/saved_state { Tx }
import server/store
import ./access { acts_as }
import ./bands { Reading, fits }
import ./birds { Bird }
import ./seasons { Season }

pub type State {
  pub seasons: store.Table<Text, Season> = store.Table(),  // by name
  pub birds: store.Table<Text, Bird> = store.Table(),      // by the banders' id
}

pub State is store.Tables

pub const database = saved_state.Database<State>.new()

// The seasons and their names, earliest first.
pub fn State.calendar(self) -> List<(Text, Season)> {
  @seasons.all().to_list().sorted_by(((_, season)) => season.first_day)
}

// Returns whether `season` shares a day with one that has another name.
pub fn State.has_overlap(self, name: Str, season: Season) -> Bool {
  @seasons.all().any(row => row.key() != name and row.value().overlaps(season))
}

// Some birds, each at the same position as its id.
pub data Flock { ids: List<Text> = [], birds: List<Bird> = [] }

// The birds whose bands fit the reading, living or dead.
pub fn State.birds_fitting(self, reading: Reading) -> Flock {
  var flock = Flock {}
  @birds.with_prefix("", (id, bird) => {
    if fits(reading, bird.bands) {
      flock.ids.push(id)
      flock.birds.push(bird)
    }
  })

  flock
}

pub State is saved_state.Stored {
  keeps_members = true

  fn rules(before: State, after: State, edit tx: Tx) {
    // A new table won't compile until it's listed here.
    State { seasons, birds } = after

    by_coordinator = seasons.all_changes(before.seasons, (_, _, _) => acts_as(tx, :coordinator))
    tx.guard_rule("only a coordinator changes the seasons", by_coordinator)

    are_apart = seasons.all_changes(before.seasons, (name, _, saved) => {
      not (saved is some(season) and after.has_overlap(name, season))
    })

    tx.guard_rule("no day is in two seasons", are_apart)

    by_bander = birds.all_changes(before.birds, (_, _, _) => acts_as(tx, :bander))
    tx.guard_rule("only a bander changes a bird", by_bander)
  }
}
