// Fetches the stored birds that sightings are resolved against.
part of state

pub spec fn State.bird_ids(self) -> List<Text> { @birds.entries().map(((id, _)) => id) }

// The sighting could be of the bird that's stored under this id.
pub spec fn State.could_be(self, id: Str, sighting: Sighting) -> Bool {
  @birds.row(id) is some(bird) and could_be(bird, sighting)
}

// The sighting could be of that bird, and of no other that's stored.
pub spec fn State.is_credited(self, id: Str, sighting: Sighting) -> Bool {
  @could_be(id, sighting) and every other: Text { other == id or not @could_be(other, sighting) }
}

// The list has each of the sighting's candidates once, and no other id.
pub spec fn State.are_candidates(self, ids: [Text], sighting: Sighting) -> Bool {
  every id: Text { ids.has(id) == @could_be(id, sighting) } and every at, id in ids {
    every earlier in 0..at { ids[earlier] != id }
  }
}

// Some birds, each at the same position as its id.
pub data Flock { ids: List<Text>, roster: Roster }

// The flock has only stored birds, none of them twice, and it has each one that fits the reading.
pub spec fn Flock.covers(self, state: State, reading: Reading) -> Bool {
  @ids.size == @roster.birds.size
    and every at, id in @ids { identical(state.birds.row(id), some(@roster.birds[at])) }
    and every at, id in @ids {
      every earlier in 0..at { @ids[earlier] != id }
    }
    and every id: Text {
      if state.birds.row(id) is some(bird) and bird.ever_fits(reading) { @ids.has(id) }
    }
}

proof fn flock_has_candidates(flock: Flock, state: State, sighting: Sighting) {
  require flock.covers(state, sighting.bands)
  claim every id: Text {
    state.could_be(id, sighting)
      == any at, other in flock.ids { other == id and could_be(flock.roster.birds[at], sighting) }
  }
}

// So it makes no difference which of the two flocks below a sighting is resolved against.
pub proof fn flock_stands_for_state(flock: Flock, state: State, sighting: Sighting) {
  require flock.covers(state, sighting.bands)
  claim every at, id in flock.ids {
    could_only_be(flock.roster.birds, at, sighting) == state.is_credited(id, sighting)
  }
}

pub fn Flock.candidates(self, sighting: Sighting) -> List<Text> {
  claim every state: State {
    if @covers(state, sighting.bands) { state.are_candidates(result, sighting) }
  } by {
    if @covers(state, sighting.bands) { flock_has_candidates(self, state, sighting) }
  }

  @roster.candidates(sighting).map(at => @ids[at])
}

pub fn State.all_birds(self) -> Flock {
  claim every reading: Reading { result.covers(self, reading) }
  claim result.ids == @bird_ids()

  (ids, birds) = (@birds.all().keys(), @birds.all().values())
  spec rows = @birds.entries()
  prove ids.size == rows.size and birds.size == rows.size

  Flock { ids, roster: Roster(birds) }
}

// The birds that have worn bands that fit the reading, living or dead.
pub fn State.birds_fitting(self, reading: Reading) -> Flock {
  claim result.covers(self, reading)

  rows = @birds.all_with_key(it => it.reading, index_key(reading)).to_list()
  Flock { ids: rows.map(((id, _)) => id), roster: Roster(rows.map(((_, bird)) => bird)) }
}

// The ids of the birds, living or dead, with a capture that names these bands.
pub fn State.wearers_of(self, worn: Bands) -> List<Text> {
  @birds.all_with_key(it => it.reading, index_key(read_fully(worn))).keys()
}
