// Posts and withdraws captures and deaths. A bird's records share a row, so each function here
// claims that it changes the record that it names, and no other.
import time { Date }
import ./birds { Bird, Capture }
import ./state { State }

pub data Death { date: Date, from_capture: Bool }

spec fn has_capture(state: State, id: Str, capture: Capture) -> Bool {
  state.birds.row(id) is some(bird) and bird.captures.has(capture)
}

// The two states have the same captures of every bird.
pub spec fn have_same_captures(a: State, b: State) -> Bool {
  every id: Text, capture: Capture { has_capture(a, id, capture) == has_capture(b, id, capture) }
}

pub spec fn death_of(state: State, id: Str) -> Death? {
  bird = try state.birds.row(id)
  Death { date: try bird.died_on, from_capture: bird.died_from_capture }
}

spec fn differs_only_in_bird(before: State, after: State, id: Str) -> Bool {
  after.birds.differs_only_at(before.birds, id)
    and identical(after, State { ..before, birds: after.birds })
}

// Returns the bird as it now is.
pub fn add_capture(edit state: State, id: Str, capture: Capture, bands_changed: Bool) -> Bird {
  claim differs_only_in_bird(old state, state, id)
  claim every other: Capture {
    has_capture(state, id, other)
      == (has_capture(old state, id, other) or (succeeds and other == capture))
  }

  claim death_of(state, id) == death_of(old state, id)
  claim fails
    == ((old state).birds.row(id) is some(bird) and bird.rules_out_capture(capture, bands_changed))

  var bird = state.birds.get(id) else Bird(capture)
  bird.add_capture(capture, bands_changed)
  state.birds.put(id, bird)
  bird
}

// Returns false if there's no such capture.
pub fn withdraw_capture(edit state: State, id: Str, date: Date) -> Bool {
  claim differs_only_in_bird(old state, state, id)
  claim every other: Capture {
    has_capture(state, id, other) == (has_capture(old state, id, other) and other.date != date)
  }

  claim death_of(state, id) == death_of(old state, id)
  claim result
    == ((old state).birds.row(id) is some(bird)
      and any caught in bird.captures { caught.date == date })

  var bird = state.birds.get(id) else return false
  if not bird.remove_capture(date) { return false }
  save(edit state, id, bird)
  true
}

// Returns the bird as it now is, or none if there's no such bird.
pub fn set_death(edit state: State, id: Str, death: Death) -> Bird? {
  claim differs_only_in_bird(old state, state, id)
  claim have_same_captures(state, old state)
  claim death_of(state, id)
    == if succeeds and result is not none { some(death) } else { death_of(old state, id) }
  claim if succeeds { (result is none) == ((old state).birds.row(id) is none) }
  claim fails
    == ((old state).birds.row(id) is some(bird)
      and any caught in bird.captures { death.date < caught.date })

  var bird = try state.birds.get(id)
  bird.set_death(death.date, death.from_capture)
  state.birds.put(id, bird)
  bird
}

// Returns false if there's no such bird.
pub fn withdraw_death(edit state: State, id: Str) -> Bool {
  claim differs_only_in_bird(old state, state, id)
  claim have_same_captures(state, old state)
  claim death_of(state, id) is none
  claim result == ((old state).birds.row(id) is not none)

  var bird = state.birds.get(id) else return false
  bird.clear_death()
  save(edit state, id, bird)
  true
}

// A bird is known only by its captures and its death, so it goes with the last of them.
fn save(edit state: State, id: Str, take bird: Bird) {
  if bird.has_records() { state.birds.put(id, bird) } else { state.birds.remove(id) }
}
