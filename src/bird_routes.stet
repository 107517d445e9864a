// The routes for captures and deaths, and for the birds that they add up to.
import error
import json { Json }
import time { Date }
import server/http { Created, Reply, Request, Response }
import server/verbs { Verbs }
import ./access { Bander, Observer }
import ./bands { Bands, read_fully }
import ./bird_records { Death }
import ./birds { Bird, BirdId, Capture, Contradiction }
import ./inputs { PageQuery }
import ./receipts
import ./state { database }

pub fn add_routes(edit router: http.Router<Text>) {
  router.write("POST /captures", add_capture)
  router.read("GET /birds", list)
  router.read("GET /birds/:id", show)
  router.write("DELETE /birds/:id/captures/:date", delete_capture)
  router.write("PUT /birds/:id/death", set_death)
  router.write("DELETE /birds/:id/death", delete_death)
}

data BirdReply {
  id: Text,
  bands: Bands?,
  caught_on: List<Date>,
  died_on: Date?,

  // A receipt that an earlier release stored may not have these.
  died_from_capture: Bool = false,
  captures: List<Capture> = [],
}

BirdReply is Json { writes_null = true }

fn describe(id: Str, bird: Bird) -> BirdReply {
  BirdReply {
    id,
    bands: bird.latest_bands(),
    caught_on: bird.caught_on(),
    died_on: bird.died_on,
    died_from_capture: bird.died_from_capture,
    captures: bird.captures,
  }
}

fn refusal(contradiction: Contradiction) -> error.Error {
  match contradiction {
    :other_bands => error.conflict(
      "that bird is recorded with other bands, so check its id, or else send bands_changed",
      code: "other_bands",
    )
    :other_bands_that_day =>
      error.conflict("that bird has a capture with other bands on that day", code: "other_bands")
    :caught_after_death =>
      error.conflict("a bird can't be caught after its death", code: "caught_after_death")
  }
}

data BirdPage { birds: List<BirdReply>, next: Text? }
BirdPage is Json { writes_null = true }

fn list(_: Observer, request: Request, query: PageQuery) -> BirdPage {
  database.read(request, state => {
    page = state.birds.all().page(query.from, query.limit, (id, bird) => describe(id, bird))
    BirdPage { birds: page.items, next: page.next }
  })
}

fn show(_: Observer, id: Str) -> BirdReply {
  describe(id, error.found(database.state().birds.get(id)))
}

data NewCapture {
  bird: BirdId,
  date: Date,
  bands: Bands,
  released_with: Bands?,
  bands_changed: Bool = false,
}

NewCapture is Json { null_is_none = false }

data Receipt is Json { bird: BirdReply }
data CaptureReply is Json { bird: BirdReply, same_bands_as: List<Text> }

// A receipt with no `captures` was stored when a bird's bands couldn't change.
fn Receipt.full_bird(self) -> BirdReply {
  if @bird.captures.is_empty() and @bird.bands is some(bands) {
    captures = @bird.caught_on.map(date => Capture { date, bands, released_with: bands })
    return BirdReply { ..@bird, captures }
  }

  @bird
}

// A combination that's already in use is reported, and not refused. The bird is wearing it either
// way, and if it went unrecorded, its sightings would be credited to its lookalike.
fn add_capture(bander: Bander, request: Request, new: NewCapture) -> Response {
  inputs.check_not_early(new.date)
  released_with = new.released_with else new.bands
  for bands in [new.bands, released_with] { inputs.check_shows_a_band(read_fully(bands)) }

  saved = database.write(request, bander.caller, (state, tx) => {
    inputs.check_not_future(new.date, tx.now)
    capture = Capture { date: new.date, bands: new.bands, released_with }
    bird = bird_records.add_capture(edit state, new.bird, capture, new.bands_changed) catch e {
      fail refusal(e)
    }

    Created(Receipt { bird: describe(new.bird, bird) }).respond()
  })

  // This comes after the change, so that two banders who post at once can't both miss the other.
  same_bands_as = database.state().wearers_of(released_with).filter(id => id != new.bird)
  receipts.expand(saved, (receipt: Receipt) => CaptureReply {
    bird: receipt.full_bird(),
    same_bands_as,
  })
}

fn delete_capture(bander: Bander, request: Request, id: Str, date: Date) -> Response {
  database.write(request, bander.caller, (state, _) => {
    if not bird_records.withdraw_capture(edit state, id, date) { fail error.not_found() }
    http.empty(204)
  })
}

data NewDeath is Json { date: Date, from_capture: Bool = false }

fn set_death(bander: Bander, request: Request, id: Str, new: NewDeath) -> Response {
  inputs.check_not_early(new.date)
  database.write(request, bander.caller, (state, tx) => {
    inputs.check_not_future(new.date, tx.now)
    death = Death { date: new.date, from_capture: new.from_capture }
    bird = bird_records.set_death(edit state, id, death) catch e { fail refusal(e) }
    http.json_of(200, describe(id, error.found(bird)))
  })
}

fn delete_death(bander: Bander, request: Request, id: Str) -> Response {
  database.write(request, bander.caller, (state, _) => {
    if not bird_records.withdraw_death(edit state, id) { fail error.not_found() }
    http.empty(204)
  })
}
