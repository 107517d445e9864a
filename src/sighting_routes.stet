// The routes for sightings. Each reply resolves a sighting afresh, since a capture or a death
// that's posted later can change which birds it fits.
import error
import json { Json }
import time { Date }
import server/http { Created, Reply, Request, Response }
import server/members { Members }
import server/verbs { Verbs }
import ./access { Observer }
import ./bands { Reading }
import ./birds { Bird }
import ./inputs { PageSize }
import ./receipts
import ./roster { Sighting, is_candidate }
import ./state { database, flock_stands_for_state, Flock, Report, State }

pub fn add_routes(edit router: http.Router<Text>) {
  router.write("POST /sightings", add)
  router.read("GET /sightings", list)
  router.read("GET /sightings/:id", show)
  router.write("DELETE /sightings/:id", delete)
}

type Status = credited | ambiguous | unmatched

data SightingReply {
  id: Text,
  observer: Text?,
  date: Date,
  bands: Reading,
  status: Status,
  bird: Text?,
  candidates: List<Text>,
}

SightingReply is Json { writes_null = true }

// The reply shows the sighting, and what all of the stored birds make of it.
spec fn shows(reply: SightingReply, sighting: Sighting, state: State) -> Bool {
  reply.date == sighting.date
    and reply.bands == sighting.bands
    and state.are_candidates(reply.candidates, sighting)
    and every id: Text { (reply.bird == id) == state.is_credited(id, sighting) }
    and (reply.status is :credited) == (reply.bird is not none)
    and (reply.status is :unmatched) == (reply.candidates.size == 0)
}

// `flock` has to include every bird that the sighting's bands fit.
fn describe(id: Str, report: Report, flock: Flock, team: Members) -> SightingReply {
  claim result.id == id
  claim every state: State {
    if flock.covers(state, report.sighting.bands) { shows(result, report.sighting, state) }
  } by {
    flock_stands_for_state(flock, state, report.sighting)
  }

  Report { observer_id, sighting } = report
  resolution = flock.roster.resolve(sighting)
  SightingReply {
    id,
    observer: team.get(observer_id)?.name,
    date: sighting.date,
    bands: sighting.bands,
    status: status_of(resolution),
    bird: if resolution is :credited(at) { flock.ids[at] } else { none },
    candidates: flock.candidates(sighting),
  }
}

fn describe_one(state: State, id: Str, team: Members) -> SightingReply? {
  claim (result is none) == (state.sightings.row(id) is none)
  claim if result is some(reply) and state.sightings.row(id) is some(report) {
    reply.id == id and shows(reply, report.sighting, state)
  }

  report = try state.sightings.get(id)
  describe(id, report, state.birds_fitting(report.sighting.bands), team)
}

table status_of(resolution: roster.Resolution) -> Status {
  :credited(_) => :credited
  :ambiguous   => :ambiguous
  :unmatched   => :unmatched
}

data NewSighting is Json { date: Date, bands: Reading }
data Receipt is Json { id: Text }

fn add(observer: Observer, request: Request, new: NewSighting) -> Response {
  inputs.check_not_early(new.date)
  inputs.check_shows_a_band(new.bands)
  sighting = Sighting { date: new.date, bands: new.bands }

  // A busy server may refuse a long read, so this comes before anything is saved.
  flock = database.read(request, state => state.birds_fitting(sighting.bands))

  saved = database.write(request, observer.caller, (state, tx) => {
    inputs.check_not_future(sighting.date, tx.now)
    id = tx.new_id()
    state.sightings.insert(id, Report { observer_id: tx.user_id, sighting })
    Created(Receipt { id }).respond()
  })

  report = Report { observer_id: observer.caller.id, sighting }
  team = database.members()
  receipts.expand(saved, (receipt: Receipt) => describe(receipt.id, report, flock, team))
}

fn show(_: Observer, request: Request, id: Str) -> SightingReply {
  team = database.members()
  database.read(request, state => error.found(describe_one(state, id, team)))
}

data Search is http.Query { status: Status?, bird: Text?, from: Text = "", limit: PageSize = 100 }

data SightingPage { sightings: List<SightingReply>, next: Text? }
SightingPage is Json { writes_null = true }

fn list(_: Observer, request: Request, search: Search) -> SightingPage {
  team = database.members()
  database.read(request, state => error.found(find_page(state, search, team)))
}

// Returns none if the search names a bird that isn't there.
fn find_page(state: State, search: Search, team: Members) -> SightingPage? {
  claim (result is none) == (search.bird is some(id) and state.birds.row(id) is none)
  claim before describe(_, report, _, _) {
    if search.bird is some(id) { state.could_be(id, report.sighting) }
  }

  // With the claim on `describe`, this makes a list agree with a sighting that's read by itself.
  claim before describe(_, report, birds, _) { birds.covers(state, report.sighting.bands) }

  wanted_bird: Bird? = if search.bird is some(id) { try state.birds.get(id) } else { none }
  flock = state.all_birds()
  page = state.sightings.all().reversed().page(search.from, search.limit, (id, report) => {
    if wanted_bird is some(bird) and not is_candidate(bird, report.sighting) { return none }
    status = status_of(flock.roster.resolve(report.sighting))
    if search.status is some(wanted) and status != wanted { return none }
    describe(id, report, flock, team)
  })

  SightingPage { sightings: page.items, next: page.next }
}

fn delete(observer: Observer, request: Request, id: Str) -> Response {
  database.write(request, observer.caller, (state, tx) => {
    report = error.found(state.sightings.get(id))
    if not access.may_withdraw(tx, report.observer_id) {
      fail error.forbidden("that's another observer's sighting")
    }

    state.sightings.remove(id)
    http.empty(204)
  })
}
