// The routes that say when the field seasons are.
import error
import json { Json }
import time { Date }
import server/http { Request, Response }
import server/verbs { Verbs }
import ./access { Coordinator, Observer }
import ./inputs
import ./seasons { Season, max_name_bytes }
import ./state { database }

pub fn add_routes(edit router: http.Router<Text>) {
  router.read("GET /seasons", list)
  router.write("PUT /seasons/:name", set)
  router.write("DELETE /seasons/:name", delete)
}

data SeasonDays is Json { first_day: Date, last_day: Date }
data SeasonReply is Json { name: Text, first_day: Date, last_day: Date }

// The limit isn't in the type of `name`, since a path that doesn't fit its type gets 404.
fn set(caller: Coordinator, request: Request, name: Str, days: SeasonDays) -> Response {
  error.check(name.size <= max_name_bytes, "a season's name can't be over {max_name_bytes} bytes")
  SeasonDays { first_day, last_day } = days
  inputs.check_not_early(min(first_day, last_day))
  if last_day < first_day {
    fail error.bad_request("a season can't end before it begins")
  }

  season = Season { first_day, last_day }

  database.write(request, caller, (state, _) => {
    if state.has_overlap(name, season) {
      fail error.conflict("another season has some of those days", code: "seasons_overlap")
    }

    state.seasons.put(name, season)
    http.json_of(200, SeasonReply { name, first_day, last_day })
  })
}

// The records from its days are kept, and count again if another season takes those days.
fn delete(caller: Coordinator, request: Request, name: Str) -> Response {
  database.write(request, caller, (state, _) => {
    if not state.seasons.has(name) { fail error.not_found() }
    state.seasons.remove(name)
    http.empty(204)
  })
}

data SeasonList is Json { seasons: List<SeasonReply> }

fn list(_: Observer, request: Request) -> SeasonList {
  database.read(request, state => {
    seasons = state.calendar().map(((name, season)) => {
      SeasonReply { name, first_day: season.first_day, last_day: season.last_day }
    })

    SeasonList { seasons }
  })
}
