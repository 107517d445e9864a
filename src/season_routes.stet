// The routes that say when the field seasons are.
import error
import json { Json }
import time { Date }
import server/http { Request, Response, Staff }
import server/verbs { Verbs }
import ./seasons { Season, SeasonName }
import ./state { database }

pub fn add_routes(edit router: http.Router<Text>) { router.write("PUT /seasons/:name", set) }

data SeasonDays is Json { first_day: Date, last_day: Date }
data SeasonReply is Json { name: Text, first_day: Date, last_day: Date }

fn set(caller: Staff<Text>, request: Request, name: SeasonName, days: SeasonDays) -> Response {
  SeasonDays { first_day, last_day } = days
  if last_day < first_day {
    fail error.bad_request("a season can't end before it begins")
  }

  season = Season { first_day, last_day }

  database.write(request, caller, (state, _) => {
    if state.has_overlap(name, season) {
      fail error.conflict("another season has some of those days", code: "seasons_overlap")
    }

    state.seasons.put(name, season)
    http.json_of(200, SeasonReply { name, first_day, last_day })
  })
}
