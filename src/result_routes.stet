// The routes for what the records add up to.
import error
import json { Json }
import settings
import server/http { Request }
import server/verbs { Verbs }
import ./access { Observer }
import ./jolly_seber { Minimum }
import ./results { Records, SeasonResult, results_from }
import ./state { database, State }

pub fn add_routes(edit router: http.Router<Text>) {
  router.read("GET /histories", list_histories)
  router.read("GET /histories/:id", show_history)
  router.read("GET /estimates", list_estimates)
  router.read("GET /estimates/:season", show_estimate)
}

data HistoryRow { id: Text, history: Text }
data HistoryTable is Json { seasons: List<Text>, birds: List<HistoryRow> }

// This isn't in pages, since an analysis needs every row to be from the same moment.
fn list_histories(_: Observer, request: Request) -> HistoryTable {
  database.read(request, history_table)
}

fn history_table(state: State) -> HistoryTable {
  claim result.seasons == state.calendar().map(((name, _)) => name)
  claim result.birds.map(row => row.id) == state.bird_ids()
  claim every row in result.birds {
    row.history.size == state.calendar().size and every at, (_, season) in state.calendar() {
      row.history[at] == if state.was_seen(row.id, season) { '1' } else { '0' }
    }
  }

  study = state.study()
  birds = List.filled_by(study.bird_ids.size, at => {
    HistoryRow {
      id: study.bird_ids[at],
      history: study.histories[at].digits(study.season_names.size),
    }
  })

  HistoryTable { seasons: study.season_names, birds }
}

data Presence { season: Text, seen: Bool }
data BirdHistory is Json { id: Text, seasons: List<Presence> }

fn show_history(_: Observer, request: Request, id: Str) -> BirdHistory {
  database.read(request, state => error.found(bird_history(state, id)))
}

fn bird_history(state: State, id: Str) -> BirdHistory? {
  claim (result is none) == not state.bird_ids().has(id)
  claim if result is some(found) {
    found.id == id
      and found.seasons.size == state.calendar().size
      and every at, (name, season) in state.calendar() {
        found.seasons[at].season == name and found.seasons[at].seen == state.was_seen(id, season)
      }
  }

  study = state.study()
  history = study.histories[try study.bird_ids.find(id)]
  seasons = List.filled_by(study.season_names.size, at => {
    Presence { season: study.season_names[at], seen: history.seen_in.has(at) }
  })

  BirdHistory { id, seasons }
}

pub data Analysis { min_resightings: Minimum }

data EstimateQuery is http.Query { records: Records? }
data Estimates is Json { seasons: List<SeasonResult> }

fn list_estimates(_: Observer, request: Request, query: EstimateQuery) -> Estimates {
  minimum = settings.Given<Analysis>.get().min_resightings
  records = query.records else :all
  database.read(request, state => Estimates { seasons: results_from(records, state, minimum) })
}

fn show_estimate(
  observer: Observer,
  request: Request,
  season: Str,
  query: EstimateQuery,
) -> SeasonResult {
  error.found(
    list_estimates(observer, request, query).seasons.first_where(found => found.season == season)
  )
}
