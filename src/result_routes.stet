// The routes for what the records add up to.
import error
import json { Json }
import server/http { Request }
import server/verbs { Verbs }
import ./access { Observer }
import ./state { database }

pub fn add_routes(edit router: http.Router<Text>) {
  router.read("GET /histories", list_histories)
  router.read("GET /histories/:id", show_history)
}

data HistoryRow { id: Text, history: Text }
data HistoryTable is Json { seasons: List<Text>, birds: List<HistoryRow> }

// This isn't in pages, since an analysis needs every row to be from the same moment.
fn list_histories(_: Observer, request: Request) -> HistoryTable {
  database.read(request, state => {
    study = state.study()
    birds = List.filled_by(study.bird_ids.size, at => {
      HistoryRow {
        id: study.bird_ids[at],
        history: study.histories[at].digits(study.season_names.size),
      }
    })

    HistoryTable { seasons: study.season_names, birds }
  })
}

data Presence { season: Text, seen: Bool }
data BirdHistory is Json { id: Text, seasons: List<Presence> }

fn show_history(_: Observer, request: Request, id: Str) -> BirdHistory {
  database.read(request, state => {
    study = state.study()
    history = study.histories[error.found(study.bird_ids.find(id))]
    seasons = List.filled_by(study.season_names.size, at => {
      Presence { season: study.season_names[at], seen: history.seen_in.has(at) }
    })

    BirdHistory { id, seasons }
  })
}
