// What a season's counts have to be, in terms of the stored rows. Only claims use this module.
import ./counts { Counts, count, has_earlier, has_later }
import ./histories { History }
import ./seasons { Season }
import ./state { State }

spec fn was_seen_before(state: State, id: Str, calendar: [(Text, Season)], at: Int) -> Bool {
  any other, (_, season) in calendar { other < at and state.was_seen(id, season) }
}

spec fn was_seen_after(state: State, id: Str, calendar: [(Text, Season)], at: Int) -> Bool {
  any other, (_, season) in calendar { other > at and state.was_seen(id, season) }
}

// This is README.md's table. Each line counts ids, so no bird is in one twice.
pub spec fn are_counts(
  counts: Counts,
  state: State,
  ids: [Text],
  calendar: [(Text, Season)],
  at: Int,
) -> Bool {
  (_, season) = calendar.get(at) else return false
  counts.seen == ids.count(id => state.was_seen(id, season))
    and counts.resighted
      == ids.count(id => state.was_seen(id, season) and was_seen_before(state, id, calendar, at))
    and counts.missed == ids.count(
      id => not state.was_seen(id, season)
        and was_seen_before(state, id, calendar, at)
        and was_seen_after(state, id, calendar, at)
    )
    and counts.caught == ids.count(id => state.was_caught(id, season))
    and counts.recaught
      == ids.count(id => state.was_caught(id, season) and was_seen_before(state, id, calendar, at))
    and counts.released
      == ids.count(id => state.was_seen(id, season) and not state.died_from_capture_in(id, season))
    and counts.seen_again == ids.count(
      id => state.was_seen(id, season)
        and not state.died_from_capture_in(id, season)
        and was_seen_after(state, id, calendar, at)
    )
}

pub proof fn counts_carry_over(
  a: State,
  b: State,
  counts: Counts,
  ids: [Text],
  calendar: [(Text, Season)],
  at: Int,
) {
  require every id: Text, season: Season { a.was_caught(id, season) == b.was_caught(id, season) }
  require every id: Text, season: Season { a.was_seen(id, season) == b.was_seen(id, season) }
  require every id: Text, season: Season {
    a.died_from_capture_in(id, season) == b.died_from_capture_in(id, season)
  }

  claim are_counts(counts, a, ids, calendar, at) == are_counts(counts, b, ids, calendar, at)

  prove every id in ids {
    was_seen_before(a, id, calendar, at) == was_seen_before(b, id, calendar, at)
      and was_seen_after(a, id, calendar, at) == was_seen_after(b, id, calendar, at)
  }
}

pub proof fn counts_match_records(
  state: State,
  ids: [Text],
  histories: [History],
  calendar: [(Text, Season)],
  at: Size,
) {
  require state.has_seasons_apart(), at < calendar.size, ids.size == histories.size
  require every bird, id in ids { state.has_history(id, histories[bird], calendar) }
  claim are_counts(count(histories, at), state, ids, calendar, at)

  prove every bird, id in ids {
    has_earlier(histories[bird], at) == was_seen_before(state, id, calendar, at)
      and has_later(histories[bird], at) == was_seen_after(state, id, calendar, at)
  } by {
    other_seasons_match(state, id, histories[bird], calendar, at)
  }

  spec season = calendar[at].1
  prove every bird, id in ids {
    histories[bird].seen_in.has(at) == state.was_seen(id, season)
      and histories[bird].caught_in.has(at) == state.was_caught(id, season)
      and (histories[bird].died_from_capture_in == at) == state.died_from_capture_in(id, season)
  }

  counts_agree(histories, ids, history => history.seen_in.has(at), id => state.was_seen(id, season))
  counts_agree(
    histories,
    ids,
    history => history.caught_in.has(at),
    id => state.was_caught(id, season),
  )
  counts_agree(
    histories,
    ids,
    history => history.seen_in.has(at) and has_earlier(history, at),
    id => state.was_seen(id, season) and was_seen_before(state, id, calendar, at),
  )
  counts_agree(
    histories,
    ids,
    history => history.caught_in.has(at) and has_earlier(history, at),
    id => state.was_caught(id, season) and was_seen_before(state, id, calendar, at),
  )
  counts_agree(
    histories,
    ids,
    history => history.seen_in.has(at) and history.died_from_capture_in != at,
    id => state.was_seen(id, season) and not state.died_from_capture_in(id, season),
  )
  counts_agree(
    histories,
    ids,
    history => history.seen_in.has(at)
      and history.died_from_capture_in != at
      and has_later(history, at),
    id => state.was_seen(id, season)
      and not state.died_from_capture_in(id, season)
      and was_seen_after(state, id, calendar, at),
  )
  counts_agree(
    histories,
    ids,
    history => not history.seen_in.has(at) and has_earlier(history, at) and has_later(history, at),
    id => not state.was_seen(id, season)
      and was_seen_before(state, id, calendar, at)
      and was_seen_after(state, id, calendar, at),
  )
}

proof fn counts_agree(
  histories: [History],
  ids: [Text],
  f: fn(History) -> Bool,
  g: fn(Text) -> Bool,
) {
  require ids.size == histories.size, every bird, id in ids { f(histories[bird]) == g(id) }
  claim histories.count(f) == ids.count(g)
}

proof fn other_seasons_match(
  state: State,
  id: Str,
  history: History,
  calendar: [(Text, Season)],
  at: Int,
) {
  require state.has_history(id, history, calendar)
  claim has_earlier(history, at) == was_seen_before(state, id, calendar, at)
  claim has_later(history, at) == was_seen_after(state, id, calendar, at)

  prove every other in history.seen_in { state.was_seen(id, calendar[other].1) }
}
