// The counts that the Jolly-Seber method takes from the histories, for one season.
import json { Json }
import ./histories { History }

// The letters are those of the formulas in jolly_seber.stet.
pub data Counts {
  seen: Size,        // n: birds caught or sighted in this season
  resighted: Size,   // m: those of them that were seen in an earlier season
  released: Size,    // R: those of them that didn't die from capture in this season
  seen_again: Size,  // r: the released birds that were seen in a later season
  missed: Size,      // z: birds seen both earlier and later, but not in this season
  caught: Size,      // c: birds caught in this season
  recaught: Size,    // k: the caught birds that were seen in an earlier season
} where resighted <= seen, recaught <= caught <= seen, seen_again <= released <= seen

pub Counts is Json

// The history shows that the bird was alive in that season, whether or not anyone saw it then.
pub spec fn is_known_alive(history: History, season: Int) -> Bool {
  history.seen_in.any(other => other <= season) and history.seen_in.any(other => other >= season)
}

// The claims don't call History's methods, so that a slip in one of those fails their proofs.
pub spec fn has_earlier(history: History, season: Int) -> Bool {
  any other in history.seen_in { other < season }
}

pub spec fn has_later(history: History, season: Int) -> Bool {
  any other in history.seen_in { other > season }
}

pub fn count(histories: [History], season: Size) -> Counts {
  // A bird counts once per season, however often it's seen.
  claim result.seen == histories.count(history => history.seen_in.has(season))

  // Each bird whose history shows that it was alive is either seen or missed, and not both.
  claim result.seen + result.missed == histories.count(history => is_known_alive(history, season))

  claim result.resighted
    == histories.count(history => history.seen_in.has(season) and has_earlier(history, season))
  claim result.released == histories.count(
    history => history.seen_in.has(season) and history.died_from_capture_in != season
  )
  claim result.seen_again == histories.count(
    history => history.seen_in.has(season)
      and history.died_from_capture_in != season
      and has_later(history, season)
  )
  claim result.missed == histories.count(
    history => not history.seen_in.has(season)
      and has_earlier(history, season)
      and has_later(history, season)
  )
  claim result.caught == histories.count(history => history.caught_in.has(season))
  claim result.recaught
    == histories.count(history => history.caught_in.has(season) and has_earlier(history, season))

  Counts {
    seen: histories.count(bird => bird.is_seen(season)),
    resighted: histories.count(bird => bird.is_seen(season) and bird.is_seen_before(season)),
    released: histories.count(bird => bird.is_released(season)),
    seen_again: histories.count(bird => bird.is_released(season) and bird.is_seen_after(season)),
    missed: histories.count(
      bird => not bird.is_seen(season)
        and bird.is_seen_before(season)
        and bird.is_seen_after(season)
    ),
    caught: histories.count(bird => bird.is_caught(season)),
    recaught: histories.count(bird => bird.is_caught(season) and bird.is_seen_before(season)),
  }
}
