// Each season's result: its counts, its status, and the estimates that it can support.
import json { Json }
import ./census
import ./counts { Counts, count }
import ./jolly_seber { Estimate, Minimum, Outcome, Survival }
import ./state { State }

pub type Status = estimated | partly_estimated | too_few_resightings

// An estimate that's withheld is left out of the JSON, and `reason` says why.
pub data SeasonResult {
  season: Text,
  status: Status,
  counts: Counts,
  population: Int? = none,
  population_low: Int? = none,
  population_high: Int? = none,
  population_from_all_records: Int? = none,
  survival_from_previous: Survival? = none,
  reason: Text? = none,
}

pub SeasonResult is Json

// What the estimates are made from. Deaths count either way.
pub type Records = all | captures

// ## What a result has to say

// The result has what Jolly-Seber makes of its counts and the previous season's, or else says that
// resightings are too few, and has no estimate.
spec fn follows_from_counts(found: SeasonResult, previous: Counts?, minimum: Int) -> Bool {
  counts = found.counts
  if counts.resighted < minimum or counts.seen_again < minimum {
    return found.status is :too_few_resightings
      and found.reason is not none
      and found.population is none
      and found.population_from_all_records is none
      and found.survival_from_previous is none
  }

  found.population_from_all_records is some(birds)
    and jolly_seber.is_population_from_all_records(birds, counts)
    and jolly_seber.is_population(found.population, counts, minimum)
    and jolly_seber.is_survival(found.survival_from_previous, previous, counts, minimum)
    and found.status is not :too_few_resightings
}

// A result has both ends of a range just when it has a population, and they're Jolly's.
spec fn has_its_range(found: SeasonResult) -> Bool {
  birds =
    found.population else return found.population_low is none and found.population_high is none
  found.population_low is some(low)
    and found.population_high is some(high)
    and jolly_seber.is_range(low, birds, high, found.counts)
}

// A result says `estimated` just when it has every estimate, and otherwise gives a reason.
spec fn explains_what_is_withheld(found: SeasonResult) -> Bool {
  is_full = found.population is not none
    and found.population_from_all_records is not none
    and found.survival_from_previous is not none
  (found.status is :estimated) == is_full and (found.reason is none) == is_full
}

// The counts are those of an island with this many birds, on which nothing fell out by chance. The
// net caught the same share of the banded birds as of all birds, and the banded ones that were
// missed turned up later as often as those that were released. Any number may have been sighted.
spec fn is_fair_sample(counts: Counts, birds: Int, banded: Int) -> Bool {
  counts.recaught * birds == counts.caught * banded
    and counts.missed * counts.released == counts.seen_again * (banded - counts.resighted)
    and counts.seen + counts.missed <= birds
}

proof fn fair_sample_gives_truth(counts: Counts, birds: Int, banded: Int, given: Int) {
  require is_fair_sample(counts, birds, banded), counts.seen_again > 0
  require jolly_seber.is_population(given, counts, minimum: 1)
  claim given == birds

  prove counts.resighted * counts.seen_again + counts.released * counts.missed
    == banded * counts.seen_again
}

// ## Every season's result

// This is what /estimates serves.
pub fn results_from(records: Records, state: State, minimum: Minimum) -> List<SeasonResult> {
  claim if records is :all { result == season_results(state, minimum) }
  claim if records is :captures { result == season_results(state.without_sightings(), minimum) }

  match records {
    :all => season_results(state, minimum)
    :captures => season_results(state.without_sightings(), minimum)
  }
}

// The two states may differ in any sightings, and no answer from captures alone shows it.
pub proof fn sightings_are_ignored(a: State, b: State, minimum: Minimum) {
  require identical(a.seasons, b.seasons), identical(a.birds, b.birds)
  claim results_from(:captures, a, minimum) == results_from(:captures, b, minimum)
}

// These claims go all the way from the stored rows.
fn season_results(state: State, minimum: Minimum) -> List<SeasonResult> {
  claim result.map(found => found.season) == state.calendar().map(((name, _)) => name)
  claim if state.has_seasons_apart() {
    every at, found in result {
      census.are_counts(found.counts, state, state.bird_ids(), state.calendar(), at)
    }
  }

  claim every at, found in result {
    follows_from_counts(found, result.get(at - 1)?.counts, minimum)
  }

  claim every found in result { has_its_range(found) }
  claim every found in result { explains_what_is_withheld(found) }

  study = state.study()
  counts = List.filled_by(study.season_names.size, at => count(study.histories, at))
  prove every at in 0..counts.size {
    if state.has_seasons_apart() {
      census.are_counts(counts[at], state, study.bird_ids, state.calendar(), at)
    }
  } by {
    census.counts_match_records(state, study.bird_ids, study.histories, state.calendar(), at)
  }

  List.filled_by(counts.size, at => {
    season_result(study.season_names[at], counts.get(at - 1), counts[at], minimum)
  })
}

// ## One season's result

fn season_result(season: Str, previous: Counts?, counts: Counts, minimum: Minimum) -> SeasonResult {
  claim result.season == season and result.counts == counts
  claim follows_from_counts(result, previous, minimum)
  claim has_its_range(result)
  claim explains_what_is_withheld(result)

  // Neither population, nor either end of the range, is ever less than the birds whose histories
  // show that they were alive. A range never leaves out its own population.
  claim if result.population is some(birds) {
    result.population_low is some(low)
      and result.population_high is some(high)
      and counts.seen + counts.missed <= low <= birds <= high
  }

  claim if result.population_from_all_records is some(birds) {
    birds >= counts.seen + counts.missed
  }

  // Sightings reach only banded birds, but while the sample is fair, they don't bias the
  // population.
  claim every birds: Int, banded: Int {
    if is_fair_sample(counts, birds, banded) and result.population is some(given) { given == birds }
  } by {
    if is_fair_sample(counts, birds, banded) and result.population is some(given) {
      fair_sample_gives_truth(counts, birds, banded, given)
    }
  }

  describe(season, counts, jolly_seber.estimate(previous, counts, minimum), minimum)
}

fn describe(season: Str, counts: Counts, outcome: Outcome, minimum: Minimum) -> SeasonResult {
  // A season with too few resightings says so, and gives only its counts.
  claim result.counts == counts
  claim (result.status is :too_few_resightings) == (outcome is :too_few(_))
  claim match outcome {
    :too_few(_) => result.population is none
      and result.population_low is none
      and result.population_high is none
      and result.population_from_all_records is none
      and result.survival_from_previous is none
    :enough(found) => result.population == found.population?.birds
      and result.population_low == found.population?.low
      and result.population_high == found.population?.high
      and result.population_from_all_records == found.population_from_all_records
      and result.survival_from_previous == found.survival
  }

  match outcome {
    :too_few(shortage) => {
      reason =
        "too few of this season's birds were {shortage_words(shortage)} (the minimum is {minimum})"
      SeasonResult { season, status: :too_few_resightings, counts, reason }
    }
    :enough(found) => {
      reason = why_incomplete(found, minimum)
      SeasonResult {
        season,
        status: if reason is none { :estimated } else { :partly_estimated },
        counts,
        population: found.population?.birds,
        population_low: found.population?.low,
        population_high: found.population?.high,
        population_from_all_records: found.population_from_all_records,
        survival_from_previous: found.survival,
        reason,
      }
    }
  }
}

fn why_incomplete(found: Estimate, minimum: Minimum) -> Text? {
  var reasons = List<Text>()
  if found.survival is none {
    reasons.push(
      "too few of the previous season's birds were seen again (the minimum is {minimum})"
    )
  }

  if found.population is none {
    reasons.push(
      "too few of the birds caught this season were seen earlier (the minimum is {minimum})"
    )
  }

  if reasons.is_empty() { none } else { reasons.join("; ") }
}

table shortage_words(shortage: jolly_seber.Shortage) -> Str {
  :resighted  => "seen earlier"
  :seen_again => "seen again"
}
