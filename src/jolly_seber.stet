// The estimators of Jolly (1965). With a season's counts lettered as in counts.stet:
//
//     banded birds alive     M = m + R z / r
//     population             P = c M / k
//     its variance           V = P (P - c) [(M - m + R) / M * (1/r - 1/R) + 1/k - 1/c]
//     from all records       N = n M / m
//     survival               M / (M' - m' + R'), where ' is the season before
//
// Seber's small-sample version, which adds 1 to several counts, isn't used, because it can give a
// population below the number of birds that were seen. The minimum on m and r keeps the bias that
// it corrects small. Each estimate is worked out as one exact fraction, and then rounded.
import big { Integer }
import ./counts { Counts }

// The fewest resightings that an estimate may rest on.
pub type Minimum = Int where it >= 1

pub type Survival = Decimal(3)

// A season has the survival that leads into it, and not out of it. All of its estimates then rest
// on its own M, so a season with too few resightings has none. One with enough may still lack its
// population or its survival, which each need another count to reach the minimum.
pub type Outcome = enough(Estimate) | too_few(Shortage)
pub data Estimate { population: Population?, population_from_all_records: Int, survival: Survival? }

// An estimate, and the ends of its 95% range.
pub data Population { birds: Int, low: Int, high: Int }

// The count that's below the minimum.
pub type Shortage = resighted | seen_again

pub fn estimate(previous: Counts?, counts: Counts, minimum: Minimum) -> Outcome {
  claim (result is :too_few(_)) == (counts.resighted < minimum or counts.seen_again < minimum)
  claim if result is :enough(found) {
    is_population(found.population?.birds, counts, minimum)
      and is_population_from_all_records(found.population_from_all_records, counts)
      and is_survival(found.survival, previous, counts, minimum)
  }

  claim if result is :enough(found) and found.population is some(given) {
    is_range(given.low, given.birds, given.high, counts)
  }

  // Neither population is ever less than the birds whose histories show that they were alive.
  claim if result is :enough(found) {
    found.population_from_all_records >= counts.seen + counts.missed
  }

  claim if result is :enough(found) and found.population is some(given) {
    given.birds >= counts.seen + counts.missed
  }

  // No birds are invented when none is known to have been missed.
  claim if result is :enough(found) and counts.missed == 0 {
    found.population_from_all_records == counts.seen
  }

  if counts.resighted < minimum { return :too_few(:resighted) }
  if counts.seen_again < minimum { return :too_few(:seen_again) }

  :enough(Estimate {
    population: if counts.recaught >= minimum { population_with_range(counts) } else { none },
    population_from_all_records: population_from_all_records(counts),
    survival: if previous is some(earlier) and earlier.seen_again >= minimum {
      survival(earlier, counts)
    } else {
      none
    },
  })
}

spec fn is_nearest(rounded: Int, numerator: Int, denominator: Int) -> Bool {
  -denominator <= 2 * (rounded * denominator - numerator) <= denominator
}

// M r. The claims don't call `banded_times_seen_again`, so that a slip in it fails their proofs.
spec fn exact_banded_times_seen_again(counts: Counts) -> Int {
  counts.resighted * counts.seen_again + counts.released * counts.missed
}

// N is n M / m, to the nearest bird.
pub spec fn is_population_from_all_records(birds: Int, counts: Counts) -> Bool {
  is_nearest(
    birds,
    counts.seen * exact_banded_times_seen_again(counts),
    counts.resighted * counts.seen_again,
  )
}

// P is given just if k reaches the minimum. It's then c M / k, or n + z if that's more.
pub spec fn is_population(given: Int?, counts: Counts, minimum: Int) -> Bool {
  birds = given else return counts.recaught < minimum
  denominator = counts.recaught * counts.seen_again
  scaled_up = counts.caught * exact_banded_times_seen_again(counts)
  known_alive = (counts.seen + counts.missed) * denominator
  counts.recaught >= minimum and is_nearest(birds, max(scaled_up, known_alive), denominator)
}

spec fn is_nearest_root(rounded: Int, numerator: Int, denominator: Int) -> Bool {
  (below, above) = (2 * rounded - 1, 2 * rounded + 1)
  rounded >= 0
    and (rounded == 0 or below * below * denominator <= 4 * numerator)
    and 4 * numerator <= above * above * denominator
}

// V's numerator and denominator, with each term of its bracket put over M r r R k c.
spec fn exact_variance(birds: Int, counts: Counts) -> (Int, Int) {
  (m, released, r) = (counts.resighted, counts.released, counts.seen_again)
  (c, k, banded_times_r) = (counts.caught, counts.recaught, exact_banded_times_seen_again(counts))
  bracket = (banded_times_r - m * r + released * r) * (released - r) * k * c
    + banded_times_r * r * released * (c - k)
  (birds * (birds - c) * bracket, banded_times_r * r * released * k * c)
}

// The margin is 1.96 times the square root of V, to the nearest bird.
spec fn is_margin(margin: Int, birds: Int, counts: Counts) -> Bool {
  (numerator, denominator) = exact_variance(birds, counts)
  is_nearest_root(margin, 196 * 196 * numerator, 100 * 100 * denominator)
}

// The ends are the margin away from P, except that the low one is never less than n + z.
pub spec fn is_range(low: Int, birds: Int, high: Int, counts: Counts) -> Bool {
  margin = high - birds
  is_margin(margin, birds, counts) and low == max(birds - margin, counts.seen + counts.missed)
}

// Survival is given just if r' reaches the minimum. It's then M / (M' - m' + R'), to the nearest
// thousandth.
pub spec fn is_survival(given: Survival?, previous: Counts?, counts: Counts, minimum: Int) -> Bool {
  earlier = previous else return given is none
  share = given else return earlier.seen_again < minimum
  at_risk_times_seen_again = exact_banded_times_seen_again(earlier)
    + (earlier.released - earlier.resighted) * earlier.seen_again
  earlier.seen_again >= minimum
    and is_nearest(
      share.units,
      1_000 * exact_banded_times_seen_again(counts) * earlier.seen_again,
      at_risk_times_seen_again * counts.seen_again,
    )
}

// M r, which unlike M is a whole number.
fn banded_times_seen_again(counts: Counts) -> i128 {
  i128(counts.resighted) * counts.seen_again + i128(counts.released) * counts.missed
}

fn population_from_all_records(counts: Counts) -> Int {
  require counts.resighted > 0, counts.seen_again > 0
  claim is_population_from_all_records(result, counts)
  claim result >= counts.seen + counts.missed
  claim if counts.missed == 0 { result == counts.seen }

  nearest(counts.seen * banded_times_seen_again(counts), i128(counts.resighted) * counts.seen_again)
}

// N takes m / n as the banded share of the population. But only banded birds are sighted, so
// sightings overstate that share, and N comes out low. A net catches both kinds alike, so P
// takes that share from captures, though sightings still count toward M and k. It can fall short of
// the birds known to be alive, as when many were banded between seasons, and then their number is
// the better estimate.
fn population(counts: Counts) -> Int {
  require counts.recaught > 0, counts.seen_again > 0
  claim is_population(result, counts, minimum: 1)

  scaled_up = nearest(
    counts.caught * banded_times_seen_again(counts),
    i128(counts.recaught) * counts.seen_again,
  )
  max(scaled_up, counts.seen + counts.missed)
}

// The margin can reach below the birds that are known to have been alive, and even below zero. The
// records rule those populations out, so the range stops short of them.
fn population_with_range(counts: Counts) -> Population {
  require counts.resighted > 0, counts.recaught > 0, counts.seen_again > 0
  claim is_population(result.birds, counts, minimum: 1)
  claim is_range(result.low, result.birds, result.high, counts)

  birds = population(counts)
  margin = margin_of_error(birds, counts)
  Population { birds, low: max(birds - margin, counts.seen + counts.missed), high: birds + margin }
}

// 1.96 times the square root of V. Its fraction can outgrow an i128 in a study of 20,000 birds.
fn margin_of_error(birds: Int, counts: Counts) -> Int {
  require counts.resighted > 0, counts.recaught > 0, counts.seen_again > 0, birds >= counts.caught
  claim is_margin(result, birds, counts)

  // The bracket has a part for chance in which birds were seen again, and one for chance in which
  // were caught. M - m + R is R (z + r) / r, so the first is (z + r) (R - r) / (M r r).
  seen_again_part =
    Integer.from_int(counts.missed + counts.seen_again).mul_int(counts.released - counts.seen_again)
  divisor = Integer.from_i128(banded_times_seen_again(counts)).mul_int(counts.seen_again)

  // The second is (c - k) / (k c).
  bracket = seen_again_part
    .mul_int(counts.recaught)
    .mul_int(counts.caught)
    .add(divisor.mul_int(counts.caught - counts.recaught))
  denominator = divisor.mul_int(counts.recaught).mul_int(counts.caught)

  numerator = bracket.mul_int(birds).mul_int(birds - counts.caught)
  margin = nearest_root(numerator.mul_int(196 * 196), denominator.mul_int(100 * 100))

  // The claim's fraction is this one, with R above and below.
  prove exact_variance(birds, counts).0 == numerator.value() * counts.released
  prove exact_variance(birds, counts).1 == denominator.value() * counts.released
  proof root_ignores_common_factor(
    margin,
    196 * 196 * numerator.value(),
    100 * 100 * denominator.value(),
    counts.released,
  )
  margin
}

proof fn root_ignores_common_factor(rounded: Int, numerator: Int, denominator: Int, factor: Int) {
  require factor > 0, is_nearest_root(rounded, numerator, denominator)
  claim is_nearest_root(rounded, numerator * factor, denominator * factor)
}

// Sampling error can put this above 1. It isn't capped, since that would bias an average of
// seasons.
fn survival(earlier: Counts, later: Counts) -> Survival {
  require earlier.seen_again > 0, later.seen_again > 0
  claim is_survival(result, earlier, later, minimum: 1)

  // M' - m' + R' is R' (z' + r') / r'.
  at_risk_times_seen_again = i128(earlier.released) * (earlier.missed + earlier.seen_again)
  thousandths = nearest(
    1_000 * banded_times_seen_again(later) * earlier.seen_again,
    at_risk_times_seen_again * later.seen_again,
  )

  Survival.units(thousandths)
}

fn nearest(numerator: i128, denominator: i128) -> Int {
  require denominator > 0
  claim is_nearest(result, numerator, denominator)

  Int(numerator.div_round(denominator, :half_up) else never)
}

// The square root of a fraction, to the nearest whole number.
fn nearest_root(numerator: Integer, denominator: Integer) -> Int {
  require numerator.sign() >= 0, denominator.sign() > 0
  claim is_nearest_root(result, numerator.value(), denominator.value())

  quadrupled = numerator.mul_int(4).div_rem_floor(denominator) else never
  (floor_root(quadrupled.quotient) + 1) / 2
}

// The library's square root isn't proved, so this checks its answer.
fn floor_root(square: Integer) -> Int {
  claim result >= 0 and result * result <= square.value() < (result + 1) * (result + 1)

  root = square.magnitude.sqrt().to_integer().to_int() else panic("the root doesn't fit in an Int")
  is_right = Integer.from_int(root).mul_int(root).compare(square) <= 0
    and Integer.from_int(root + 1).mul_int(root + 1).compare(square) > 0
  if not is_right { panic("the square root is wrong") }
  root
}
