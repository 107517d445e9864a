// Takes n, m, R, r and z.
fn counts(seen: Size, resighted: Size, released: Size, seen_again: Size, missed: Size) -> Counts {
  Counts { seen, resighted, released, seen_again, missed, caught: 0, recaught: 0 }
}

fn enough(population_from_all_records: Int, survival: Survival?) -> Outcome {
  :enough(Estimate { population: none, population_from_all_records, survival })
}

// The expected values were worked out separately, from the textbook formulas in exact fractions.
test "a study of seven seasons, with deaths and a survival above 1" {
  seasons = [
    counts(54, 0, 54, 24, 0),
    counts(146, 10, 143, 80, 14),
    counts(169, 37, 164, 70, 57),
    counts(209, 56, 202, 71, 71),
    counts(220, 53, 214, 109, 89),
    counts(209, 77, 207, 101, 121),
    counts(250, 112, 243, 108, 110),
  ]

  expect estimate(none, seasons[0], 10) == :too_few(:resighted)
  expect estimate(seasons[0], seasons[1], 10) == enough(511, 0.649)
  expect estimate(seasons[1], seasons[2], 10) == enough(779, 1.015)
  expect estimate(seasons[2], seasons[3], 10) == enough(963, 0.867)
  expect estimate(seasons[3], seasons[4], 10) == enough(945, 0.564)
  expect estimate(seasons[4], seasons[5], 10) == enough(882, 0.836)
  expect estimate(seasons[5], seasons[6], 10) == enough(802, 0.790)
}

test "the minimum itself is enough, and one less isn't" {
  first = counts(20, 0, 20, 10, 0)
  expect estimate(first, counts(30, 10, 30, 10, 0), 10) == enough(30, 0.5)
  expect estimate(first, counts(30, 9, 30, 10, 1), 10) == :too_few(:resighted)
  expect estimate(first, counts(30, 10, 30, 9, 0), 10) == :too_few(:seen_again)
  expect estimate(first, counts(0, 0, 0, 0, 10), 1) == :too_few(:resighted)
}

test "a thin season leaves the next with a population, but no survival" {
  expect estimate(counts(20, 5, 20, 9, 1), counts(30, 10, 30, 10, 0), 10) == enough(30, none)
}

test "a billion birds don't overflow" {
  billion = 1_000_000_000
  huge = counts(billion, billion, billion, billion, billion)
  expect estimate(huge, huge, 10) == enough(2 * billion, 1)
}

test "the population needs enough recaptures, and covers the birds known alive" {
  // M is 50 + 100 * 20 / 40, which is 100.
  sighted = counts(100, 50, 100, 40, 20)
  cases: List<(Size, Size, Population?)> = [
    (60, 10, Population { birds: 600, low: 237, high: 963 }),
    (59, 9, none),
    (100, 50, Population { birds: 200, low: 150, high: 250 }),
    (10, 10, Population { birds: 120, low: 120, high: 154 }),
  ]

  for (caught, recaught, expected) in cases {
    outcome = estimate(none, Counts { ..sighted, caught, recaught }, 10)
    expect outcome == :enough(Estimate {
      population: expected,
      population_from_all_records: 200,
      survival: none,
    })
  }
}

fn population_of(sighted: Counts, caught: Size, recaught: Size, minimum: Minimum) -> Population? {
  :enough(found) = estimate(none, Counts { ..sighted, caught, recaught }, minimum) else return none
  found.population
}

test "a range doesn't overflow, whether the birds are many or the recaptures are few" {
  (billion, half) = (1_000_000_000, 500_000_000)
  expect population_of(counts(billion, half, billion, half, billion), billion, half, 10)
    == Population { birds: 5 * billion, low: 4_999_588_867, high: 5_000_411_133 }

  // There are only 20,000 birds, but V is too large for an Int.
  expect population_of(counts(13_333, 10, 13_333, 10, 6_667), 13_333, 10, 10)
    == Population { birds: 11_851_865_163, low: 1_463_259_288, high: 22_240_471_038 }
}

test "a range doesn't reach below the birds known alive" {
  // The margin is 46.
  expect population_of(counts(100, 50, 100, 50, 0), 20, 10, 10)
    == Population { birds: 100, low: 100, high: 146 }

  // The margin is 20, which is more than the population.
  expect population_of(counts(3, 2, 3, 1, 1), 2, 1, 1) == Population { birds: 10, low: 4, high: 30 }
}
