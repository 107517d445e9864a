test "each kind of history adds to its own counts" {
  histories = [
    History { seen_in: [] },
    History { seen_in: [0] },
    History { seen_in: [1], caught_in: [1] },
    History { seen_in: [0, 1], died_from_capture_in: 1 },
    History { seen_in: [0, 1], died_from_capture_in: 2 },
    History { seen_in: [0, 2] },
    History { seen_in: [1, 3] },
    History { seen_in: [0, 1, 2], caught_in: [1, 2] },
  ]

  expect count(histories, 0) == Counts {
    seen: 5,
    resighted: 0,
    released: 5,
    seen_again: 4,
    missed: 0,
    caught: 0,
    recaught: 0,
  }

  expect count(histories, 1) == Counts {
    seen: 5,
    resighted: 3,
    released: 4,
    seen_again: 2,
    missed: 1,
    caught: 2,
    recaught: 1,
  }

  expect count(histories, 2) == Counts {
    seen: 2,
    resighted: 2,
    released: 2,
    seen_again: 0,
    missed: 1,
    caught: 1,
    recaught: 1,
  }

  expect count(histories, 3) == Counts {
    seen: 1,
    resighted: 1,
    released: 1,
    seen_again: 0,
    missed: 0,
    caught: 0,
    recaught: 0,
  }
}

expect count([], 0)
  == Counts { seen: 0, resighted: 0, released: 0, seen_again: 0, missed: 0, caught: 0, recaught: 0 }

// Both sides count the birds that were seen on each side of the gap between two seasons.
test "the counts of one season carry over to the next" (rows: List<[Bool; 5]>) {
  histories = rows.map(row => History {
    seen_in: [0, 1, 2, 3, 4].filter_map(at => if row[at] { Size.of(at) } else { none }),
  })

  for season in 0..4 {
    (earlier, later) = (count(histories, season), count(histories, season + 1))
    expect earlier.seen_again + earlier.missed == later.resighted + later.missed
  }
}
