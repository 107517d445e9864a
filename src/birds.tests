import ./samples { caught, day }

const worn: Bands = [:red, :blue, :metal, :green]

test "a bird could be alive from the day it's banded through the day it dies" {
  var bird = Bird(caught("2020-02-10", worn))
  bird.set_death(day("2022-03-05"))
  expect not bird.could_be_alive(day("2020-02-09"))
  expect bird.could_be_alive(day("2020-02-10"))
  expect bird.could_be_alive(day("2022-03-05"))
  expect not bird.could_be_alive(day("2022-03-06"))

  bird.clear_death()
  expect bird.could_be_alive(day("2022-03-06"))
}

test "a bird is given up 20 calendar years after its last capture" {
  var bird = Bird(caught("1980-02-29", worn))
  expect bird.could_be_alive(day("2000-12-31"))
  expect not bird.could_be_alive(day(each("2001-01-01", "9999-12-31")))

  bird.add_capture(caught("2003-01-01", worn))
  expect bird.could_be_alive(day("2001-01-01"))
}

test "the earliest capture is the banding, whichever was posted first" {
  var bird = Bird(caught("2021-02-10", worn))
  bird.add_capture(caught("2020-02-10", worn))
  expect bird.could_be_alive(day("2020-03-01"))

  expect bird.remove_capture(day("2020-02-10"))
  expect not bird.could_be_alive(day("2020-03-01"))
}

test "a record that contradicts the others is refused" {
  var bird = Bird(caught("2020-02-10", worn))
  expect bird.add_capture(caught("2020-03-01", [:red, :blue, :metal, :bare])) fails :other_bands
  expect bird.set_death(day("2020-02-09")) fails :caught_after_death

  bird.set_death(day("2020-02-10"))
  expect bird.add_capture(caught("2020-02-11", worn)) fails :caught_after_death
}
