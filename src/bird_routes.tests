import ./samples { caught }

// A retry is answered from its stored receipt, even if the service has been upgraded in between.
test "a receipt from before deaths were marked can still be read" {
  stored = `{"bird":{"id":"A1","bands":null,"caught_on":[],"died_on":"2020-04-01"}}`
  expect not json.decode<Receipt>(stored).bird.died_from_capture
}

test "a receipt from before bands could change shows the bird's bands in each capture" {
  stored = `{"bird":{"id":"A1","bands":["red","red","red","red"],"caught_on":["2020-01-10","2021-01-10"],"died_on":null}}`
  expect json.decode<Receipt>(stored).full_bird().captures
    == [caught("2020-01-10", [:red; 4]), caught("2021-01-10", [:red; 4])]
}
