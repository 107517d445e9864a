// A retry is answered from its stored receipt, even if the service has been upgraded in between.
test "a receipt from before deaths were marked can still be read" {
  stored = `{"bird":{"id":"A1","bands":null,"caught_on":[],"died_on":"2020-04-01"}}`
  expect not json.decode<Receipt>(stored).bird.died_from_capture
}
