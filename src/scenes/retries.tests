// Records that are sent again under an idempotency key, as after a fault.
import tasks
import server/scenarios { Reply, TestClient, count_writes_containing }
import ./helpers { capture, recruit, sight, with_server }

with scenarios

// Posts a capture and two sightings at once, each under its own idempotency key.
fn upload_notebook(client: TestClient) -> List<Reply> {
  tasks.map_index(3, i => {
    keyed = client.with_header("idempotency-key", "line-{i}")
    if i == 0 {
      return capture(keyed, "A1", "2020-02-01", "red blue metal green")
    }

    sight(keyed, "2021-02-01", "red blue metal ?")
  })
}

test "whatever fails, an acknowledged record is kept and a retry doesn't save it twice" {
  with_server(() => {
    ben = recruit("ben", :bander)
    replies = simulate(() => upload_notebook(ben))
    for i, reply in replies {
      if reply.end is not :status(201) { continue }
      path = if i == 0 { "/birds/A1" } else { "/sightings/{reply.text_at("id")}" }
      expect ben.get(path).status() == 200
    }

    expect upload_notebook(ben).all(reply => reply.status() == 201)
    expect ben.get("/sightings?status=credited").int_at("sightings.size") == 2
  })
}

test "a record that can be retried isn't stored with a list of the birds that it fits" {
  with_server(() => {
    ben = recruit("ben", :bander)
    _ = capture(ben, "LOOKALIKE", "2020-02-01", "bare bare metal bare")
    writes_before = count_writes_containing("LOOKALIKE")

    keyed = ben.with_header("idempotency-key", "line-1")
    is_capture = each(true, false)
    replies = List.filled_by(2, _ => {
      if is_capture {
        return capture(keyed, "A1", "2020-02-01", "bare bare metal bare")
      }

      sight(keyed, "2021-02-01", "? ? metal ?")
    })

    expect replies.all(reply => reply.status() == 201 and reply.contains("LOOKALIKE"))
    expect replies[1].body == replies[0].body
    expect replies.map(reply => reply.contains("x-already-done")) == [false, true]
    expect count_writes_containing("LOOKALIKE") == writes_before
  })
}

test "a retried sighting keeps its id, and is resolved afresh" {
  with_server(() => {
    ben = recruit("ben", :bander)
    keyed = ben.with_header("idempotency-key", "line-1")
    id = sight(keyed, "2021-02-01", "red blue metal ?").text_at("id")
    _ = capture(ben, "A1", "2020-02-01", "red blue metal green")
    retry = sight(keyed, "2021-02-01", "red blue metal ?")
    expect retry.text_at("bird") == "A1" and retry.body == ben.get("/sightings/{id}").body
    expect sight(keyed, "2021-02-02", "red blue metal ?").text_at("error") == "key_reused"

    // A late retry doesn't bring back a sighting that has been withdrawn.
    _ = ben.delete("/sightings/{id}")
    expect sight(keyed, "2021-02-01", "red blue metal ?").text_at("id") == id
    expect ben.get("/sightings").int_at("sightings.size") == 0
  })
}
