// A status that a caller has been told is never taken back.
import tasks
import server/scenarios { Reply, TestClient, set_disk_fault, wait }
import ./scenes { log_in, post_command, with_server }

with scenarios

// The statuses that command `id` goes through for a caller who polls it for two seconds.
fn poll(client: TestClient, id: Int) -> List<Text> {
  var told = List<Text>()
  for _ in 0..40 {
    told.push(client.get("/commands/{id}").text_at("status"))
    wait(50ms)
  }

  told.dedup()
  told
}

// Sends a change that takes a second to save, as one on a full queue can, and polls meanwhile.
fn change_and_poll(client: TestClient, id: Int, action: Str, body: Str) -> (Reply, List<Text>) {
  set_disk_fault(:slow(1s))
  tasks.all(() => client.post("/commands/{id}/{action}", body), () => poll(client, id))
}

test "a command that's canceled just before its start is never said to have run" {
  with_server(() => {
    admin = log_in("admin")
    for duration_ms in [1000, 50] { _ = post_command(admin, "s", (0, 0), (1000, duration_ms)) }
    wait(800ms)
    (reply, told) = change_and_poll(admin, 2, "cancel", "")
    expect reply.text_at("status") == "canceled"
    expect told == ["queued", "canceled"] or told == ["canceled"]
  })
}

test "a command that's stopped or extended just before its end is never said to have finished" {
  with_server(() => {
    admin = log_in("admin")
    _ = post_command(admin, "s", (0, 0), (1000, 1000))
    wait(800ms)
    (action, body) = each(("cancel", ""), ("extend", `{"by_ms": 60000}`))
    (reply, told) = change_and_poll(admin, 1, action, body)
    expect reply.status() == 200 and not told.has("finished")
  })
}
