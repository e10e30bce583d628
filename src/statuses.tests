// A status that a caller has been told is never taken back.
import tasks
import server/scenarios { DiskFault, Reply, TestClient, kill, set_disk_fault, start, wait }
import ./scenes { WayToStop, cancel, extend, log_in, post_command, status_of, stop, with_server }
import ./state { Status }

with scenarios

// The statuses that command `id` goes through for a caller who polls it for two seconds.
fn poll(client: TestClient, id: Int) -> List<Text> {
  var told = List<Text>()
  for _ in 0..40 {
    told.push(status_of(client, id))
    wait(50ms)
  }

  told.dedup()
  told
}

// Sends a change that takes a second to save, as one on a full queue can, and polls meanwhile.
fn change_and_poll(client: TestClient, id: Int, action: Str, body: Str) -> (Reply, List<Text>) {
  set_disk_fault(:slow(1s))
  tasks.all(() => client.post("/commands/{id}/{action}", body), () => poll(client, id))
}

test "a command that's canceled just before its start is never said to have run" {
  with_server(() => {
    admin = log_in("admin")
    for duration_ms in [1000, 50] { _ = post_command(admin, "s", (0, 0), (1000, duration_ms)) }
    wait(800ms)
    (reply, told) = change_and_poll(admin, 2, "cancel", "")
    expect reply.text_at("status") == "canceled"
    expect told == ["queued", "canceled"] or told == ["canceled"]
  })
}

test "a command that's stopped or extended just before its end is never said to have finished" {
  with_server(() => {
    admin = log_in("admin")
    _ = post_command(admin, "s", (0, 0), (1000, 1000))
    wait(800ms)
    (action, body) = each(("cancel", ""), ("extend", `{"by_ms": 60000}`))
    (reply, told) = change_and_poll(admin, 1, action, body)
    expect reply.status() == 200 and not told.has("finished")
  })
}

// What one reply said of one command.
data Told { id: Int, status: Status, asked: Moment, answered: Moment }

table may_become(earlier: Status, later: Status) -> Bool {
  :queued   | _                                 => true
  :running  | :running or :finished or :stopped => true
  :finished | :finished                         => true
  :stopped  | :stopped                          => true
  :canceled | :canceled                         => true
  _         | _                                 => false
}

const command_count = 3

// Every status in a reply, whether it's JSON or a page.
fn told_by(send: fn() -> Reply) -> List<Told> {
  asked = Clock.now()
  body = send().body
  var told = List<Told>()
  for id in 1..=command_count {
    for status in Status.all {
      if body.contains("\"id\":{id},\"status\":\"{status}\"")
          or body.contains("<tr class=\"{status}\"><td>{id}</td>") {
        told.push(Told { id, status, asked, answered: Clock.now() })
      }
    }
  }

  told
}

const views: List<Text> = [
  "/commands/1",
  "/commands/2",
  "/commands/3",
  "/commands",
  "/commands?finished=true",
  "/plan",
  "/",
]

fn watch(client: TestClient, path: Str) -> List<Told> {
  var told = List<Told>()
  end = Clock.now() + 2s
  while Clock.now() < end {
    told.append(told_by(() => client.with_timeout(1s).get(path)))
    wait(200ms)
  }

  told
}

type Id = Int where 1 <= it <= command_count
type Tenths = Int where 0 <= it <= 12

// With no way to stop its command, it's an extension.
data Change { way: WayToStop?, id: Id, after: Tenths }

fn make_change(client: TestClient, change: Change) -> Reply {
  wait(100ms * change.after)
  way = change.way else return extend(client, change.id, 700)
  stop(client, way, change.id, if change.id == 3 { "b" } else { "a" })
}

type Saving = slow | failing | full

test "no reply takes back what another has said, whatever changes are under way" (
  changes: [Change; 2],
  saving: Saving,
) {
  set_time_limit(120s)
  with_server(() => {
    admin = log_in("admin")
    for (axis, duration_ms) in [("a", 750), ("a", 300), ("b", 1250)] {
      _ = post_command(admin, axis, (0, 0), (1000, duration_ms))
    }

    fault: DiskFault = match saving {
      :slow => :slow(600ms)
      :failing => :error
      :full => :full
    }

    set_disk_fault(fault)
    (watched, replies) = tasks.all(
      () => tasks.map(views, path => watch(admin, path)),
      () => tasks.map(changes, change => told_by(() => make_change(admin, change))),
    )

    kill()
    set_disk_fault(:ok)
    start([])
    at_last = told_by(() => admin.get("/"))
    expect at_last.size == command_count

    told = watched.join([]) + replies.join([]) + at_last
    for one in told {
      for other in told.filter(it => it.id == one.id) {
        overlap = other.asked <= one.answered
        expect may_become(one.status, other.status)
          or (overlap and may_become(other.status, one.status))
      }
    }
  })
}

test "after a stop that may have been saved, its command's end isn't shown until that's known" {
  with_server(() => {
    admin = log_in("admin")
    _ = post_command(admin, "a", (0, 0), (1000, 2000))
    set_disk_fault(:error)
    expect cancel(admin, 1).text_at("error") == "unsure"
    expect status_of(admin, 1) == "running"
    wait(2s)
    expect admin.with_timeout(1m).get("/commands/1").status() == 504

    // The store drops the stop once the disk works.
    set_disk_fault(:ok)
    expect status_of(admin.with_timeout(1m), 1) == "finished"

    // The rig follows the clock again, even if nothing can be saved.
    _ = post_command(admin, "a", (0, 0), (1000, 2000))
    set_disk_fault(:full)
    wait(2s)
    expect status_of(admin, 2) == "finished"
  })
}
