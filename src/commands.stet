// The JSON routes for commands.
import error
import json { Json }
import server/http { Created, Reply, Request, Response, SignedIn }
import server/verbs { Verbs }
import ./command { Command, Run }
import ./state { database }

pub fn add_routes(edit router: http.Router<Text>) { router.write("POST /commands", submit) }

data CommandView is Json {
  id: Int,
  command: Command,
  starts_at: Moment,
  ends_at: Moment,
  passed_over: Int,
}

fn view(id: Int, run: Run) -> CommandView {
  CommandView {
    id,
    command: run.command,
    starts_at: Moment.from_ms(run.start),
    ends_at: Moment.from_ms(run.end()),
    passed_over: run.passed_over,
  }
}

fn submit(caller: SignedIn<Text>, request: Request, command: Command) -> Response {
  database.write(request, caller, (state, tx) => {
    (id, run) = state.submit(command, tx.now) catch e {
      fail error.new(
        422,
        "the command draws {e.needs_ma} mA on its own, and the limit is {e.limit_ma} mA",
        code: "over_limit",
      )
    }

    Created(view(id, run)).respond()
  })
}
