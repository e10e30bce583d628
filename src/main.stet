// A server that queues motor commands for a simulated rig, and plans when each one starts.
// NOTES.md lists the rules that must always hold.

import cores
import settings
import system
import server/auth
import server/config
import server/http
import server/members
import server/rules
import server/saved_state
import ./accounts
import ./command { Milliamps, max_milliamps }
import ./commands
import ./keys
import ./lines
import ./pages
import ./revisions
import ./state { LimitTooLow, database, saved_limit_ma }

// A plan that's within the saved limit is only safe if that's the supply's, so no route sets it.
claim never uses state.State.set_limit except [save_limit]

// A read only knows to wait for a cancel or an extension that's made in `revise`.
claim before state.State.cancel inside revisions.revise { true }
claim before state.State.extend inside revisions.revise { true }

// Every change that a caller makes to the plan waits in a line, so that none can crowd out a stop.
claim before state.State.submit inside lines.join { true }
claim before state.State.extend inside lines.join { true }
claim before state.State.cancel inside lines.join { true }

fn add_routes(edit router: http.Router<Text>) {
  accounts.add_routes(edit router)
  commands.add_routes(edit router)
  keys.add_routes(edit router)
  pages.add_routes(edit router)
  router.health("/healthz", () => true)
}

fn sign_in(request: http.SignInRequest) -> auth.SignIn<Text> {
  members.identify_caller(request, database.members())
}

// There's no default, since a guess could be more than the supply can give.
fn supply_limit() -> Milliamps {
  settings.int("SUPPLY_LIMIT_MA", 1, max_milliamps)
    else fail settings.invalid("SUPPLY_LIMIT_MA", "set it to the supply's limit, in milliamps")
}

fn save_limit(limit_ma: Milliamps) {
  // An ordinary restart saves nothing, so that the plan can be read even if the disk is full.
  if limit_ma == saved_limit_ma() { return }

  database.change(
    rules.no_caller(),
    (state, tx) => state.set_limit(limit_ma, tx.now),
  ) catch LimitTooLow(e) {
    fail settings.invalid(
      "SUPPLY_LIMIT_MA",
      "commands that are already planned need {e.needs_ma} mA, so lower it once they've finished",
    )
  }
}

fn main() { serve(max_daily_keys: 100_000) }

// Each caller may use `max_daily_keys` Idempotency-Keys in a day.
pub fn serve(max_daily_keys: Int) {
  system.private_file_modes()  // so that this machine's other users can't read what it saves
  host = settings.host("HOST") else "127.0.0.1"
  port = settings.port("PORT") else 8080
  limit_ma = supply_limit()
  http_config = http.Config {
    max_body: 65_536,
    logged_params: ["id"],
    staff_role: accounts.admin_role,
  }

  // Check the settings first, since opening the data may upgrade it, and that can't be undone.
  http_config.validate(host)

  options = saved_state.Options {
    members: members.Options { token_transport: :cookie },  // Operators use a browser.
    max_idempotency_keys_per_caller: max_daily_keys,
  }

  with saved_state.Store = database.open(options) {
    save_limit(limit_ma)
    accounts.add_admin_from_env()
    cores.each(config.core_count(port), _ => {
      http.serve(
        host,
        port,
        http_config,
        sign_in,
        http.coded_errors,
        add_routes,
        store: database.upkeep(),
      )
    })
  }
}
