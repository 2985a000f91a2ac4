// A service that walks an actuary through the judgments behind a claims forecast.
//
// A triangle's growth ratios (growth.stet) and the decisions that stand (review.stet) give a
// forecast. questions.stet finds what's left to decide, and movements.stet explains the change
// since last quarter. books.stet and quarters.stet have the routes, and state.stet has the data.
//
// What must never happen, and what stops it:
// - Movements don't add up to the change in the estimate. Account's claim, and `show_report`'s.
// - A full report hides a change of choice, or lists a correction as paid. `account_for`'s claims.
// - A shorter report leaves out a movement of `min_cents` or more. `shortened`'s claims.
// - Reading a report changes what's stored. Its route is a `read`, which can't save.
// - A table that can be forecast has no report. The claims of `account_for` and `report_of`.
// - A report doesn't start from the last signed one. `State.rules`.
// - An exclusion removes paid money. The claims of Review, Report and `report_view_of`.
// - A year on a loss ratio loses paid money, or has more unpaid than its expected cost. The same.
// - A table takes the premium from a year on a loss ratio. `State.rules`.
// - A zero in a future cell wipes out a year. triangle_csv.stet, which is only tested.
// - One year's method moves another year's forecast. `other_years_are_unchanged`.
// - A decision counts after its figures change. The claims of Review, and those in decisions.stet.
// - A question is left out, or is asked out of order. `questions_for`'s claims.
// - A quarter is signed with questions open, or changed later. `State.sign`, and `State.rules`.
// - A quarter is signed before it has begun. `State.rules`.
// - Someone sees or does more than their role allows. access.stet, and `State.rules`.
// - A stranger joins while a join code is set. The claims below, and join_code.stet.
// - One member fills the server. The quotas in `State.rules`.

import cores
import settings
import system
import server/account
import server/auth
import server/config
import server/http
import server/members
import server/private_rows
import server/saved_state
import ./access
import ./accounts
import ./books
import ./join_code
import ./quarters
import ./state { database }

// Stored rows can only be read through access.stet, or by the store's rules and indexes.
claim never uses private_rows.read_as except [
  access.viewer_for,
  access.writer_for,
  state.State.rules,
]

// An account is made only by a request that the join code has admitted.
claim before members.sign_up_and_log_in(request, _, _, _) inside accounts.join {
  join_code.JoinCode.admit(_, request) returned _
}

claim never uses account.sign_up_with_rules except [members.sign_up_and_log_in]
claim never uses members.add_account except [members.sign_up_and_log_in]
claim never uses members.sign_up_as_guest
claim never uses members.sign_up_with_identity

fn add_routes(edit router: http.Router<Text>) {
  accounts.add_routes(edit router)
  books.add_routes(edit router)
  quarters.add_routes(edit router)
  router.health("/healthz", () => true)
}

fn sign_in(request: http.SignInRequest) -> auth.SignIn<Text> {
  members.identify_caller(request, database.members())
}

// HOSTS lists the names that the server answers to, DATA is the folder for its data, and JOIN_CODE
// is what people need to join.
fn main() {
  system.private_file_modes()  // so that this machine's other users can't read what it saves
  host = settings.host("HOST") else "127.0.0.1"
  port = settings.port("PORT") else 8080

  http_config = http.Config { max_body: 65_536 }

  // Check the settings first, since opening the data may upgrade it, and that can't be undone.
  http_config.validate(host)
  code = join_code.from_settings()
  with settings.Given = settings.give(code), saved_state.Store = database.open() {
    cores.each(config.core_count(port), _ => {
      http.serve(
        host,
        port,
        http_config,
        sign_in,
        http.coded_errors,
        add_routes,
        store: database.upkeep(),
      )
    })
  }
}
