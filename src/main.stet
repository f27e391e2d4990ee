// A service in which a manager asks many clients one question, and follows up with each group of
// answers, while every client sees a private exchange.
//
// What must never happen, and what stops it:
// - A manager sees or changes another's conversation. `access.managed`, the claims on what each GET
//   builds, and `State.rules`.
// - A client sees anything of another's. A client's key opens only client_routes.stet, and
//   privacy.stet proves that its responses don't depend on any other client.
// - A client is sent a question twice. Only `Thread.ask` can send one, and
//   `question_texts.check_is_free` keeps its words from being sent under another number.
// - A follow-up goes to someone outside its group, or misses someone inside. `State.rules`.
// - A reply is sorted into a group that isn't the only one it fits. `promises.are_kept`, and
//   upgrade.stet for those that an earlier release sorted.
// - Sorting sends a follow-up for a reply that isn't plain. `sorting.place_or_wait` makes that one
//   wait, and `promises.are_kept` covers every other way to send one.
// - A follow-up is sent on a reading that dropped a true minus sign before a number, or a currency
//   sign that's beside none. signs.stet keeps both, which signs.tests tries in many places.
// - A follow-up goes to a reply that the manager left out of `seen`, unless it's plain.
//   The claims of `follow_ups.attach` and `corrections.merge`.
// - Leaving a reply out of `seen` loses it. The same claims.
// - The service moves a reply that the manager placed. `State.rules`, and each correction's claims.
// - Sent history changes. `State.rules` refuses that, whichever route tries.
// - A client is sent a question's earlier text, or a fix changes what they were sent.
//   `promises.are_kept`.
// - A fix sends something, or moves a reply. The claims of `question_texts.fix`.
// - A stranger becomes a manager while JOIN_CODE is set. `accounts.join` claims to ask for it.
// - A note, a reminder or setting aside sends a follow-up, or changes a board for a client who
//   wasn't named. The claims in notes.stet and aside.stet.
// - A note leaves the inbox before its manager closes it by its id. Only inbox.stet can close one,
//   and `State.rules` refuses to remove one.
// - A note reaches anyone but its client and their manager. `State.rules`, and privacy.stet.
// - A client is reminded of a question that they weren't sent, or have answered. `State.rules`.

import cores
import settings
import system
import server/account
import server/auth
import server/config
import server/http
import server/members
import server/saved_state
import ./accounts
import ./client_routes
import ./follow_up_routes
import ./group_routes
import ./inbox
import ./invitation
import ./note_routes
import ./privacy
import ./roster_routes
import ./conversation_routes
import ./state { database }
import ./upgrade

// Nothing else signs anyone up with a password, which would skip the check of JOIN_CODE.
claim never uses account.sign_up_with_rules except [accounts.join]

// Nothing else closes a note.
claim never uses inbox.close except [note_routes.close]

fn add_routes(edit router: http.Router<Text>) {
  accounts.add_routes(edit router)
  conversation_routes.add_routes(edit router)
  roster_routes.add_routes(edit router)
  group_routes.add_routes(edit router)
  follow_up_routes.add_routes(edit router)
  note_routes.add_routes(edit router)
  client_routes.add_routes(edit router)
  router.health("/healthz", () => true)
}

fn sign_in(request: http.SignInRequest) -> auth.SignIn<Text> {
  members.identify_caller(request, database.members())
}

// HOSTS lists the names that the server answers to, and DATA is the folder for its data.
// JOIN_CODE, if it's set, is needed to sign up.
fn main() {
  system.private_file_modes()  // so that this machine's other users can't read what it saves
  host = settings.host("HOST") else "127.0.0.1"
  port = settings.port("PORT") else 8080
  join_code = invitation.from_settings()

  // A write's response is saved with its idempotency key, where no quota counts it.
  http_config = http.Config { max_body: 1 << 20, max_kept_response: 2_000, logged_params: ["id"] }

  // Check the settings first, since opening the data may upgrade it, and that can't be undone.
  http_config.validate(host)
  opened = database.open()
  operator = opened.operator()
  with saved_state.Store = take opened, settings.Given = settings.give(join_code) {
    upgrade.sort_every_question(operator)
    cores.each(config.core_count(port), _ => {
      http.serve(
        host,
        port,
        http_config,
        sign_in,
        http.coded_errors,
        add_routes,
        store: database.upkeep(),
      )
    })
  }
}
