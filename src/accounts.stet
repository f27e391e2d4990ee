// How a manager signs up, and logs in and out.
import error
import settings
import server/http { Anyone, NoLimit, Request, Response, SignedIn }
import server/members
import server/verbs { Verbs }
import ./invitation { JoinCode }
import ./state { database }

pub fn add_routes(edit router: http.Router<Text>) {
  router.write("POST /logout", log_out)

  // These hash a password, so they get a longer time limit.
  router.with(members.slow, group => {
    group.write("POST /join", join)
    group.write("POST /login", log_in)
  })
}

// server/members limits the rate of these two itself.
fn join(_: Anyone<NoLimit>, request: Request) -> Response {
  claim before members.sign_up_by_name(_, _) { last JoinCode.admits(_, _) returned true }

  // This comes first, so that a stranger can't learn which names are taken. Reading the header
  // fails if it's sent twice, and then it isn't the code.
  given = request.header_bytes("join-code") catch error.Error { status: 400, .. } { none }
  if not settings.Given<JoinCode>.get().admits(given) {
    fail error.forbidden("joining needs the right join-code header", code: "needs_invitation")
  }

  members.sign_up_by_name(request, database)
}

fn log_in(_: Anyone<NoLimit>, request: Request) -> Response {
  members.log_in_by_name(request, database)
}

fn log_out(caller: SignedIn<Text>, request: Request) -> Response {
  members.log_out(request, caller, database)
}
