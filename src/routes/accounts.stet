// Signing up, logging in and leaving.
import server/account
import server/http { Anyone, NoLimit, Request, Response, SignedIn }
import server/members
import server/store
import server/verbs { Verbs }
import ../state { database, State }

pub fn add_routes(edit router: http.Router<Text>) {
  router.write("POST /logout", handle_log_out)

  // These hash a password, so they get a longer time limit.
  router.with(members.slow, group => {
    group.write("POST /join", handle_sign_up)
    group.write("POST /login", handle_log_in)
    group.write("DELETE /me", handle_delete_account)
  })

  members.on_removed(edit router, database, State.remove_member)
}

// server/members limits the rate of these two itself.
fn handle_sign_up(_: Anyone<NoLimit>, request: Request) -> Response {
  members.sign_up_by_name(request, database)
}

fn handle_log_in(_: Anyone<NoLimit>, request: Request) -> Response {
  members.log_in_by_name(request, database)
}

fn handle_log_out(caller: SignedIn<Text>, request: Request) -> Response {
  members.log_out(request, caller, database)
}

// Ten minutes after logging in, a member has to send their password to do this.
fn handle_delete_account(caller: SignedIn<Text>, request: Request) -> Response {
  password = account.password_if_sent(request)
  reply = members.delete_account(request, caller, password, database, password_grace: 600s)

  // Their counters are left in the background, and until then a truck would bring their orders. The
  // account is gone even if that's held up, so the reply is the same.
  _ = store.on_sync.wait_until(5s, () => {
    database.state().counters.count_by(it => it.playing, caller.id) == 0
  })

  reply
}
