import server/scenarios { anonymous, as_user, day, wait }
import ../scenes { refusal, sign_up, with_server }

with scenarios

test "an old session needs the password to delete the account" {
  with_server(() => {
    ann = sign_up("ann")
    wait(day)
    expect ann.delete("/me").status() == 403
    expect ann.call("DELETE", "/me", `{"password":"ann password"}`).status() == 204
  })
}

test "an idempotency key does nothing for signing up or logging out" {
  with_server(() => {
    zed = `{"name":"zed","password":"a long password"}`
    newcomer = anonymous().with_header("idempotency-key", "first")
    joined = newcomer.post("/join", zed)
    expect joined.status() == 200 and refusal(newcomer.post("/join", zed)) == "409 taken"

    logged_in = anonymous().post("/login", zed)
    expect logged_in.text_at("token") != joined.text_at("token")
    leaver = as_user("zed").with_login(joined).with_header("idempotency-key", "second")
    expect List.filled_by(2, _ => leaver.post("/logout", "").status()) == [204, 401]
    expect as_user("zed").with_login(logged_in).get("/seasons").status() == 200
  })
}
