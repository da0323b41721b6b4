// Sessions and accounts.
import server/scenarios { day, wait }
import ../main { with_server }
import ./table { log_in, sign_up }

with scenarios

test "logging out ends only that session" {
  with_server(() => {
    (first, second) = (sign_up("ann"), log_in("ann"))
    expect second.post("/logout", "").status() == 204
    expect second.get("/games").status() == 401 and first.get("/games").status() == 200
  })
}

test "an old session needs the password to delete the account" {
  with_server(() => {
    ann = sign_up("ann")
    wait(day)
    expect ann.delete("/me").status() == 403
    expect ann.call("DELETE", "/me", `{"password":"ann password"}`).status() == 204
  })
}
