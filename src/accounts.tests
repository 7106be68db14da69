import server/scenarios { move_clock }
import ./scenes { new_woodlot, sign_up, with_server }

test "even just after signing in, an account is deleted only with its password" with scenarios {
  with_server(() => {
    var ann = sign_up("ann")
    lot = new_woodlot(ann)
    if each(false, true) { ann = scenes.log_in("ann") }
    move_clock(each(0s, -1h))
    for body in [
      `{"password":"wrong password"}`,
      "",
      "\{}",
      `{"password":""}`,
      `{"password":null}`,
    ] {
      refused = ann.call("DELETE", "/me", body)
      expect refused.status() == 403 and refused.text_at("error") == "bad_password"
      expect ann.get(lot).status() == 200
    }

    expect ann.call("DELETE", "/me", `{"password":"ann password"}`).status() == 204
    expect ann.get(lot).status() == 401
  })
}
