import server/scenarios { day, move_clock, wait }
import ./scenes { counted, new_officer, new_woodlot, sign_up, trunks_form, with_server }

test "even just after signing in, an account is deleted only with its password" with scenarios {
  with_server(() => {
    var ann = sign_up("ann")
    lot = new_woodlot(ann)
    if each(false, true) { ann = scenes.log_in("ann") }
    move_clock(each(0s, -1h))
    for body in [
      `{"password":"wrong password"}`,
      "",
      "\{}",
      `{"password":""}`,
      `{"password":null}`,
    ] {
      refused = ann.call("DELETE", "/me", body)
      expect refused.status() == 403 and refused.text_at("error") == "bad_password"
      expect ann.get(lot).status() == 200
    }

    expect ann.call("DELETE", "/me", `{"password":"ann password"}`).status() == 204
    expect ann.get(lot).status() == 401
  })
}

test "an old session needs the password to delete the account" with scenarios {
  with_server(() => {
    ann = sign_up("ann")
    wait(day)
    expect ann.delete("/me").status() == 403
    expect ann.call("DELETE", "/me", `{"password":"ann password"}`).status() == 204
  })
}

test "a survey outlasts its officer's account, and another officer can withdraw it" with scenarios {
  with_server(() => {
    (asha, kito) = (sign_up("asha"), new_officer("kito"))
    lot = new_woodlot(asha)
    id = kito.post("{lot}/surveys", trunks_form([(10, "12")])).text_at("id")
    expect kito.call("DELETE", "/me", `{"password":"kito password"}`).status() == 204
    expect asha.get("{lot}/surveys").text_at("items.0.officer") == "kito"
    expect counted(asha, lot, "standing") == [0, 100, 0, 0, 0]

    expect new_officer("juma").delete("{lot}/surveys/{id}").status() == 204
    refused = asha.get("{lot}/allowance")
    expect refused.status() == 409 and refused.text_at("error") == "no_survey"
  })
}
