import server/scenarios { hour, minute, move_clock, wait }
import ./scenes { fay_ann_and_bo, sign_up, with_server }

test "an account is deleted only with its password, however lately it signed in" with scenarios {
  with_server(() => {
    (fay, ann, _) = fay_ann_and_bo()
    _ = (ann.knows("pat"), sign_up("eve", "password of eve"))

    // The clock may also have been set back since.
    move_clock(each(0s, minute * 9, hour, 0s - minute))
    for password in ["not my password", "password of eve"] {
      reply = fay.delete_account(password)
      expect reply.status() == 403 and reply.text_at("error") == "bad_password"
    }

    for body in ["", `{}`, `{"password":null}`] {
      reply = fay.client.call("DELETE", "/me", body)
      expect reply.status() == 403 and reply.text_at("error") == "bad_password"
    }

    wait(5s)
    expect fay.get("").status() == 200 and ann.get("/contacts").int_at("items.size") == 1
    expect fay.delete_account().status() == 204
    wait(5s)
    expect fay.get("").status() == 401 and ann.get("").status() == 404
  })
}

test "logging out ends just that session" with scenarios {
  with_server(() => {
    (first, second) = (sign_up("fay"), scenes.log_in("fay"))
    expect first.post("/logout", "").status() == 204
    expect first.get("/boards").status() == 401 and second.get("/boards").status() == 200
  })
}
