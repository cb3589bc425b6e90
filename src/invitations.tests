import server/scenarios { day, wait }
import ./scenes { found_board, sign_up, use_code, with_server }

test "the founder's guests are advisers, and theirs are supporters" with scenarios {
  with_server(() => {
    ann = found_board("fay").bring_in("ann", favors: 2)
    expect ann.get("").text_at("role") == "adviser"
    expect ann.get("").int_at("favors_per_month") == 2
    expect ann.bring_in("sam").get("").text_at("role") == "supporter"
  })
}

test "a code stops working once it's used, replaced, revoked or two weeks old" with scenarios {
  with_server(() => {
    fay = found_board("fay")
    invitation = fay.invite("ann")
    code = invitation.text_at("code")
    match each(0..4) {
      0 => expect use_code(sign_up("ann"), code).status() == 201
      1 => expect fay.invite("ann").status() == 201
      2 => expect fay.delete("/invitations/{invitation.text_at("id")}").status() == 204
      else => wait(day * 14)
    }

    expect use_code(sign_up("eve"), code).status() == 404
  })
}

test "nobody gets a second seat, or takes over someone else's" with scenarios {
  with_server(() => {
    fay = found_board("fay")
    ann = fay.bring_in("ann")
    expect use_code(ann.client, fay.invite("bo").text_at("code")).status() == 409
    expect use_code(sign_up("eve"), ann.invite("fay").text_at("code")).status() == 409
  })
}
