import server/scenarios { anonymous }
import ./scenes { found_board, sign_up, with_server }

test "anyone with an account can start a board" with scenarios {
  with_server(() => {
    fay = sign_up("fay")
    body = `{"title":"Loom","name":"Fay","email":"fay@loom.test"}`
    expect fay.post("/boards", body).text_at("title") == "Loom"
    expect fay.get("/boards").text_at("boards.0.role") == "founder"
    expect fay.post("/boards", body.replace("Loom", " ")).status() == 400
    expect anonymous().post("/boards", body).status() == 401
  })
}

test "a member sets their own favors, and a stranger can't see the board" with scenarios {
  with_server(() => {
    fay = found_board("fay")
    expect fay.set_favors(3).status() == 200
    for favors in [-1, 101] { expect fay.set_favors(favors).status() == 400 }
    expect fay.get("").int_at("favors_per_month") == 3
    expect sign_up("eve").get("/boards/{fay.board}").status() == 404
  })
}
