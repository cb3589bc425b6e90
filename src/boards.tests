import server/scenarios { anonymous }
import ./scenes { sign_up, with_server }

test "anyone with an account can start a board" with scenarios {
  with_server(() => {
    fay = sign_up("fay")
    expect fay.post("/boards", `{"title":"Loom"}`).text_at("title") == "Loom"
    expect fay.post("/boards", `{"title":" "}`).status() == 400
    expect anonymous().post("/boards", `{"title":"Loom"}`).status() == 401
  })
}
