import server/scenarios
import ./scenes { found_board, with_server }

test "a member adds, changes and deletes a contact" with scenarios {
  with_server(() => {
    ann = found_board("fay").bring_in("ann")
    id = ann.knows("pat", at: "Acme")
    changed = `{"name":"Pat Lee","email":"PAT@example.test","warmth":"cool"}`
    expect ann.post("/contacts", changed).status() == 200

    listed = ann.get("/contacts")
    expect listed.int_at("items.size") == 1 and listed.text_at("items.0.name") == "Pat Lee"
    expect ann.delete("/contacts/{id}").status() == 204
    expect ann.get("/contacts").int_at("items.size") == 0

    for (good, bad) in [("cool", "icy"), ("PAT@", "pat"), ("PAT@", "ann@")] {
      expect ann.post("/contacts", changed.replace(good, bad)).status() == 400
    }
  })
}

test "an entry has one of the departments, which is unknown unless it's given" with scenarios {
  with_server(() => {
    ann = found_board("fay").bring_in("ann")
    words =
      "executive engineering product sales marketing finance operations hr legal other unknown"
    for word in words.words() {
      expect ann.save_contact("pat", department: word).text_at("department") == word
    }

    _ = ann.knows("pat", department: "finance")
    for word in ["Finance", "support", ""] {
      expect ann.save_contact("pat", department: word).status() == 400
    }

    expect ann.get("/contacts").text_at("items.0.department") == "finance"
    expect ann.save_contact("pat").text_at("department") == "unknown"
  })
}

test "not even the founder can read or change a member's list" with scenarios {
  with_server(() => {
    fay = found_board("fay")
    id = fay.bring_in("ann").knows("pat")
    expect fay.get("/contacts").int_at("items.size") == 0
    expect fay.delete("/contacts/{id}").status() == 404
  })
}

test "a list comes in pages" with scenarios {
  with_server(() => {
    fay = found_board("fay")
    for name in ["pat", "quin", "raj"] { _ = fay.knows(name) }
    next = fay.get("/contacts?limit=2").text_at("next")
    last = fay.get("/contacts?limit=2&from={next}")
    expect last.int_at("items.size") == 1 and last.json_at("next") == "null"
  })
}
