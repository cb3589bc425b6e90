import server/scenarios { Reply }
import ./scenes { fay_ann_and_bo, with_server }

fn statuses(page: Reply) -> List<Text> {
  List.filled_by(page.int_at("items.size"), i => page.text_at("items.{i}.status"))
}

test "jobs and steps come in pages of 1 to 200, newest first" with scenarios {
  with_server(() => {
    (fay, ann, _) = fay_ann_and_bo()
    for (name, warmth) in [("pat", "close"), ("quin", "warm"), ("raj", "cool")] {
      _ = ann.knows(name, at: "Acme", warmth: warmth)
    }

    acme = fay.aim_at("Acme")
    _ = ann.pass_latest()
    _ = ann.finish_job("silent")
    expect ann.jobs() == ["offered raj", "silent quin", "passed pat"]

    for (reader, path) in [(ann, "/jobs"), (fay, "/targets/{acme}/steps")] {
      first = reader.get("{path}?limit=2")
      expect statuses(first) == ["offered", "silent"]
      last = reader.get("{path}?limit=2&from={first.text_at("next")}")
      expect statuses(last) == ["passed"] and last.json_at("next") == "null"
      for limit in [0, 201] { expect reader.get("{path}?limit={limit}").status() == 400 }
    }
  })
}
