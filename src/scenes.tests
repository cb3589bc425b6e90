// Helpers for the tests that run the whole server on a simulated network, disk and clock.
import json { Json }
import server/scenarios { Reply, TestClient, anonymous, as_user, move_clock, wait }
import ./main

pub fn with_server(scene: fn()) { scenarios.run(main.main, scene) }

// Everyone has this one, so that the request search can replay a deletion as anyone.
const usual_password = "a long password"

pub fn sign_up(name: Str, password: Str = usual_password) -> TestClient {
  as_user(name).with_login(anonymous().post("/join", credentials(name, password)))
}

pub fn log_in(name: Str, password: Str = usual_password) -> TestClient {
  as_user(name).with_login(anonymous().post("/login", credentials(name, password)))
}

fn credentials(name: Str, password: Str) -> Text {
  json.object().put("name", name).put("password", password).finish()
}

// Moves the clock, and gives the timers a moment to notice.
pub fn skip_ahead(time: Duration) {
  move_clock(time)
  wait(5s)
}

// Someone with a seat on a board. Their calls take the part of a path that follows the board's.
pub data Seated { client: TestClient, board: Text }

pub fn Seated.get(self, path: Str) -> Reply { @client.get("/boards/{@board}{path}") }
pub fn Seated.delete(self, path: Str) -> Reply { @client.delete("/boards/{@board}{path}") }

pub fn Seated.post(self, path: Str, body: Str = "") -> Reply {
  @client.post("/boards/{@board}{path}", body)
}

pub fn Seated.put(self, path: Str, body: Str = "") -> Reply {
  @client.put("/boards/{@board}{path}", body)
}

pub fn Seated.set_favors(self, favors: Int) -> Reply {
  @put("/favors", json.object().put("favors_per_month", favors).finish())
}

// A session lasts 30 days.
pub fn Seated.log_in_again(self) -> Seated { Seated { ..self, client: log_in(@client.name) } }

pub fn Seated.delete_account(self, password: Str = usual_password) -> Reply {
  @client.call("DELETE", "/me", json.object().put("password", password).finish())
}

pub fn email_of(name: Str) -> Text { "{name}@example.test" }

pub fn found_board(name: Str) -> Seated {
  client = sign_up(name)
  body = json.object()
    .put("title", "{name}'s board")
    .put("name", name)
    .put("email", email_of(name))
    .finish()
  Seated { board: client.post("/boards", body).text_at("id"), client }
}

// `called` gives the same address another name.
pub fn Seated.invite(self, name: Str, called: Str? = none) -> Reply {
  @post(
    "/invitations",
    json.object().put("name", called else name).put("email", email_of(name)).finish(),
  )
}

pub fn use_code(client: TestClient, code: Str, favors: Int = 5) -> Reply {
  body = json.object().put("code", code).put("favors_per_month", favors).finish()
  client.post("/invitations/accept", body)
}

// Someone who signs up, and has yet to get a seat on this board.
pub fn Seated.newcomer(self, name: Str) -> Seated {
  Seated { client: sign_up(name), board: @board }
}

// Invites an address, and `member` uses the code from the account that they have.
pub fn Seated.let_in(
  self,
  member: Seated,
  address: Str,
  favors: Int = 3,
  called: Str? = none,
) -> Reply {
  use_code(member.client, @invite(address, called).text_at("code"), favors)
}

// Invites someone, who signs up and accepts.
pub fn Seated.bring_in(self, name: Str, favors: Int = 5) -> Seated {
  member = @newcomer(name)
  expect @let_in(member, name, favors).status() == 201
  member
}

// This stands for the name of a member whom the founder has none for.
pub const unnamed = "someone unnamed"

data Member { id: Text, name: Text = unnamed }
data Members is Json { members: List<Member> }

// The id of the one member who has this name on the founder's list.
pub fn Seated.member_id(self, name: Str) -> Text {
  list = json.try_decode<Members>(@get("/members").body) else panic("the founder has a list")
  [member] = list.members.filter(it => it.name == name) else panic("just one member has that name")
  member.id
}

pub fn Seated.remove_id(self, member: Str) -> Reply { @delete("/members/{member}") }

// The founder removes the member who has this name on her list.
pub fn Seated.remove(self, name: Str) -> Reply { @remove_id(@member_id(name)) }

// Lists a contact, and returns their id.
pub fn Seated.knows(
  self,
  name: Str,
  at: Str? = "Elsewhere",
  warmth: Str = "warm",
  called: Str? = none,
  department: Str? = none,
) -> Text {
  @save_contact(name, at, warmth, called, department).text_at("id")
}

// `called` gives the same address another name.
pub fn Seated.save_contact(
  self,
  name: Str,
  at: Str? = "Elsewhere",
  warmth: Str = "warm",
  called: Str? = none,
  department: Str? = none,
) -> Reply {
  var body = json.object()
    .put("name", called else name)
    .put("email", email_of(name))
    .put("company", at)
    .put("warmth", warmth)
  if department is some(word) { body = body.put("department", word) }
  @post("/contacts", body.finish())
}

// Adds a target, and returns its id.
pub fn Seated.aim_at(self, company: Str, departments: List<Text> = []) -> Text {
  var body = json.object().put("company", company)
  if not departments.is_empty() { body = body.put("departments", departments) }
  @post("/targets", body.finish()).text_at("id")
}

// The id of the oldest target.
pub fn Seated.first_target(self) -> Text { @get("/targets").text_at("targets.0.id") }

// Changes a target's departments, and returns its status.
pub fn Seated.look_in(self, target: Str, departments: List<Text>) -> Text {
  reply = @put("/targets/{target}", json.object().put("departments", departments).finish())
  expect reply.status() == 200 and reply.text_at("id") == target
  reply.text_at("status")
}

// The member's jobs, newest first. Each is its status, and its contact if that's still listed.
pub fn Seated.jobs(self) -> List<Text> {
  json.decode<Jobs>(@get("/jobs").body).items.map(job => {
    if job.contact is some(contact) { "{job.status} {contact.name}" } else { job.status }
  })
}

data Contact { name: Text }
data Job { status: Text, contact: Contact? }
data Jobs is Json { items: List<Job> }

// Each target's status, oldest first.
pub fn Seated.progress(self) -> Text {
  reply = @get("/targets")
  List.filled_by(reply.int_at("targets.size"), i => reply.text_at("targets.{i}.status")).join(" ")
}

data Step { contact: Text = unnamed, introducer: Text = unnamed }
data Target { status: Text, step: Step? }
data Targets is Json { targets: List<Target> }

// Each target's status, with the contact and the introducer if it's reached.
pub fn Seated.outcomes(self) -> List<Text> {
  json.decode<Targets>(@get("/targets").body).targets.map(target => {
    if target.status != "reached" { return target.status }
    step = target.step else panic("a reached target has a step")
    "reached {step.contact} through {step.introducer}"
  })
}

data StepFields { status: Text, id: Text?, contact: Text?, introducer: Text? }
data Steps is Json { items: List<StepFields> }

// A target's steps, newest first. Each is its status, and then whichever other fields it has.
pub fn Seated.steps(self, target: Str) -> List<Text> {
  json.decode<Steps>(@get("/targets/{target}/steps").body).items.map(step => {
    var text = copy step.status
    if step.contact is some(name) { text += " {name}" }
    if step.introducer is some(name) { text += " through {name}" }
    if step.id is not none { text += " with an id" }
    text
  })
}

pub fn Seated.set_aside(self, target: Str, step: Str) -> Reply {
  @put("/targets/{target}/aside/{step}")
}

pub fn Seated.bring_back(self, target: Str, step: Str) -> Reply {
  @delete("/targets/{target}/aside/{step}")
}

// The ids of the steps that are set aside for the target at this place in the list.
pub fn Seated.ids_set_aside(self, place: Int = 0) -> List<Text> {
  (reply, list) = (@get("/targets"), "targets.{place}.set_aside")
  List.filled_by(reply.int_at("{list}.size"), i => reply.text_at("{list}.{i}.id"))
}

pub fn Seated.refuse(self, step: Str) -> Reply { @post("/steps/{step}/refuse") }

// two_worlds can't make up requests for these, which have three ids in their path: it outgrows
// what a test may pass to stet. Its scenes leave them out, and call `try_aside_routes` instead.
pub const aside_routes: List<Str> = [
  "PUT /boards/:board/targets/:id/aside/:step",
  "DELETE /boards/:board/targets/:id/aside/:step",
]

// The others and then the founder try to set this job aside for each target, and to undo that.
pub fn Seated.try_aside_routes(self, others: [Seated], job: Str) {
  targets = @get("/targets")
  for i in 0..targets.int_at("targets.size") {
    target = targets.text_at("targets.{i}.id")
    for other in others {
      _ = (other.set_aside(target, job), other.bring_back(target, job))
    }

    _ = (@set_aside(target, job), @founders_replies(), @bring_back(target, job))
  }
}

// Everything that the founder can read about the board's people.
pub fn Seated.founders_replies(self) -> List<Reply> {
  targets = @get("/targets")
  steps = List.filled_by(targets.int_at("targets.size"), i => {
    @get("/targets/{targets.text_at("targets.{i}.id")}/steps")
  })

  steps + [targets, @get("/members"), @get("/contacts"), @get("/jobs")]
}

// A field of the member's newest job.
pub fn Seated.latest(self, field: Str) -> Text { @get("/jobs").text_at("items.0.{field}") }

pub fn Seated.claim_job(self, job: Str) -> Reply { @post("/jobs/{job}/claim") }
pub fn Seated.pass_job(self, job: Str) -> Reply { @post("/jobs/{job}/pass") }

// Returns the job's id.
pub fn Seated.claim_latest(self) -> Text { @claim_job(@latest("id")).text_at("id") }

// Returns the job's id.
pub fn Seated.pass_latest(self) -> Text { @pass_job(@latest("id")).text_at("id") }

pub fn Seated.report(self, job: Str, answer: Str) -> Reply {
  @post("/jobs/{job}/answer", json.object().put("answer", answer).finish())
}

// Claims the member's newest job and reports this answer. Returns the id of the job, and so of its
// step.
pub fn Seated.finish_job(self, answer: Str) -> Text {
  id = @claim_latest()
  reply = @report(id, answer)
  expect reply.status() == 200 and reply.text_at("id") == id
  id
}

pub fn Seated.bring_a_yes(self) -> Text { @finish_job("agreed") }

// This one 409 gives no reason.
pub fn expect_wrong_status(reply: Reply) {
  expect reply.status() == 409
  expect reply.body == `{"error":"wrong_status","message":"The job's status doesn't allow that."}`
}

// Returns Fay and her advisers Ann and Bo, who offer 3 favors each.
pub fn fay_ann_and_bo() -> (Seated, Seated, Seated) {
  fay = found_board("fay")
  (fay, fay.bring_in("ann", favors: 3), fay.bring_in("bo", favors: 3))
}

// Returns Fay and her advisers Ann and Bo. Both know Pat at Acme, and Ann has been offered the job.
pub fn two_ways_to_pat() -> (Seated, Seated, Seated) {
  fay = found_board("fay")
  (ann, bo) = (fay.bring_in("ann"), fay.bring_in("bo"))
  _ = ann.knows("pat", at: "Acme", warmth: "close")
  _ = bo.knows("pat", at: "Acme")
  _ = fay.aim_at("Acme")
  (fay, ann, bo)
}
