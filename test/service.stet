// Starts the built server for a script, and calls it. PROGRAM is its path and URL is its address.
import exec
import json { Json }
import settings
import web

// Returns once the server says that it's ready.
pub fn start() -> exec.Child {
  program = settings.program("PROGRAM") else panic("PROGRAM isn't set")
  options = exec.Start { output: :pipe, overrides: exec.any_environment() }
  :started(server) = exec.start(program, options) else panic("the server didn't start")
  if Exec.stream(server, :output)?.next() is none { panic("the server didn't start") }
  server
}

data Joined is Json { token: Text }
data Made is Json { id: Text }
data Invitation is Json { code: Text }

const password = "a long password"

fn sign_up(name: Str) -> web.Client {
  url = settings.url("URL") else panic("URL isn't set")
  var client = web.Client { site: web.site(url) }
  login = json.object().put("name", name).put("password", password).finish()
  client.auth = web.bearer_from_secret(client.post_json<Joined>("/join", login).token, url)
  client
}

pub data Member { client: web.Client, board: Text }

pub fn found_board() -> Member {
  client = sign_up("fay")
  board = client.post_json<Made>("/boards", `{"title":"Loom","name":"Fay","email":"fay@x.test"}`).id
  Member { client, board }
}

pub fn Member.bring_in(self, name: Str, favors: Int) -> Member {
  member = Member { client: sign_up(name), board: @board }
  member.accept(@invite(name, name), favors)
  member
}

// Returns the code.
pub fn Member.invite(self, mailbox: Str, name: Str) -> Text {
  invitee = json.object().put("name", name).put("email", "{mailbox}@x.test").finish()
  @client.post_json<Invitation>("/boards/{@board}/invitations", invitee).code
}

pub fn Member.accept(self, code: Str, favors: Int) {
  acceptance = json.object().put("code", code).put("favors_per_month", favors).finish()
  _ = @client.post_json<Made>("/invitations/accept", acceptance)
}

pub fn Member.knows(self, mailbox: Str, name: Str, company: Str, department: Str = "unknown") {
  entry = json.object()
    .put("name", name)
    .put("email", "{mailbox}@x.test")
    .put("company", company)
    .put("department", department)
    .put("warmth", "warm")
    .finish()
  _ = @client.post_json<Made>("/boards/{@board}/contacts", entry)
}

pub fn Member.aim_at(self, company: Str) {
  _ = @client.post_json<Made>(
    "/boards/{@board}/targets",
    json.object().put("company", company).finish(),
  )
}

data Jobs is Json { items: List<Made> }

fn Member.newest_job(self) -> Text { @client.get_json<Jobs>("/boards/{@board}/jobs").items[0].id }

// Passes the member's newest job, and returns its id.
pub fn Member.pass_job(self) -> Text {
  id = @newest_job()
  _ = @client.request("/boards/{@board}/jobs/{id}/pass", web.Request { method: "POST" })
  id
}

pub fn Member.claim_job(self, id: Str) {
  _ = @client.request("/boards/{@board}/jobs/{id}/claim", web.Request { method: "POST" })
}

// Claims the member's newest job, and reports this answer.
pub fn Member.finish_job(self, answer: Str) {
  id = @newest_job()
  @claim_job(id)
  _ = @client.post_json<Made>(
    "/boards/{@board}/jobs/{id}/answer",
    json.object().put("answer", answer).finish(),
  )
}

data Step { id: Text? }
data Target { id: Text, status: Text, step: Step? }
data Targets is Json { targets: List<Target> }

pub fn Member.count_targets(self, status: Str) -> Int {
  @client.get_json<Targets>("/boards/{@board}/targets").targets.count(it => it.status == status)
}

pub fn Member.oldest_target(self) -> Text {
  @client.get_json<Targets>("/boards/{@board}/targets").targets[0].id
}

// The ids of the first target that has been reached, and of its step.
pub fn Member.first_yes(self) -> (Text, Text) {
  targets = @client.get_json<Targets>("/boards/{@board}/targets").targets
  targets.filter_map(it => (it.id, try it.step?.id)).first()
    else panic("no target has been reached")
}

pub fn Member.refuse_a_yes(self) {
  (_, step) = @first_yes()
  _ = @client.request("/boards/{@board}/steps/{step}/refuse", web.Request { method: "POST" })
}

// Gives the target these departments, and the longest ask.
pub fn Member.look_in(self, target: Str, departments: List<Text>) {
  body = json.object().put("departments", departments).put("ask", "𝒜".repeat(1_000)).finish()
  _ = @client.request("/boards/{@board}/targets/{target}", web.Request {
    method: "PUT",
    body: :json(body),
  })
}

pub fn Member.set_aside(self, target: Str, step: Str) {
  _ = @client.request("/boards/{@board}/targets/{target}/aside/{step}", web.Request {
    method: "PUT",
  })
}

pub fn Member.bring_back(self, target: Str, step: Str) {
  _ = @client.request("/boards/{@board}/targets/{target}/aside/{step}", web.Request {
    method: "DELETE",
  })
}

data Seat { id: Text, name: Text? }
data Members is Json { members: List<Seat> }

// The founder removes the member who has this name on her list.
pub fn Member.remove(self, name: Str) {
  members = @client.get_json<Members>("/boards/{@board}/members").members
  id = members.first_where(it => it.name == name)?.id else panic("no member has that name")
  _ = @client.request("/boards/{@board}/members/{id}", web.Request { method: "DELETE" })
}

pub fn Member.leave(self) {
  _ = @client.request("/boards/{@board}/seat", web.Request { method: "DELETE" })
}

pub fn Member.delete_account(self, given: Str = password) {
  body = json.object().put("password", given).finish()
  _ = @client.request("/me", web.Request { method: "DELETE", body: :json(body) })
}
