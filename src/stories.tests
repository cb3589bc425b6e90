// Plays random stories on a small, crowded board. After each move it checks the rules in NOTES.md
// against what the members were sent, with nothing of the server's own code.
import json { Json }
import sim
import time
import server/scenarios { day }
import ./scenes { Seated, found_board, skip_ahead, with_server }

// The first four are members, and the founder knows the first two.
const people: List<Text> = ["annika", "boris", "samira", "tessa", "patrick", "quinn", "rajiv"]
const companies: List<Text> = ["Acme", "Globex", "Initech"]

data Contact { name: Text }
data Job { id: Text, status: Text, contact: Contact?, deadline: Moment? }
data Jobs is Json { items: List<Job> }

fn jobs_of(member: Seated) -> List<Job> {
  json.decode<Jobs>(member.get("/jobs?limit=200").body).items
}

fn Job.is_under_way(self) -> Bool { @status == "offered" or @status == "claimed" }

// What was seen of a job when it first appeared.
data Offer { contact: Text, month: time.YearMonth }

type Story {
  founder: Seated,
  members: List<Seated>,
  favors: List<Int>,
  offers: Map<Text, Offer> = Map(),
  agreed: Set<Text> = Set(),
  refused: Set<Text> = Set(),
}

fn Story.new() -> Story {
  founder = found_board("fay")
  (annika, boris) = (founder.bring_in("annika", 2), founder.bring_in("boris", 2))
  members: List<Seated> = [annika, boris, annika.bring_in("samira", 2), boris.bring_in("tessa", 2)]
  for member in members {
    for _ in 0..4 { _ = list_someone(member) }
  }

  for company in companies { _ = founder.aim_at(company) }
  Story { founder, members, favors: [2, 2, 2, 2] }
}

fn list_someone(member: Seated) -> Text {
  others = people.filter(name => name != member.client.name)
  name = others[Sim.below(others.size)]
  is_member = people[..4].has(name)
  company = if is_member and Sim.below(4) > 0 { "Elsewhere" } else { companies[Sim.below(3)] }
  member.knows(name, at: company, warmth: ["close", "warm", "cool"][Sim.below(3)])
}

fn Story.make_move(edit self) {
  who = Sim.below(4)
  member = @members[who]
  match Sim.below(12) {
    0 => _ = list_someone(member)
    1 => expect member.delete("/contacts/{list_someone(member)}").status() == 204
    2 => {
      @favors[who] = Sim.below(4)
      expect member.set_favors(@favors[who]).status() == 200
    }
    3 => {
      targets = @founder.get("/targets")
      expect @founder.delete("/targets/{targets.text_at("targets.0.id")}").status() == 204
      _ = @founder.aim_at(targets.text_at("targets.0.company"))
    }
    4 => {
      skip_ahead(day * [2, 8, 29][Sim.below(3)])
      @founder = @founder.log_in_again()
      @members = @members.map(it => it.log_in_again())
    }
    else => @work_on_a_job(member)
  }
}

fn Story.work_on_a_job(edit self, member: Seated) {
  jobs = jobs_of(member)
  if jobs.is_empty() { return }

  job = jobs[Sim.below(min(jobs.size, 3))]
  if job.status == "offered" {
    action = if Sim.below(5) == 0 { "pass" } else { "claim" }
    expect member.post("/jobs/{job.id}/{action}").status() == 200
    return
  }

  answer = ["agreed", "agreed", "silent", "refused"][Sim.below(4)]
  status = member.report(job.id, answer).status()
  if status == 409 and job.status != "claimed" { return }
  if answer == "agreed" and job.contact is none {
    expect status == 409
    return
  }

  expect status == 200
  if answer == "agreed" { @agreed.add(@offer(job).contact) }
  if answer == "refused" { @refused.add(@offer(job).contact) }
}

fn Story.offer(self, job: Job) -> Offer {
  @offers.get(job.id) else panic("every job has been seen")
}

fn Story.check_jobs(edit self) {
  var approached = Set<Text>()
  for who, member in @members {
    jobs = jobs_of(member)
    for job in jobs.filter(it => not @offers.has(it.id)) {
      expect job.status == "offered"
      offered_at = (job.deadline else panic("an offer has a deadline")) - day * 3
      contact = job.contact?.name else panic("an offer names its contact")
      @offers[job.id] = Offer { contact, month: time.date(offered_at).year_month() }
    }

    for job in jobs.filter(it => it.is_under_way()) {
      Offer { contact, month } = @offer(job)
      expect approached.add(contact)
      expect not @refused.has(contact) and not @refused.has(member.client.name)
      expect who < 2 or @agreed.has(member.client.name)
      if job.status == "offered" {
        expect jobs.count(it => @offer(it).month == month) <= @favors[who]
      }
    }
  }
}

fn Story.check_names(self) {
  targets = @founder.get("/targets")
  steps = List.filled_by(3, i => @founder.get("/targets/{targets.text_at("targets.{i}.id")}/steps"))
  for reply in steps + [targets, @founder.get("/members")] {
    for name in people[2..] { expect @agreed.has(name) or not reply.contains(name) }
  }
}

test "the rules hold all through a random story" (_seed: u64) with scenarios {
  set_time_limit(5m)
  with_server(() => {
    var story = Story()
    for _ in 0..40 {
      story.check_jobs()
      story.check_names()
      story.make_move()
    }
  })
}
