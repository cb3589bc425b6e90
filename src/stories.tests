// Plays random stories on a small, crowded board. After each move it checks the rules in NOTES.md
// against what the members were sent, with nothing of the server's own code.
import json { Json }
import sim
import time
import server/scenarios { checkpoint, day }
import ./scenes { Seated, found_board, skip_ahead, unnamed, with_server }

// The first four are members, and the first two are always advisers.
const people: List<Text> = ["annika", "boris", "samira", "tessa", "patrick", "quinn", "rajiv"]
const companies: List<Text> = ["Acme", "Globex", "Initech"]
const departments: List<Text> = ["sales", "finance", "unknown"]

// Each member has a name of their own for a person.
fn alias(who: Int, person: Str) -> Text { "{person} no. {who}" }

data Contact { email: Text }
data Job { id: Text, status: Text, target: Text, ask: Text?, contact: Contact?, deadline: Moment? }
data Jobs is Json { items: List<Job> }

fn jobs_of(member: Seated) -> List<Job> {
  json.decode<Jobs>(member.get("/jobs?limit=200").body).items
}

fn Job.is_under_way(self) -> Bool { @status == "offered" or @status == "claimed" }

// What was seen of a job when it first appeared.
data Offer { contact: Text, month: time.YearMonth }

// A job of the member `who`, as it was last seen. `since` is the day when it got its status.
data Sighting { who: Int, job: Job, since: Int }

data Entry { company: Text, department: Text }

// `entries` is everyone's for the contact, when the member `who` reported it.
data Yes { job: Text, who: Int, contact: Text, entries: List<Entry> }

// What the founder has said of a target.
data Target { id: Text, departments: List<Text> = [], ask: Text? = none, aside: Set<Text> = Set() }

data ShownStep { status: Text }
data ShownTarget { company: Text, step: ShownStep? }
data ShownTargets is Json { targets: List<ShownTarget> }

// Ids sort in the order in which they were made.
fn first_offered(yeses: [Yes]) -> Yes? { yeses.min_by(yes => yes.job[..]) }

type Story {
  founder: Seated,
  members: List<Seated>,
  favors: List<Int>,
  advisers: Set<Text> = Set.of(people[..2]),
  former_advisers: Set<Text> = Set(),
  today: Int = 0,
  offers: Map<Text, Offer> = Map(),
  sightings: List<Sighting> = [],
  targets: Map<Text, Target> = Map(),        // by company
  entries: Map<(Int, Text), Entry> = Map(),  // where each member lists each person
  yeses: List<Yes> = [],                     // those that stand
  refused_jobs: Set<Text> = Set(),
  refused: Set<Text> = Set(),
}

fn Story.new() -> Story {
  founder = found_board("fay")
  (annika, boris) = (founder.bring_in("annika", 2), founder.bring_in("boris", 2))
  members: List<Seated> = [annika, boris, annika.bring_in("samira", 2), boris.bring_in("tessa", 2)]
  var story = Story { founder, members, favors: [2, 2, 2, 2] }
  for who in 0..4 { story.fill_list(who) }
  for company in companies { story.aim_at(company) }
  story
}

fn some_departments() -> List<Text> { departments.filter(_ => Sim.below(3) == 0) }

fn Story.aim_at(edit self, company: Str) {
  wanted = some_departments()
  @targets[company] = Target { id: @founder.aim_at(company, wanted), departments: wanted }
}

fn Story.target(self, company: Str) -> Target {
  @targets.get(company) else panic("every company is a target")
}

fn Story.fits(self, entry: Entry, company: Str) -> Bool {
  wanted = @target(company).departments
  entry.company == company and (wanted == [] or wanted.has(entry.department))
}

fn Story.fill_list(edit self, who: Int) {
  for _ in 0..4 { _ = @list(who, someone_but(who)) }
}

fn someone_but(who: Int) -> Text { sim.one_of(people.filter(name => name != people[who])) }

// Adds or replaces a member's entry for a person, and returns its id.
fn Story.list(edit self, who: Int, person: Str) -> Text {
  is_member = people[..4].has(person)
  company = if is_member and Sim.below(4) > 0 { "Elsewhere" } else { companies[Sim.below(3)] }
  department = sim.one_of(departments)
  @entries[(who, person)] = Entry { company, department }
  warmth = ["close", "warm", "cool"][Sim.below(3)]
  @members[who].knows(person, company, warmth, called: alias(who, person), department: department)
}

fn Story.entries_for(self, person: Str) -> List<Entry> {
  [0, 1, 2, 3].filter_map(who => @entries.get((who, person)))
}

fn Story.has_agreed(self, person: Str) -> Bool { @yeses.any(yes => yes.contact == person) }

fn Story.make_move(edit self) {
  who = Sim.below(4)
  member = @members[who]
  match Sim.below(28) {
    0 => @leave_and_come_back(who)
    1 => {
      person = someone_but(who)
      expect member.delete("/contacts/{@list(who, person)}").status() == 204
      _ = @entries.swap_remove((who, person))
    }
    2 => {
      @favors[who] = Sim.below(4)
      expect member.set_favors(@favors[who]).status() == 200
    }
    3 => {
      company = @founder.get("/targets").text_at("targets.0.company")
      expect @founder.delete("/targets/{@founder.first_target()}").status() == 204
      @aim_at(company)
    }
    4 => {
      days = [2, 8, 29][Sim.below(3)]
      skip_ahead(day * days)
      @today += days
      @founder = @founder.log_in_again()
      @members = @members.map(it => it.log_in_again())
    }
    5..=7 => _ = @list(who, someone_but(who))
    8 => @refuse_a_step(who)
    9 => {
      @accept_founders_invitation(who)
      if Sim.below(2) == 0 { @leave_and_come_back(who) }
    }
    10 | 11 => @change_target(sim.one_of(companies))
    12..=14 => @set_aside_or_bring_back(who, sim.one_of(companies))
    15..=18 => @change_mind()
    else => @work_on_a_job(who)
  }
}

fn Story.change_target(edit self, company: Str) {
  ask: Text? = if Sim.below(3) == 0 { none } else { "Ask no. {Sim.below(9)}" }
  target = Target { ..@target(company), departments: some_departments(), ask }
  body = json.object().put("departments", target.departments).put("ask", ask).finish()
  expect @founder.put("/targets/{target.id}", body).status() == 200
  @targets[company] = target
}

// The founder sets aside a yes or else one of this member's jobs, or undoes that.
fn Story.set_aside_or_bring_back(edit self, who: Int, company: Str) {
  steps = @yeses.map(yes => yes.job) + jobs_of(@members[who]).first_items(1).map(job => job.id)
  if steps.is_empty() { return }

  var target = @target(company)
  (step, is_aside) = (sim.one_of(steps), Sim.below(3) > 0)
  reply = if is_aside {
    @founder.set_aside(target.id, step)
  } else {
    @founder.bring_back(target.id, step)
  }

  yes = @yeses.first_where(it => it.job == step)
  expect reply.status() == if yes is none { 404 } else { 200 }

  person = yes?.contact else return
  if is_aside { target.aside.add(person) } else { _ = target.aside.swap_remove(person) }
  @targets[company] = target
}

// The founder tries the id of one of this member's jobs, whatever its status.
fn Story.refuse_a_step(edit self, who: Int) {
  jobs = jobs_of(@members[who])
  if jobs.is_empty() { return }

  job = sim.one_of(jobs)
  is_yes = @yeses.any(yes => yes.job == job.id)
  expect @founder.refuse(job.id).status() == if is_yes { 200 } else { 404 }
  if is_yes { @hear_no(job.id, @offer(job).contact) }
}

fn Story.accept_founders_invitation(edit self, who: Int) {
  favors = Sim.below(4)
  was_supporter = @advisers.add(people[who])
  expect @founder.let_in(@members[who], people[who], favors).status()
    == if was_supporter { 201 } else { 409 }
  if was_supporter { @favors[who] = favors }
}

fn Story.leave_and_come_back(edit self, who: Int) {
  member = @members[who]
  expect member.delete("/seat").status() == 204
  @entries.retain(((lister, _), _) => lister != who)
  if who >= 2 and @advisers.swap_remove(people[who]) { @former_advisers.add(people[who]) }
  inviter = if who < 2 { @founder } else { @members[who - 2] }
  expect inviter.let_in(member, people[who], @favors[who]).status() == 201
  @check_targets()
  @fill_list(who)
}

fn Story.work_on_a_job(edit self, who: Int) {
  member = @members[who]
  jobs = jobs_of(member)
  if jobs.is_empty() { return }

  job = jobs[Sim.below(min(jobs.size, 3))]
  if job.status == "offered" {
    reply = if Sim.below(5) == 0 { member.pass_job(job.id) } else { member.claim_job(job.id) }
    expect reply.status() == 200
    return
  }

  answer = ["agreed", "agreed", "silent", "refused"][Sim.below(4)]
  status = member.report(job.id, answer).status()
  if status == 409 and job.status != "claimed" { return }
  if answer == "agreed" and job.contact is none {
    expect status == 409
    return
  }

  expect status == 200
  contact = @offer(job).contact
  if answer == "agreed" {
    @yeses.push(Yes { job: job.id, who, contact, entries: @entries_for(contact) })
  }

  if answer == "refused" { @hear_no(job.id, contact) }
}

// A member claims a job that they lately passed or let lapse, or else passes one to claim later.
fn Story.change_mind(self) {
  ended = @sightings.filter(it => it.job.status == "passed" or it.job.status == "lapsed")
  if ended.is_empty() or Sim.below(3) == 0 {
    offer = @sightings.first_where(it => it.job.status == "offered") else return
    expect @members[offer.who].pass_job(offer.job.id).status() == 200
    return
  }

  seen = sim.one_of(ended.sorted_by(it => it.since).last_items(3))
  (is_allowed, before) = (@may_claim_late(seen), @all_jobs_and_targets())
  status = @members[seen.who].claim_job(seen.job.id).status()
  if is_allowed {
    expect status == 200 and @step_of(seen.job.target) == "claimed"
  } else {
    expect status == 409 and @all_jobs_and_targets() == before
  }
}

fn Story.all_jobs_and_targets(self) -> List<Text> {
  @members.map(member => member.get("/jobs?limit=200").body) + [@founder.get("/targets").body]
}

// The status of the target's current step, if it has one.
fn Story.step_of(self, company: Str) -> Text? {
  targets = json.decode<ShownTargets>(@founder.get("/targets").body).targets
  (try targets.first_where(it => it.company == company)).step?.status
}

fn Story.may_claim_late(self, seen: Sighting) -> Bool {
  (who, company) = (seen.who, seen.job.target)
  Offer { contact, month } = @offer(seen.job)
  if @today - seen.since >= 14 or @step_of(company) is some("claimed" | "agreed") { return false }
  if @refused.has(people[who]) or @refused.has(contact) { return false }
  if not @may_start(people[who]) or @is_known(contact) { return false }
  if @favors_used(who, month) > @favors[who] { return false }

  staying = @sightings.filter(it => it.job.status != "offered" or it.job.target != company)
  if staying.any(it => @keeps_busy(it, contact)) { return false }

  entry = @entries.get((who, contact)) else return false
  @fits(entry, company) or (people[..4].has(contact) and @leads_to([contact], company, :open))
}

fn Story.hear_no(edit self, job: Str, person: Str) {
  @refused.add(person)
  @refused_jobs.add(job)
  for yes in @yeses {
    if yes.contact == person { @refused_jobs.add(yes.job) }
  }

  @yeses.retain(yes => yes.contact != person)
}

fn Story.offer(self, job: Job) -> Offer {
  @offers.get(job.id) else panic("every job has been seen")
}

fn Story.check_jobs(edit self) {
  var approached = Set<Text>()
  earlier = replace(edit @sightings, [])
  for who, member in @members {
    jobs = jobs_of(member)
    for job in jobs {
      unchanged = earlier.first_where(it => it.job.id == job.id and it.job.status == job.status)
      @sightings.push(Sighting { who, job, since: unchanged?.since else @today })
      expect (job.status == "agreed") == @yeses.any(yes => yes.job == job.id)
      expect (job.status == "refused") == @refused_jobs.has(job.id)
      expect job.ask == if job.is_under_way() { @target(job.target).ask } else { none }
    }

    for job in jobs.filter(it => not @offers.has(it.id)) {
      expect job.status == "offered"
      offered_at = (job.deadline else panic("an offer has a deadline")) - day * 3
      (contact, _) = (job.contact?.email else panic("an offer names its contact")).cut('@')
      @offers[job.id] = Offer { contact, month: time.date(offered_at).year_month() }
    }

    for job in jobs.filter(it => it.is_under_way()) {
      Offer { contact, month } = @offer(job)
      expect approached.add(contact)
      expect not @refused.has(contact) and not @refused.has(member.client.name)
      expect @may_start(member.client.name) and not @is_known(contact)
      if job.status == "offered" {
        expect jobs.count(it => @offer(it).month == month) <= @favors[who]
      }
    }
  }
}

fn Story.check_names(self) {
  for reply in @founder.founders_replies() {
    for name in people[2..] {
      expect @advisers.has(name) or @has_agreed(name) or not reply.contains(name)
    }

    for (who, person), _ in @entries {
      was_reported = @yeses.any(yes => yes.who == who and yes.contact == person)
      expect was_reported or not reply.contains(alias(who, person))
    }
  }
}

// The founder named her advisers herself, and knows a supporter by the name that their yes gave
// her.
fn Story.known_as(self, who: Int) -> Text {
  if @advisers.has(people[who]) { return people[who] }
  yes = first_offered(@yeses.filter(it => it.contact == people[who])) else return unnamed
  alias(yes.who, yes.contact)
}

fn Story.check_targets(self) {
  targets = @founder.get("/targets")
  for i, outcome in @founder.outcomes() {
    company = targets.text_at("targets.{i}.company")
    aside = @target(company).aside
    steps_aside = @yeses.filter(yes => aside.has(yes.contact)).map(yes => yes.job)
    expect @founder.ids_set_aside(i) == steps_aside.sorted()

    counted = @yeses.filter(yes => {
      entries = yes.entries + @entries_for(yes.contact)
      not aside.has(yes.contact) and entries.any(entry => @fits(entry, company))
    })

    if first_offered(counted) is some(yes) {
      expect outcome == "reached {alias(yes.who, yes.contact)} through {@known_as(yes.who)}"
    } else {
      expect not outcome.starts_with("reached")
    }
  }
}

// ## Routes

// A hop is open if it's worth waiting for, and ready if it could be offered now.
type Need = open | ready

fn Story.may_start(self, person: Str) -> Bool { @advisers.has(person) or @has_agreed(person) }

// A former adviser needs no introduction either, though no chain starts from him.
fn Story.is_known(self, person: Str) -> Bool { @may_start(person) or @former_advisers.has(person) }

fn Story.was_tried(self, who: Int, person: Str) -> Bool {
  @sightings.any(
    it => it.who == who and @offer(it.job).contact == person and match it.job.status {
      "passed" | "silent" => @today - it.since < 90
      "lapsed" => @today - it.since < 14
      else => false
    }
  )
}

fn Story.is_busy(self, person: Str) -> Bool { @sightings.any(it => @keeps_busy(it, person)) }

fn Story.keeps_busy(self, seen: Sighting, person: Str) -> Bool {
  @offer(seen.job).contact == person and match seen.job.status {
    "silent" | "called_off" => @today - seen.since < 14
    else => seen.job.is_under_way()
  }
}

fn Story.favors_used(self, who: Int, month: time.YearMonth) -> Int {
  @sightings.count(it => it.who == who and @offer(it.job).month == month)
}

fn Story.has_a_favor_left(self, who: Int) -> Bool {
  month = time.date(Moment.from_ms(checkpoint().at)).year_month()
  @favors_used(who, month) < @favors[who]
}

fn Story.can_hop(self, who: Int, person: Str, need: Need) -> Bool {
  if @favors[who] == 0 or @refused.has(people[who]) or @refused.has(person) { return false }
  if @is_known(person) or @was_tried(who, person) { return false }
  need is :open or (@has_a_favor_left(who) and not @is_busy(person))
}

fn Story.has_route(self, company: Str, need: Need) -> Bool {
  @leads_to(people[..4].filter(member => @may_start(member)), company, need)
}

fn Story.leads_to(self, take starts: List<Text>, company: Str, need: Need) -> Bool {
  hops = @entries.keys().filter(((who, person)) => @can_hop(who, person, need))
  var members_in_reach = starts
  for _ in @members {
    for (who, person) in hops {
      if members_in_reach.has(people[who]) and people[..4].has(person) {
        _ = members_in_reach.push_unique(person)
      }
    }
  }

  last_hops = hops.filter(hop => @entries.get(hop) is some(entry) and @fits(entry, company))
  last_hops.any(
    ((who, person)) => members_in_reach.has(people[who]) or members_in_reach.has(person)
  )
}

// A server that offered nothing would pass every check but this one.
fn Story.check_routes(self) {
  targets = @founder.get("/targets")
  for i in 0..companies.size {
    (company, status) =
      (targets.text_at("targets.{i}.company"), targets.text_at("targets.{i}.status"))
    jobs = @sightings.map(it => it.job).filter(job => job.target == company and job.is_under_way())
    offers = jobs.count(job => job.status == "offered")
    if status == "under_way" {
      step = targets.text_at("targets.{i}.step.status")
      expect jobs.any(job => job.status == step)
      expect step != "offered" or @has_route(company, :open)
      expect offers == if step == "offered" { 1 } else { 0 }
      continue
    }

    expect offers == 0
    if status == "reached" { continue }
    expect not @has_route(company, :ready)
    expect status == if @has_route(company, :open) { "waiting" } else { "no_route" }
  }
}

test "the rules hold all through a random story" (_seed: u64) with scenarios {
  set_time_limit(5m)
  with_server(() => {
    var story = Story()
    for _ in 0..70 {
      story.check_jobs()
      story.check_names()
      story.check_targets()
      story.check_routes()
      story.make_move()
    }
  })
}
