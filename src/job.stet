// A job is one hop of a chain: a member is asked to approach one of their contacts.
part upgrade/job

import time
import server/store
import ./people { CompanyKey, Name, PersonId, Position }

pub data Job {
  introducer: PersonId,
  account: Text,  // the introducer's
  contact: PersonId,
  target: Name,  // the company that the chain leads to
  offered_at: Moment,
  status: Status,
  since: Moment,                          // when it got that status
  positions_at_yes: List<Position> = [],  // where the contact was listed when they agreed
}

pub type Status =
  | offered
  | passed  // The member turned the offer down.
  | lapsed  // The member didn't claim it in time.
  | claimed
  | silent        // The contact didn't answer.
  | called_off    // It was claimed, but other news has made it needless or unwelcome.
  | agreed(Name)  // This is the only copy of a contact's name outside their private card.
  | refused

pub fn Status.title(self) -> Str {
  match self {
    :offered => "offered"
    :passed => "passed"
    :lapsed => "lapsed"
    :claimed => "claimed"
    :silent => "silent"
    :called_off => "called_off"
    :agreed(_) => "agreed"
    :refused => "refused"
  }
}

pub type Event = claim_in_time | claim_late | pass | time_out | give_up | agree(Name) | refuse

// Returns none if the event can't happen to a job with this status.
pub fn Status.after(self, event: Event) -> Status? {
  claim if self is :refused { result is none }

  // Someone who was approached can say no, however late, and even after saying yes.
  claim if event is :refuse and @was_approached() and self is not :refused { result == :refused }

  // Nothing but a yes gives a name away, and only a late claim starts a job again.
  claim if result is some(:agreed(name)) { event == :agree(name) }
  claim if result is some(next) and next.is_under_way() {
    if event is :claim_late { self is :passed | :lapsed } else { self is :offered }
  }

  match (self, event) {
    (:offered, :claim_in_time) => :claimed
    (:offered, :pass) => :passed
    (:offered, :time_out) => :lapsed
    (:passed | :lapsed, :claim_late) => :claimed
    (:claimed, :time_out | :give_up) => :silent
    (:claimed | :silent | :called_off, :agree(name)) => :agreed(name)
    (:claimed | :silent | :called_off | :agreed(_), :refuse) => :refused
    else => none
  }
}

// An offer counts, since it may be claimed at any moment.
pub fn Status.is_under_way(self) -> Bool { self is :offered | :claimed }

pub fn Status.was_approached(self) -> Bool { not (self is :offered | :passed | :lapsed) }

// When the job times out, if it's under way.
pub fn Job.deadline(self) -> Moment? {
  match @status {
    :offered => @since + 24h * 3
    :claimed => @since + 24h * 7
    else => none
  }
}

// How long after a pass or a lapse the job may still be claimed.
const late_claim_window = 24h * 14

// The timer may be late, so a job whose deadline has passed is timed out here first.
pub fn Job.after(self, event: Event, now: Moment) -> Job? {
  claim if @status is :refused { result is none }
  claim if result is some(job) { job.account == @account and job.is_same_job(self) }
  claim if result is some(job) and event is not :claim_late { job.comes_from(self) }
  claim if result is some(job) and event is :claim_late { job.is_late_claim_of(self) }
  claim if result?.status is some(:agreed(name)) { event == :agree(name) }

  is_overdue = @deadline() is some(deadline) and now >= deadline
  (status, since) = if is_overdue and event is not :time_out {
    (try @status.after(:time_out), now)
  } else {
    (@status, @since)
  }

  if event is :claim_late and now - since >= late_claim_window { return none }
  Job { ..self, status: try status.after(event), since: now }
}

pub spec fn Job.is_same_job(self, earlier: Job) -> Bool {
  @introducer == earlier.introducer
    and @contact == earlier.contact
    and @target == earlier.target
    and @offered_at == earlier.offered_at
}

// It's the same job, and hasn't started again.
pub spec fn Job.comes_from(self, earlier: Job) -> Bool {
  @is_same_job(earlier) and (earlier.status is :offered or not @status.is_under_way())
}

// An offer is overdue and yet to be lapsed if the timer is late.
pub spec fn Job.is_late_claim_of(self, earlier: Job) -> Bool {
  earlier.status is :passed | :lapsed | :offered
    and identical(self, Job { ..earlier, status: :claimed, since: @since })
}

// Favors are counted by calendar month in UTC. This is the month's first day.
pub fn month_of(moment: Moment) -> time.Date { time.date(moment).year_month().first_day() }

// The month whose favors this job uses one of.
pub fn Job.month(self) -> time.Date { month_of(@offered_at) }
