# Chains of Introductions

An HTTP service where a founder's supporters claim introductions one hop at a time. Members list
whom they could approach and how many favors they can spare. For each company that the founder
wants to reach, the service picks a chain and offers its next hop to one member as a job. A yes
opens new routes, and a silence or a no sends the chain another way. The founder sees the progress,
and a name only while that person's yes stands.

## Running it

    stet build
    tmp/main

It listens on `HOST` and `PORT` (127.0.0.1:8080), and keeps its data in the folder `DATA` (data).
This takes a founder, Fay, to Acme by way of her adviser Ann:

```sh
api() { curl -s "127.0.0.1:8080$2" -H "Authorization: Bearer $1" ${3:+--json "$3"}; echo; }
field() { grep -o "\"$1\":\"[^\"]*" | head -1 | cut -d'"' -f4; }
join() { curl -s 127.0.0.1:8080/join -d "name=$1&password=a+long+password" | field token; }
fay=$(join fay) ann=$(join ann)

board=/boards/$(api $fay /boards '{"title":"Loom","name":"Fay","email":"fay@loom.test"}' | field id)
code=$(api $fay $board/invitations '{"name":"Ann","email":"ann@fund.test"}' | field code)
api $ann /invitations/accept '{"code":"'$code'","favors_per_month":2}'
api $ann $board/contacts '{"name":"Pat","email":"pat@acme.test","company":"Acme","warmth":"close"}'
api $fay $board/targets '{"company":"Acme"}'    # under way, with no names

job=$board/jobs/$(api $ann $board/jobs | field id)
api $ann $job/claim '{}'
api $ann $job/answer '{"answer":"agreed"}'
api $fay $board/targets                         # reached: Pat, introduced by Ann
```

Data from an earlier release is upgraded as the server starts, and its boards are planned again. If
several of a board's targets are now one company, the oldest stays and the others are dropped. Take
a backup first, since those releases can't open the data afterward.

## How chains are chosen

Those whom the founder invites are *advisers*, and can be offered jobs at once. Those whom anyone
else invites are *supporters*. A supporter lists contacts too, but is offered nothing until a job
has introduced them to the founder. So if Ann lists Sam, and Sam is a supporter who lists Pat at
Acme, the chain is Ann to Sam and then Sam to Pat. People are matched by email address.
Companies are matched by name, whatever its case. In it i, I, ı and İ are one letter, and other
accents matter.

To make a supporter an adviser, the founder invites the address of his seat, and he accepts. He
keeps his seat and all that goes with it, including the favors that he has used this month.

The cheapest chain wins. A hop costs 4 if it's `close`, 7 if `warm` and 12 if `cool`, plus 2 for
each time that the person at either end was asked in the last 90 days. An offer lapses after 3 days,
and a claimed job counts as silent after 7. NOTES.md has the finer rules.

## When a member goes

The founder goes on knowing an adviser who leaves, is removed or deletes his account. Nobody on that
board is sent to his address again, and no chain passes through it. If it comes back as a
supporter's, he's offered nothing until she makes him an adviser again, unless a yes of his own
stands.

An account that she has removed can come back only by her invitation, which ends the removal. Anyone
else's code gets 403 `removed`, and isn't used up. Someone who left by choice may use any member's.

## Claiming a job late

A member can still claim their `passed` or `lapsed` job for less than 14 days after it got that
status. It's the same job, with 7 days to run, and still one favor in the month of its offer. It
becomes its target's step, on the cheapest chain that starts with it, and any offer that the target
has out is withdrawn.

A late claim gets 409 `wrong_status` and changes nothing if any of these is so. The reply doesn't
say which, and the member may try again within the 14 days.
- The company is no longer a target, is reached, or has a current step that's claimed.
- The member no longer lists the contact, or the contact no longer leads to the target.
- The contact has refused, is known to the founder, is resting after a silence or a job that was
  called off, or is being approached by any job but that target's offer.
- The member has refused, is a supporter who hasn't been introduced, has come back under another
  address, or now offers fewer favors than they were asked for in the job's month.

## What a target asks for

An entry has a `department`: `executive`, `engineering`, `product`, `sales`, `marketing`, `finance`,
`operations`, `hr`, `legal`, `other` or `unknown`, the default. A target may list some of those as
its `departments`, and none means anyone. An entry *fits* a target if it gives that company and one
of those departments. A chain has to end at an entry that fits, but may pass through anyone.

A target may also have an `ask` of 1 to 1,000 characters, which is shown on each offered or claimed
job for that company. The founder can change both. New departments take effect at once, so an offer
may be withdrawn, or a reached target sought again. A new ask alone changes no offer.

## When a target is reached

A target is `reached` when someone has agreed, hasn't since refused, isn't set aside for it, and has
an entry that fits in any member's list, either now or when the yes was reported. It doesn't matter
which target the job was offered for. The target's `step` is that yes, under the name that its
introducer gave, and of several it's the one that was offered first. Its list of steps has only the
jobs offered for it.

The service can't tell when somebody moved, so a correction made after the yes doesn't take the old
company or department back. Correct an entry before you report the yes. An entry that's added after
the yes counts only for as long as it's there.

If someone agrees and turns out to be no help, the founder can set them aside for a target, by the
`id` of any step that shows their yes. None of their yeses then counts for it, so it's reached by
another or is sought again. Its `set_aside` has those steps, earliest offered first, until she
undoes it or the person refuses. This isn't a no: their job stays `agreed`, they still count for
other targets and may introduce others, and nobody approaches them again.

## When someone changes their mind

A no is final, and may follow a yes. A member who approached the person reports it on their job, or
the founder records it on a step that shows the yes, by that step's `id`. Every job with that
person's yes is then `refused`, and the founder is shown no name for them but one that she gave. The
yeses that they brought from other people still count.

The name in a yes on another job is hidden, and stays in the data until the board closes. A request
that's repeated within a day under its `idempotency-key` gets its first reply, with any yes in it.

## Limits

- No reply tells the founder who else lists a person, but a member's going may. If she removes one
  and a target stops being reached, they listed that person there.
- By varying a target's departments, the founder can learn which ones have a route or a yes, and so
  may guess who's being approached. She can learn each department that someone who agreed is listed
  in at that company, but not by whom.
- A yes loses its introducer's name when an adviser leaves, unless his own yes gives her one.
- Someone who has left reports nothing. If they hear a no from a person who never said yes, nobody
  can record it, and that person may be approached again after 14 days.
- A person is an address, so an account that returns under another starts afresh. It gets that
  month's favors again, and its own no doesn't follow it. It can still see and answer its old jobs.
- The service can't recognize a removed member under a new account, so any member's code lets her
  in that way. She can't see or answer her old jobs from it.
- Removals and advisers' departures from before the service recorded them aren't remembered.
- One member's entry gives another member no route, except to a supporter. If Bo lists Pat at Acme
  but can't approach Pat, and Ann lists Pat with no company, Ann gets no job for Acme.
- The service can't confirm an address, so a member can take a seat under someone else's. That can
  show whether and where others list that person, and if they've agreed, the founder sees the seat
  under their name. If it's an adviser's seat, nobody on the board is ever sent to that person.
- Any member who claims a job can close its contact for good with a no, even by a slip. A yes can't
  be corrected either, except by a no.
- A no doesn't follow a person to another board, and two boards may approach them at once.
- A chain to a supporter can wait for a favor from the member who lists him at the company, though
  another member would make the approach.
- A target can be `waiting` while a claimed job still leads to it, if its chain broke or it was
  added again.
- `board_full` is for good, since a board keeps its jobs until it closes.

REVIEWS.md has examples of the last six.

## What a guessed address can reveal

Any member, including the founder, can try an address that they've guessed.
- If they list it and get no job, they can tell that the person is being approached or has refused,
  unless the person is resting after a silence or is known to the founder already.
- If they list it so as to fit a target, and that person has agreed, the target is reached unless
  they're set aside. The founder then sees which name goes with the address. Another member may see
  their offer withdrawn.
- If they list it and get a job for a target that their entry doesn't fit, that person is a
  supporter.
- If they list it beside another contact, the one who gets the job can show whether that person was
  approached in the last 90 days.
- If they've passed a job for it or let one lapse, a late claim can show the same things as listing
  it does. One that's refused may also mean that the target is dropped, reached or claimed.
- If they claim a job for it and falsely report a yes, each target that anyone's entry for that
  person fits is reached, which the founder sees.
- Using an invitation for it shows whether that person is a member. An invitation that has gone by
  the time it's used or revoked shows that they've left or been removed.

## The API

Send the token from `/join` or `/login` as a bearer token. A field marked `?` is optional.

| Route | Body | What it does |
|-|-|-|
| `POST /join`, `POST /login` | `name`, `password` | Returns a `token` |
| `POST /logout` | | Ends the session |
| `DELETE /me` | `password` | Deletes the account, and closes its boards |
| `POST /boards` | `title`, `name`, `email`, `favors_per_month?` | Starts a board, as its founder |
| `GET /boards` | | Lists your boards |
| `POST /invitations/accept` | `code`, `favors_per_month` | Joins a board, or makes a supporter an adviser |
| `GET /healthz` | | Says whether the server is ready |

These are under `/boards/:board`, for any member. A `GET` of that path shows your seat.

| Route | Body | What it does |
|-|-|-|
| `PUT /favors` | `favors_per_month` | Changes what you offer |
| `POST /invitations` | `email`, and from the founder `name` | Returns a `code` to pass on |
| `DELETE /invitations/:id` | | Revokes one of yours |
| `GET /contacts` | | Lists your contacts, in pages |
| `POST /contacts` | `name`, `email`, `company?`, `department?`, `warmth` | Adds or replaces that address's entry |
| `DELETE /contacts/:id` | | Deletes one |
| `GET /jobs` | | Lists your jobs, newest first, in pages |
| `POST /jobs/:id/claim`, `POST /jobs/:id/pass` | | Takes an offer, even late, or turns it down |
| `POST /jobs/:id/answer` | `answer` | Reports `agreed`, `refused` or `silent` |
| `DELETE /seat` | | Leaves the board |

These are under the same path, for the founder alone. A `DELETE` of that path closes the board.

| Route | Body | What it does |
|-|-|-|
| `POST /targets` | `company`, `departments?`, `ask?` | Adds a target |
| `GET /targets` | | Shows each target, with its `status`, `hops_left`, current `step` and `set_aside` |
| `PUT /targets/:id` | `departments?`, `ask?` | Replaces both, so one that's left out is cleared |
| `PUT /targets/:id/aside/:step` | | Sets aside the person whose yes that step shows |
| `DELETE /targets/:id/aside/:step` | | Undoes that |
| `GET /targets/:id/steps` | | Lists its jobs, newest first, in pages |
| `POST /steps/:id/refuse` | | Records a no from the person whose yes that step shows |
| `DELETE /targets/:id` | | Drops it |
| `GET /members`, `DELETE /members/:id` | | Lists the members, or removes one |

- `DELETE /me` gets 403 `bad_password` if the password is wrong or missing.
- A target is `under_way`, `reached`, `waiting` (for a favor or a person to come free), `no_route`
  or `board_full`.
- A job is `offered`, `passed`, `lapsed`, `claimed`, `silent`, `called_off`, `agreed` or `refused`.
  Any answer on one that has never been claimed gets the same 409 `wrong_status`.
- A step has a `status` and a `since`. While it shows a yes it also has an `id`, a `contact` and, if
  the founder has a name for them, an `introducer`. Any other id gets the same 404, whether it's
  refused, set aside or brought back.
- A page has `items` and `next`. Pass `next` as `?from=`, and set the size with `?limit=`.
- An error has a code in `error`, and a `message`.
- A board holds 100 members, 200 targets and 20,000 jobs. A member may have 1,000 contacts, 100
  invitations out, 100 favors a month and 20 boards. A target may have 20 people set aside.

## What's proved, and what isn't

These limits apply to all of the proofs:
- They trust the library's sign-in and store, and cover only the changes that don't panic.
- Each rule is about one board, and a person or a member is one address.
- "Agreed" and "refused" mean that a yes or a no has been recorded. That the answer which a member
  sends is the one that gets recorded is only tested.
- Which addresses are one person, which names are one company and which month a moment is in are
  only tested.

**Four promises, proved of every route and timer** (src/promises.stet):
1. Only one approach to a person is under way, whether it's offered or claimed.
2. Once a person has refused, no job to or from them is under way, and no chain leads through them.
   Nor is a job under way, or a chain planned, to anyone who is an adviser or on record as one.
3. No job is offered or claimed beyond its member's favors for the month of its offer. If they lower
   their favors, no offer beyond the new number stays out, but a job that they've claimed may go on.
4. A target is reached when, and only when, someone has agreed, hasn't refused, isn't set aside for
   it, and is listed in an entry that fits it, now or in the record made at their yes. The function
   that makes that record is proved to copy just each entry's company and department.

The promises are proved to hold on a new server, and to stay true from one change to the next. That
data from an earlier release starts out keeping them isn't proved. The first three, apart from
what's said of advisers, are also checked as each change is saved. On data that keeps the promises,
those checks are proved never to block a report or a timer.

**Proved of every route and timer, on any saved data** (src/rules.stet):
- A refusal is never changed or deleted while its board is open.
- Only the member who had a job can record that its contact agreed. Planning (choosing chains, and
  offering or stopping jobs) never invents, changes or loses a yes or a no.
- A no is recorded only by a member who claimed a job for that person and is still on the board, or
  by the founder on a job with that person's yes.
- The name and address in an entry can be read only on behalf of the member who wrote them. That
  doesn't cover whether a guessed address is on a list, or an entry's company, department and
  warmth. Planning reads those, so their privacy isn't proved, and has gaps (see below).
- While a member is on the board, nobody else can change their list or the favors they offer.
- The name on an adviser's seat comes from the founder's invitation. A supporter's seat has none.
- A seat keeps its id and its account. Its role changes only from supporter to adviser, when that
  account uses up the founder's invitation for that address.
- An account that loses its seat on an open board by someone else's change gets none there again,
  except as an adviser by the founder's invitation.
- An adviser who goes is put on record as a former one, for as long as the board is open. Nobody
  else is.
- While a board is open, a favor is given back only if its job is still on offer and is withdrawn.
- Only a job's own member claims it, in time or late. A claim changes just the job's status and when
  it got that status, so it's the same job, and still one favor in the month of its offer.
- Only a board's founder adds or drops a target, or changes its departments, its ask or who's set
  aside for it. The one exception is that a target may be dropped if an older one is for the same
  company.

**Proved of the function that sets someone aside, or undoes it** (src/targets.stet):
- If it succeeds, that person is set aside for the target, or no longer is, as the founder asked.
- It changes no yes and no refusal.
- On data that keeps the four promises, it doesn't change whether any other target is reached.

**Proved of the function that makes a late claim** (src/approaches.stet): if it fails, it changes
nothing.

**Proved of the function that records an answer** (src/approaches.stet): on a member's own job that
is offered, passed or lapsed, it always fails with the same error.

**Proved of what the founder reads** in her members, targets and steps, including those set aside:
- A step, which is her view of a job, has just a status and a time unless the job records a yes and
  that person hasn't refused. Then it also has the job's id, and the contact's name as the member
  who reported the yes had listed it.
- Once a person has refused, every job with their yes is shown as `refused`, to her and to its
  member.
- A member or an introducer is shown under no name but the one on their seat, or the one in their
  yes if they haven't refused.
- Those three replies take nothing directly from a contact list or an invitation (src/privacy.stet).
  The lists do decide which jobs are offered and each target's status, and she sees those.

Those proofs are about the functions that make the replies. It's only tested that the routes send
just what those make, and that no other route, job or status gives away a name or who else lists a
person. The tests play a scene with two different secrets, and compare what outsiders are sent
(src/secrets.tests). They leave out what "Limits" and "What a guessed address can reveal" describe.

**Only checked as each change is saved:** the limits on members, contacts, invitations, targets,
people set aside and boards, and that a company gets no second target.

**Only tested:**
- That jobs are offered at all, and that planning doesn't panic. Random stories check after each
  move that a target has a job if one can be offered, and whether each other one is `waiting` or
  `no_route`. They also check rules 1 to 4 and 6 to 8 in NOTES.md against what members are sent.
- Which late claims go through, within the rules above, that the rest get one 409, and the step and
  chain that the target then has. The random stories predict the status of each late claim.
- That a chain ends at an entry that fits, and breaks when it doesn't.
- Which ask a job shows, that a new ask changes no offer, and which steps `set_aside` lists.
- That the cheapest chain is chosen (against a search of every chain), and that the `step` shown for
  a target is the right job, such as the earliest yes that reaches it.
- That the list of a member who offers no favors changes no job or target, until someone agrees.
- That only the founder reads the targets, steps and members, and a member only their own jobs.
- Who may remove a member, close a board or take a free seat, and that an invitation needs its code.
- That deleting an account takes its password. The compiler checks that no other route deletes one.
- The 403 that a removed account gets, and that one who left by choice may return.
- That a former adviser who returns as a supporter is offered nothing without a yes of his own.
- That the founder's no and a supporter's acceptance go through, what they reply, and the time on a
  yes that was taken back.
- The timers, races and crashes.
- The upgrade, on data that earlier builds wrote (src/upgrade.tests).

Each change plans its board again while other writers wait. With the most members, contacts and
targets, that takes 0.1 to 0.4 seconds (slow/largest.stet).
