# Chains of Introductions

This is an HTTP service that helps a founder get introduced to the companies that she wants as
customers. The people who back her record whom they could approach. The service finds a way to each
company through them, and asks for one introduction at a time, sparing those who are asked most. She
sees the progress, but not anyone's contact list, and learns a name only once that person agrees.

- A **board** belongs to one founder, and holds her **members** and her **targets**, which are the
  companies that she wants to reach. A member's place on it is their **seat**. Boards share nothing.
- The members whom the founder invites are **advisers**. Those whom anyone else invites are
  **supporters**, and she may never have met them.
- Each member keeps a private list of **contacts**. An **entry** in it says who the person is, where
  they work and how warmly the member knows them.
- A **hop** is one member approaching one of their contacts. A **chain** is a series of hops that
  ends at someone who works at a target.
- A **job** is a chain's next hop, offered to the member who would make it. The member passes it, or
  claims it and reports that the contact agreed (a yes), refused (a no) or stayed silent. A yes
  opens new routes, and anything else sends the chain another way.
- A **favor** is what a job costs its member, whether or not they take it. Being approached costs
  none. Each member says how many favors they offer in a calendar month (UTC), and a job counts in
  the month when it was offered. An offer that the service withdraws disappears, and costs nothing.
- A **step** is a job as the founder sees it. It names nobody unless the contact's yes stands.

Below are [an example](#running-it), [how it works](#how-it-works), [the API](#the-api),
[its limits](#limits) and [what's proved](#whats-proved-and-whats-only-tested).

## Running it

Build the server and start it:

    stet build
    tmp/main

It listens on `HOST` and `PORT` (127.0.0.1:8080), and keeps its data in the folder `DATA` (data).

Then run this in bash, in another terminal. It needs curl 7.82 or later, and a server where nobody
has joined as fay or ann. It takes a founder, Fay, to Acme by way of her adviser Ann.

```sh
api() { curl -s "127.0.0.1:8080$2" -H "Authorization: Bearer $1" ${3:+--json "$3"}; echo; }
field() { grep -o "\"$1\":\"[^\"]*" | head -1 | cut -d'"' -f4; }
join() { curl -s 127.0.0.1:8080/join -d "name=$1&password=a+long+password" | field token; }
fay=$(join fay) ann=$(join ann)

# Fay starts a board and invites Ann, who offers two favors a month and lists Pat.
board=/boards/$(api $fay /boards '{"title":"Loom","name":"Fay","email":"fay@loom.test"}' | field id)
code=$(api $fay $board/invitations '{"name":"Ann","email":"ann@fund.test"}' | field code)
api $ann /invitations/accept '{"code":"'$code'","favors_per_month":2}'
api $ann $board/contacts '{"name":"Pat","email":"pat@acme.test","company":"Acme","warmth":"close"}'

# Fay targets Acme. The reply says "under_way", and names nobody.
api $fay $board/targets '{"company":"Acme"}'

# Ann has been offered the job. She claims it, talks to Pat and reports his yes.
job=$board/jobs/$(api $ann $board/jobs | field id)
api $ann $job/claim '{}'
api $ann $job/answer '{"answer":"agreed"}'
api $fay $board/targets
```

The last reply shows that Acme is reached, and now has the names. Its ids and time will differ.

```json
{"targets":[{"id":"…","company":"Acme","departments":[],"status":"reached","hops_left":0,
  "step":{"id":"…","status":"agreed","since":"…","contact":"Pat","introducer":"Ann"},
  "set_aside":[]}]}
```

Data from an earlier release is upgraded as the server starts, and its boards are planned again.
Take a backup first, and see [the limits of an upgrade](#upgrading).

## How it works

NOTES.md has the finer rules.

### How chains are chosen

An adviser can be offered jobs at once. A supporter lists contacts too, but is offered nothing until
a job has introduced him to the founder. So if Ann lists Sam, and Sam is a supporter who lists Pat
at Acme, the chain is Ann to Sam and then Sam to Pat.

The cheapest chain wins. A hop costs 4 if it's `close`, 7 if `warm` and 12 if `cool`, plus 2 for
each time that the person at either end was asked in the last 90 days. Choosing chains, and offering
or stopping their jobs, is called *planning*. An offer lapses after 3 days, and a claimed job counts
as silent after 7.

Nobody is sent to someone who has refused, or whom the founder *knows*. She knows her advisers, past
and present, and everyone who has agreed, so an adviser doesn't reach a target by working there.
After a silence, or a job that the service calls off, the contact *rests* for 14 days, and nobody
approaches them.

People are matched by email address, whatever its case. Companies are matched by name, whatever its
case and the spaces around it, and are shown as they were written. In a company's name i, I, ı and İ
are one letter, and other accents matter.

### What a target asks for

An entry has a `department`: `executive`, `engineering`, `product`, `sales`, `marketing`, `finance`,
`operations`, `hr`, `legal`, `other` or `unknown`, the default. A target may list some of those as
its `departments`, and none means anyone. An entry *fits* a target if it gives both that company
and one of those departments. A chain has to end at an entry that fits, but may pass through anyone.

A target may also have an `ask`, which is a note of 1 to 1,000 characters that says what the founder
wants. It's shown on each offered or claimed job for that company. She can change both. New
departments take effect at once, so an offer may be withdrawn, or a reached target sought again. A
new ask alone changes no offer.

### When a target is reached

A target is `reached` when someone has agreed, hasn't since refused, isn't set aside for it, and has
an entry that fits in any member's list, either now or when the yes was reported. An entry that's
added after the yes counts only for as long as it's there. It doesn't matter which target the job
was offered for. The target's `step` is that yes, under the name that its introducer gave, and of
several it's the one that was offered first. Its list of steps has only the jobs offered for it.

If someone agrees and turns out to be no help, the founder can *set them aside* for a target, by the
`id` of any step that shows their yes. None of their yeses then counts for it, so it's reached by
another or is sought again. Its `set_aside` has those steps, earliest offered first, until she
undoes it by any of their ids, or the person refuses. This isn't a no, and no member is told. Their
job stays `agreed`, they still count for other targets and may introduce others, and nobody
approaches them again.

### When someone changes their mind

A no is final, and may follow a yes. A member who approached the person reports it on their job, or
the founder records it on a step that shows the yes, by that step's `id`. Every job with that
person's yes is then `refused`, and the founder is shown no name for them but one that she gave. The
yeses that they brought from other people still count.

### Claiming a job late

A member can still claim their `passed` or `lapsed` job for less than 14 days after it got that
status. It's the same job, with 7 days to run, and still one favor in the month of its offer. It
becomes its target's step, on the cheapest chain that starts with it, even if the later hops have to
wait. Any offer that the target has out is withdrawn.

A late claim gets 409 `wrong_status` and changes nothing if any of these is so. The reply doesn't
say which, nobody else is told, and the member may try again within the 14 days.
- The company is no longer a target, is reached, or has a current step that's claimed.
- The member no longer lists the contact, or the contact no longer leads to the target.
- The contact has refused, is known to the founder, is resting, or is being approached by any job
  but that target's offer.
- The member has refused, is a supporter who hasn't been introduced, has come back under another
  address, or now offers fewer favors than they were asked for in the job's month.

### When a member changes role, or goes

To make a supporter an adviser, the founder invites the address of his seat, and he accepts. He then
has the name that she gave and the favors that he sends. He keeps his member id, contacts, jobs and
invitations, his yes or no, and the favors that he has used this month.

The founder goes on knowing an adviser who leaves, is removed or deletes his account. Nobody on that
board is sent to his address again, and no chain passes through it. If it comes back as a
supporter's, he's offered nothing until she makes him an adviser again, unless a yes of his own
stands.

An account that she has removed can come back only by her invitation, which ends the removal. Anyone
else's valid code gets 403 `removed`, whatever address it's for, and isn't used up. Someone who left
by choice may use any member's.

## The API

Send the token from `/join` or `/login` as a bearer token. A field marked `?` is optional.

| Route | Body | What it does |
|-|-|-|
| `POST /join`, `POST /login` | `name`, `password` | Returns a `token` |
| `POST /logout` | | Ends the session |
| `DELETE /me` | `password` | Deletes the account, and closes its boards |
| `POST /boards` | `title`, `name`, `email`, `favors_per_month?` | Starts a board, as its founder |
| `GET /boards` | | Lists your boards |
| `POST /invitations/accept` | `code`, `favors_per_month` | Joins a board, or makes a supporter an adviser |
| `GET /healthz` | | Says whether the server is ready |

These are under `/boards/:board`, for any member. A `GET` of that path shows your seat.

| Route | Body | What it does |
|-|-|-|
| `PUT /favors` | `favors_per_month` | Changes what you offer |
| `POST /invitations` | `email`, and from the founder `name` | Returns a `code` to pass on |
| `DELETE /invitations/:id` | | Revokes one of yours |
| `GET /contacts` | | Lists your contacts, in pages |
| `POST /contacts` | `name`, `email`, `company?`, `department?`, `warmth` | Adds or replaces that address's entry |
| `DELETE /contacts/:id` | | Deletes one |
| `GET /jobs` | | Lists your jobs, newest first, in pages |
| `POST /jobs/:id/claim`, `POST /jobs/:id/pass` | | Takes an offer, even late, or turns it down |
| `POST /jobs/:id/answer` | `answer` | Reports `agreed`, `refused` or `silent` |
| `DELETE /seat` | | Leaves the board |

These are under the same path, for the founder alone. A `DELETE` of that path closes the board.

| Route | Body | What it does |
|-|-|-|
| `POST /targets` | `company`, `departments?`, `ask?` | Adds a target |
| `GET /targets` | | Shows each target, with its `status`, `hops_left`, current `step` and `set_aside` |
| `PUT /targets/:id` | `departments?`, `ask?` | Replaces both, so one that's left out is cleared |
| `PUT /targets/:id/aside/:step` | | Sets aside the person whose yes that step shows |
| `DELETE /targets/:id/aside/:step` | | Undoes that |
| `GET /targets/:id/steps` | | Lists its jobs, newest first, in pages |
| `POST /steps/:id/refuse` | | Records a no from the person whose yes that step shows |
| `DELETE /targets/:id` | | Drops it |
| `GET /members`, `DELETE /members/:id` | | Lists the members, or removes one |

- `DELETE /me` gets 403 `bad_password` if the password is wrong or missing.
- A target is `under_way`, `reached`, `waiting` (for a favor or a person to come free), `no_route`
  or `board_full`.
- A job is `offered`, `passed`, `lapsed`, `claimed`, `silent`, `called_off`, `agreed` or `refused`.
  Any answer on one that has never been claimed gets the same 409 `wrong_status`, whoever has
  refused and whether or not the contact is still listed.
- A step has a `status` and a `since`. While it shows a yes it also has an `id`, a `contact` and, if
  the founder has a name for them, an `introducer`. The routes that take a step's id give the same
  404 for any other.
- A page has `items` and `next`. Pass `next` as `?from=`, and set the size with `?limit=`.
- An error has a code in `error`, and a `message`.

## Limits

### Size and speed

- A board holds 100 members, 200 targets and 20,000 jobs. A member may have 1,000 contacts, 100
  invitations out, 100 favors a month and 20 boards. A target may have 20 people set aside.
- A board with 20,000 jobs gets no more, and a target that needs one is `board_full`. That's for
  good, since a board keeps its jobs, even passed ones, until it closes. A new board wouldn't know
  who has refused.
- Each change plans its board again while other writers wait. With the most members, contacts and
  targets, that takes 0.1 to 0.4 seconds (slow/largest.stet).

### Mistakes that can't be corrected

- A member's report is believed. Any member who claims a job can close its contact for good with a
  no, even by a slip. A yes can't be corrected either, except by a no.
- Correcting an entry doesn't change the name in a yes. If Ann reports a yes for "Pta" and then
  corrects the name to "Pat", her job shows "Pat", but the founder still sees "Pta".
- The service can't tell when somebody moved, so a correction made after a yes doesn't take the old
  company or department back. Correct an entry before you report the yes.

### How far a no reaches

- Someone who has left reports nothing. If they hear a no from a person who never said yes, nobody
  can record it, and that person may be approached again after 14 days.
- A no doesn't follow a person to another board, and two boards may approach them at once.
- After a no, the name in that person's yes on another job is hidden, but stays in the data until
  the board closes.
- A request that's repeated within a day under its `idempotency-key` gets its first reply, with any
  yes in it, even if that person has since refused.

### Who someone is

- A person is an address, so someone who is listed under two counts as two people. An account that
  returns under another address starts afresh. It gets that month's favors again, and its own no
  doesn't follow it. It can still see and answer its old jobs.
- The service sends no mail and can't confirm an address, so a member can take a seat under someone
  else's, by inviting it and accepting from a second account. If that person has agreed, the founder
  sees the seat under their name. If it's an adviser's seat, nobody on the board is ever sent to
  that person.
- The service can't recognize a removed member under a new account, so any member's code lets her
  in that way. She can't see or answer her old jobs from it.
- When an adviser leaves, the yeses that he brought lose his name as their introducer. If a yes of
  his own stands, they show the name in that one.

### Routes that are missed, or wait

- One member's entry gives another member no route, except to a supporter. If Bo lists Pat at Acme
  but can't approach Pat, and Ann lists Pat with no company, Ann gets no job for Acme.
- A chain to a supporter can wait for a favor that it won't use. Say that Ann is closest to the
  supporter Sam, but only Bo lists him at Acme. Ann would get the job, yet Acme is `waiting` while
  Bo has no favor left.
- A target can be `waiting` while a claimed job still leads to it. That happens if the job's chain
  broke further along, or if the target was dropped and added again.

### What the founder can work out

- No reply tells the founder who else lists a person, but a member's going may. If she removes one
  and a target stops being reached, they listed that person there.
- By varying a target's departments, the founder can learn which ones have a route or a yes, and so
  may guess who's being approached. She can learn each department that someone who agreed is listed
  in at that company, but not by whom.

### What a guessed address can reveal

Any member, including the founder, can try an address that they've guessed.
- If they list it and get no job, they can tell that the person is being approached or has refused,
  unless the person is resting after a silence or is known to the founder already.
- If they list it so as to fit a target, and that person has agreed, the target is reached unless
  they're set aside. The founder then sees which name goes with the address. Another member may see
  their offer withdrawn.
- If they list it and get a job for a target that their entry doesn't fit, that person is a
  supporter.
- If they list it beside another contact, the one who gets the job can show whether that person was
  approached in the last 90 days.
- If they've passed a job for it or let one lapse, a late claim can show the same things as listing
  it does. One that's rejected may also mean that the target is dropped, reached or claimed.
- If they claim a job for it and falsely report a yes, each target that anyone's entry for that
  person fits is reached, which the founder sees.
- Using an invitation for it shows whether that person is a member. An invitation that has gone by
  the time it's used or revoked shows that they've left or been removed.
- If they invite it and accept from a second account, they have a seat under that address. The jobs
  and targets that then change can show whether and where others list that person, and so whom a
  target is waiting for.

### Upgrading

- Earlier releases can't open the data once it has been upgraded, so going back takes a backup.
- If several of a board's targets are now one company, the oldest stays. The others go as if the
  founder had dropped them.
- If a board's upgrade can't be saved at startup, as on a full disk, the server logs that, starts
  anyway and tries again by itself. Until then the board's targets may be out of date. If it has two
  that are now one company, both stay for now, and changes that plan that board get 500.
- Removals and advisers' departures from before the service recorded them aren't remembered.

## What's proved, and what's only tested

`stet prove` checks the proofs, and `stet test --scripts` runs the tests. The brief is SPEC.md.

### The brief's rules

1. **Only one approach to a person is ever under way.** This is proved of every route and timer. A
   job counts as under way whether it's offered or claimed.
2. **A person's refusal closes every route through them.** This is proved of every route and timer.
   Once a person has refused, no job to or from them is under way, and no chain leads through them.
3. **Nobody is asked for more favors than they offered.** This is proved of every route and timer.
   No job is offered or claimed beyond its member's favors for the month of its offer. If they lower
   their favors, no offer beyond the new number stays out, but a job that they've claimed may go on.
4. **A contact's name stays hidden from the founder until that contact agrees.** This is proved of
   the functions that make her lists of members, targets and steps. It's only tested that the routes
   send just what those make, and that nothing else gives a name away. She can still test a guess,
   in the ways that "Limits" describes.

The brief also has the service choose chains that spare those who are asked most. That it offers
jobs at all, and on the cheapest chain, is only tested.

### What all of the proofs assume

- They trust the library's sign-in and store, and cover only the changes that don't panic.
- Each rule is about one board, and a person or a member is one address.
- "Agreed" and "refused" mean that a yes or a no has been recorded. That the answer which a member
  sends is the one that gets recorded is only tested.
- Which addresses are one person, which names are one company and which month a moment is in are
  only tested.

### Proved from one change to the next

src/promises.stet states the first three rules above, and these two:
- No job is under way, and no chain is planned, to anyone who is an adviser or on record as one.
- A target is reached when, and only when, someone has agreed, hasn't refused, isn't set aside for
  it, and is listed in an entry that fits it, now or in the record made at their yes. The function
  that makes that record is proved to copy just each entry's company and department.

These five *promises* are proved to hold on a new server, and every route and timer is proved to
keep them true. That data from an earlier release starts out keeping them isn't proved. The three
from the brief are also checked as each change is saved. On data that keeps the promises, those
checks are proved never to block a report or a timer.

### Proved of every route and timer, on any saved data

Most of these are in src/rules.stet.
- A refusal is never changed or deleted while its board is open.
- Only the member who had a job can record that its contact agreed. Planning never invents, changes
  or loses a yes or a no.
- A no is recorded only by a member who claimed a job for that person and is still on the board, or
  by the founder on a job with that person's yes.
- The name and address in an entry can be read only on behalf of the member who wrote them. That
  doesn't cover whether a guessed address is on a list, or an entry's company, department and
  warmth. Planning reads those, so their privacy isn't proved, and has gaps (see "Limits").
- While a member is on the board, nobody else can change their list or the favors they offer.
- The name on an adviser's seat comes from the founder's invitation. A supporter's seat has none.
- A seat keeps its id and its account. Its role changes only from supporter to adviser, when that
  account uses up the founder's invitation for that address.
- An account that loses its seat on an open board by someone else's change gets none there again,
  except as an adviser by the founder's invitation.
- An adviser who goes is put on record as a former one, for as long as the board is open. Nobody
  else is.
- While a board is open, a favor is given back only if its job is still on offer and is withdrawn.
- Only a job's own member claims it, in time or late. A claim changes just the job's status and when
  it got that status, so it's the same job, and still one favor in the month of its offer.
- Only a board's founder adds or drops a target, or changes its departments, its ask or who's set
  aside for it. The one exception is that a target may be dropped if an older one is for the same
  company.

### Proved of what the founder reads

Most of these are in src/founder_views.stet. They cover her members, targets and steps, including
those that are set aside.
- A step has just a status and a time, unless its job records a yes and that person hasn't refused.
  Then it also has the job's id, and the contact's name as the member who reported the yes had
  listed it.
- Once a person has refused, every job with their yes is shown as `refused`, to her and to its
  member.
- A member or an introducer is shown under no name but the one on their seat, or the one in their
  yes if they haven't refused.
- Those three replies take nothing directly from a contact list or an invitation (src/privacy.stet).
  The lists do decide which jobs are offered and each target's status, and she sees those.

Those proofs are about the functions that make the replies. It's only tested that the routes send
just what those make, and that no other route, job or status gives away a name or who else lists a
person. The tests play a scene with two different secrets, and compare what outsiders are sent
(src/secrets.tests). They leave out what "Limits" describes.

### Proved of single functions

- Setting someone aside, or undoing that, changes no yes and no refusal. If it succeeds, that person
  is set aside for the target, or no longer is, as the founder asked. On data that keeps the
  promises, it doesn't change whether any other target is reached (src/aside.stet).
- A late claim that fails changes nothing (src/approaches.stet).
- Recording an answer on a member's own job that is offered, passed or lapsed always fails with the
  same error (src/approaches.stet).

### Only checked as each change is saved

A change is rejected if it would go over a limit on members, contacts, invitations, targets, people
set aside or boards, or give a company a second target.

### Only tested

Tests check each of these, and no proof does:
- That jobs are offered at all, and that planning doesn't panic. Random stories check after each
  move that a target has a job if one can be offered, and whether each other one is `waiting` or
  `no_route`. They also check the brief's rules, which targets are reached and which names the
  founder sees, against what members are sent.
- Which late claims go through, within the rules above, that the rest get one 409, and the step and
  chain that the target then has. The random stories predict the status of each late claim.
- That a chain ends at an entry that fits, and breaks when it doesn't.
- Which ask a job shows, that a new ask changes no offer, and which steps `set_aside` lists.
- That the cheapest chain is chosen (against a search of every chain), and that the `step` shown for
  a target is the right job, such as the earliest yes that reaches it.
- That the list of a member who offers no favors changes no job or target, until someone agrees.
- That only the founder reads the targets, steps and members, and a member only their own jobs.
- Who may remove a member, close a board or take a free seat, and that an invitation needs its code.
- That deleting an account takes its password. The compiler checks that no other route deletes one.
- That a removed account gets its 403, and that one who left by choice may return.
- That a former adviser who returns as a supporter is offered nothing without a yes of his own.
- That the founder's no and a supporter's acceptance go through, what they reply, and the time on a
  yes that was taken back.
- That the timers fire, and that races and crashes break nothing.
- That data which earlier builds wrote is upgraded (src/upgrade.tests).
