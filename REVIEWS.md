# Reviews

## 2027-01-08, at commit 6c41eeb

Two bugs, both small. No lost data, panic or wrong late claim was found. Below, Fay is the founder,
Ann and Bo are advisers, and every member but Fay offers 3 favors unless it says otherwise.

### Bugs, worst first

**1. An invitation lets a member check a guess against other members' contact lists.**

*Input.* Bo invites the supporter Sam, whom nobody lists. Sam lists pat@x.test at Acme, and Fay
targets Acme. Ann guesses Pat's address and lists it with no company, and gets no job. She then
invites that address, and accepts the code herself from a second account, with 0 favors.

*Right answer.* Ann can't tell whether anyone else lists Pat, or where. Nobody else can read a
contact list (NOTES.md, rule 5), and a guess may be confirmed only in the ways that README.md lists.
None of those shows another member's entry before a yes.

*What it did.* Ann is offered Pat for Acme. On a board where Sam lists someone else instead, she
gets no job. So she learns that another member lists Pat at Acme. Her second account then leaves,
and the offer goes, so it costs her no favor and leaves no step or seat behind.

The founder can do the like. Bo offers 1 favor, which a job for Globex has used, and he lists Pat at
Acme, so Acme is `waiting`. Fay invites Pat's address and accepts from a second account. Acme turns
`no_route`, and is `waiting` again once that account leaves. If her guess is wrong, it stays
`waiting` throughout. She has learned who the hidden contact is, though Pat has agreed to nothing,
and Bo sees no change.

**2. An adviser who has left or been removed is offered as an introduction to the founder.**

*Input.* Ann lists Bo's address at Acme, and Fay targets Acme, which is `no_route`. Bo then leaves
the board, or Fay removes him.

*Right answer.* Ann gets no job, and Acme stays `no_route`. NOTES.md says "Nobody whom the founder
already knows is approached, so an adviser doesn't reach a target by working there." Fay invited Bo
herself, by name, and he accepted. Nothing says that she stops knowing him when he goes.

*What it did.* Ann is at once offered a job to approach Bo, which uses one of her favors. When she
reports his yes, Acme is `reached`, with contact Bo and introducer Ann.

### For the owner to decide

Each of these was seen, and could hurt a user, but may be what's wanted.

- **A chain to a supporter can wait for a favor that it won't use.** Ann lists the supporter Sam
  (`close`, no company). Bo lists Sam at Acme, and has used his 1 favor. Acme is `waiting`, or if
  Ann also lists a `cool` contact there, she's offered that dearer one. If Bo has a favor to spare,
  it's Ann who is offered Sam, and Bo is asked for nothing. README.md doesn't say this.
- **Lowering favors for a new month blocks a late claim from the last one.** Ann is offered three
  jobs on 30 January and passes one. On 1 February she offers 2 favors, and her late claim gets 409
  with no reason, until she offers 3 again. This is the open question in NOTES.md.
- **One member can close a person for good.** Ann passes on Pat, and Bo is offered him. Ann claims
  late and reports `refused`. Bo's offer is gone, and nobody can undo the no, even if it was a slip.
  Fay isn't shown who reported it.
- **A no can go unheard.** Fay removes Ann while her job for Pat is claimed. Ann's report of his no
  gets 404, and Bo is offered Pat once he has rested.
- **A no doesn't follow a person to another address, or another board.** A supporter who refused
  comes back under a new address, and Ann is offered him again. Two boards may also approach one
  person at the same time.
- **A repeated request can show a name after a no.** Fay changes a reached target's ask, under an
  `idempotency-key`. Pat then refuses. Her repeat still shows `reached` and his name.

### What was tried

All of it was through the built server, with its clock moved on between restarts.

- 137 random stories (32,700 moves) against a separate model: claims, passes, answers, late claims,
  departments, setting aside, leaving and returning, and kills followed by jumps of 1 to 31 days. It
  checked each job's and target's status, that offers start a cheapest chain, and about 3,900 late
  claims, of which 724 went through, on chains of up to four hops. The model follows the program on
  bug 2 and on the first question above. Nothing else differed.
- A late claim seconds before and after its 14 days end, repeated under one key, and in 40 races
  with itself and with a claim of the offer that followed. Just one went through in each race.
- Strangers, another board's members and advisers on the founder's routes, bad and borrowed cursors,
  small pages, odd addresses, bad JSON, and company names with NULs, accents or 200 wide characters.
- A board with 100 members, 100,000 contacts and 200 targets, and one over each limit. The timed
  changes took 0.31 s at most. About 200 offers that were due at a restart lapsed in 10 s, and held
  up another board's writes by under 0.1 s. A board with 20,000 jobs wasn't tried.

## 2027-01-08, second review, at commit 18d9eca

Three more bugs. The code is the same as in the review above, and so is the cast.

### Bugs, worst first

**3. A wrong password deletes a founder's account, and her boards with it.**

*Input.* Fay has a board, where Ann lists a contact. Fay logs in, and nine minutes later her token
sends `DELETE /me` with `{"password":"not my password"}`.

*Right answer.* 403, and nothing is deleted. README.md gives that route a `password`, and doesn't
mark it as optional. Neither it nor NOTES.md has an exception.

*What it did.* 204. Fay can't log in, and the board has gone, with Ann's list. A request with no
body does the same. Eleven minutes after signing in, the wrong password gets 403 `bad_password`. A
comment in the code shows that ten minutes' grace is meant, so the owner may want to keep it for a
request with no password. But no user is told of it, and it also accepts one that's wrong.

**4. A member who never approached a person can learn that they refused someone else.**

*Input.* Ann (`close`) and Bo list Pat at Acme, and Fay targets Acme. Ann passes, or lets her offer
lapse. Bo claims his job and reports `refused`. Ann sends `{"answer":"agreed"}` on her own job.

*Right answer.* 409 `wrong_status`, which she gets if Pat agreed, was silent or is still being
approached. Members see only their own jobs, and a guess is confirmed in the ways that README.md
lists (NOTES.md). Those leave her unsure whether Pat refused, and her late claim gets one 409
whatever the reason.

*What it did.* 409 `route_closed`, "A refusal has closed this route.", only where Pat had refused.
It costs nothing, and still works 100 days later. It works for Fay too, on a job that she passed and
a contact that she has deleted, so she can put a name to a nameless `refused` step.

**5. A Turkish company name doesn't match itself in capitals.**

*Input.* Ann lists Pat at "Yapı Kredi", and Fay targets "YAPI KREDİ" or "YAPI KREDI".

*Right answer.* Ann is offered Pat. NOTES.md says "Company names match whatever their case".

*What it did.* The target is `no_route`, and Ann has no job. Fay can then add "Yapı Kredi" as a
second target. "İş Bankası" and "Yıldız Holding" fail alike. "Straße" and "ΟΔΟΣ" match as they should.

### For the owner to decide

- **A member can pose as someone who has agreed.** Pat agrees to Bo. Ann invites Pat's address, and
  accepts from a second account. That account gets jobs, and Fay sees it under the name that Bo gave
  Pat, as a member and as the introducer of each yes that it reports. When Fay invites the real Pat,
  he gets 409, "You're on this board already."
- **Removing a member doesn't keep her out.** Ann holds a code for a second address, from a supporter
  whom she invited. Fay removes her. Ann uses the code, and is back as a nameless supporter. She
  reports `refused` on her old yes, and the reached target turns `no_route`.
- **A target can be `waiting`, with no step, while a claimed job still leads to it.** Ann has claimed
  Sam, who lists Pat (`close`) and Quin at Acme. Sam deletes Pat, and Acme is `waiting`. If Bo has a
  route, he's asked for a favor instead. Dropping Acme and adding it again during a claimed job also
  leaves it `waiting`. Had Ann not yet claimed, her offer for Sam would be replaced by one with a new
  id, and her claim of the first would get 404.
- **A yes can't be corrected.** If Ann reports `agreed` by mistake, only a final no takes it back. If
  she had the name as "Pta", Fay still sees that after Ann mends her entry.
- **`board_full` is for good.** Passed jobs count toward the 20,000. Dropping every target and
  waiting 400 days frees none, and a new board wouldn't know who has refused.

### What was tried

All of it was through the built server, and found nothing but the above.

- Upgrades from builds of f8393b5, c064fe5 and a9fdc9b, each with 40 random boards, and with kills
  during the new build's start. The last two kept every contact, job, step and target. The first's
  targets followed the newer rule for being reached. One of its claimed chains was also replaced,
  which the newer rule for a chain's end would explain, though that board wasn't traced. Another 80
  moves on each board gave no panic or 5xx.
- A board of 100 members, about 100,000 contacts and 200 targets, taken to 20,000 jobs with 1,500
  yeses. Timed changes took 0.12 s at most, and a late claim worked when it was full. It was then
  closed with 9,900 invitations out, and the server was killed at once.
- A chain of 99 hops, a new year's midnight while running, and a code either side of its 14 days.
- Logging out, reusing a deleted account's name, three accounts racing for one code, and deleting an
  account while it accepts or answers.
- Misspelled fields, and cursors after a restart or for very long company names.
- A failing disk write, two servers on one folder, a linked folder, and a log that's cut, altered or
  missing. Each was handled or refused, or the log said what had been dropped.

## 2027-01-09, what the owner decided

Bugs 2 to 5 are fixed, and a removed member is now kept out. Everything else above stays as it is,
and README.md gives it as a known limit.
