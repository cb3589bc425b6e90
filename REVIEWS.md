# Reviews

## 2027-01-08, at commit 6c41eeb

Two bugs, both small. No lost data, panic or wrong late claim was found. Below, Fay is the founder,
Ann and Bo are advisers, and every member but Fay offers 3 favors unless it says otherwise.

### Bugs, worst first

**1. An invitation lets a member check a guess against other members' contact lists.**

*Input.* Bo invites the supporter Sam, whom nobody lists. Sam lists pat@x.test at Acme, and Fay
targets Acme. Ann guesses Pat's address and lists it with no company, and gets no job. She then
invites that address, and accepts the code herself from a second account, with 0 favors.

*Right answer.* Ann can't tell whether anyone else lists Pat, or where. Nobody else can read a
contact list (NOTES.md, rule 5), and a guess may be confirmed only in the ways that README.md lists.
None of those shows another member's entry before a yes.

*What it did.* Ann is offered Pat for Acme. On a board where Sam lists someone else instead, she
gets no job. So she learns that another member lists Pat at Acme. Her second account then leaves,
and the offer goes, so it costs her no favor and leaves no step or seat behind.

The founder can do the like. Bo offers 1 favor, which a job for Globex has used, and he lists Pat at
Acme, so Acme is `waiting`. Fay invites Pat's address and accepts from a second account. Acme turns
`no_route`, and is `waiting` again once that account leaves. If her guess is wrong, it stays
`waiting` throughout. She has learned who the hidden contact is, though Pat has agreed to nothing,
and Bo sees no change.

**2. An adviser who has left or been removed is offered as an introduction to the founder.**

*Input.* Ann lists Bo's address at Acme, and Fay targets Acme, which is `no_route`. Bo then leaves
the board, or Fay removes him.

*Right answer.* Ann gets no job, and Acme stays `no_route`. NOTES.md says "Nobody whom the founder
already knows is approached, so an adviser doesn't reach a target by working there." Fay invited Bo
herself, by name, and he accepted. Nothing says that she stops knowing him when he goes.

*What it did.* Ann is at once offered a job to approach Bo, which uses one of her favors. When she
reports his yes, Acme is `reached`, with contact Bo and introducer Ann.

### For the owner to decide

Each of these was seen, and could hurt a user, but may be what's wanted.

- **A chain to a supporter can wait for a favor that it won't use.** Ann lists the supporter Sam
  (`close`, no company). Bo lists Sam at Acme, and has used his 1 favor. Acme is `waiting`, or if
  Ann also lists a `cool` contact there, she's offered that dearer one. If Bo has a favor to spare,
  it's Ann who is offered Sam, and Bo is asked for nothing. README.md doesn't say this.
- **Lowering favors for a new month blocks a late claim from the last one.** Ann is offered three
  jobs on 30 January and passes one. On 1 February she offers 2 favors, and her late claim gets 409
  with no reason, until she offers 3 again. This is the open question in NOTES.md.
- **One member can close a person for good.** Ann passes on Pat, and Bo is offered him. Ann claims
  late and reports `refused`. Bo's offer is gone, and nobody can undo the no, even if it was a slip.
  Fay isn't shown who reported it.
- **A no can go unheard.** Fay removes Ann while her job for Pat is claimed. Ann's report of his no
  gets 404, and Bo is offered Pat once he has rested.
- **A no doesn't follow a person to another address, or another board.** A supporter who refused
  comes back under a new address, and Ann is offered him again. Two boards may also approach one
  person at the same time.
- **A repeated request can show a name after a no.** Fay changes a reached target's ask, under an
  `idempotency-key`. Pat then refuses. Her repeat still shows `reached` and his name.

### What was tried

All of it was through the built server, with its clock moved on between restarts.

- 137 random stories (32,700 moves) against a separate model: claims, passes, answers, late claims,
  departments, setting aside, leaving and returning, and kills followed by jumps of 1 to 31 days. It
  checked each job's and target's status, that offers start a cheapest chain, and about 3,900 late
  claims, of which 724 went through, on chains of up to four hops. The model follows the program on
  bug 2 and on the first question above. Nothing else differed.
- A late claim seconds before and after its 14 days end, repeated under one key, and in 40 races
  with itself and with a claim of the offer that followed. Just one went through in each race.
- Strangers, another board's members and advisers on the founder's routes, bad and borrowed cursors,
  small pages, odd addresses, bad JSON, and company names with NULs, accents or 200 wide characters.
- A board with 100 members, 100,000 contacts and 200 targets, and one over each limit. The timed
  changes took 0.31 s at most. About 200 offers that were due at a restart lapsed in 10 s, and held
  up another board's writes by under 0.1 s. A board with 20,000 jobs wasn't tried.
