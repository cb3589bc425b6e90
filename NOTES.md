# Notes

## Open questions
None.

## Rules that must always hold
1. Only one approach to a person is ever under way.
2. Once a person refuses, nobody is sent to them or through them again.
3. Nobody is asked for more favors in a month than they offered.
4. The founder doesn't see a contact's name until that contact agrees.
5. Nobody else can read or change my contact list.
6. A target is reached when, and only when, someone who fits it, now or at their yes, has agreed,
   hasn't refused and isn't set aside for it.
7. No reply tells the founder who else lists that person, or under what name.
8. Once a person has refused, no job shows them as having agreed, and the founder sees no name for
   them but one that she gave.
9. A no is recorded only by a member who approached that person, or by the founder after that
   person's yes.
10. Only a supporter's own acceptance of the founder's invitation makes him an adviser, and it gives
    him no fresh favors.
11. Setting someone aside changes no one's answer, and no other target's being reached.
12. Only the founder changes what a target asks for, or who's set aside.
13. A job that's claimed late is the same job, and uses no second favor.
14. Only a job's own member can claim it late, and a late claim that fails changes nothing.
15. An account is deleted only with its password, however lately it signed in.
16. An account that the founder has removed gets a seat on that board again only by her invitation.
17. Once someone has been an adviser, nobody on that board is sent to approach him.

## Other rules
- The rules hold within a board. Each founder has her own, and boards share nothing.
- The member who approached a contact reports their answer, and is believed. The service sends no
  mail, so it confirms neither an answer nor an email address.
- The founder may record a no on a step that shows a yes, even if its introducer or its target has
  gone. It has every effect of the introducer's, and uses no favor.
- Someone who has left reports nothing.
- Two contacts are one person when their email addresses match, ignoring case. Someone who is listed
  under two addresses counts as two people, and an account that returns under another starts afresh.
- A favor is a job that's offered to a member, whether or not they take it. Being approached isn't
  one. An offer that the service withdraws before it's claimed disappears, and gives its favor back.
- A guess at an address may be confirmed, in the ways that README.md lists. So the founder may use
  an invitation to test whether an address is a supporter's.
- By varying a target's departments, the founder may learn which ones have a route or a yes.
- A member's going may show the founder whom they listed.
- One member's entry gives another member no route, except to a supporter.
- An offer counts as an approach under way, and stays even if a cheaper chain turns up. But a late
  claim for the same target withdraws it.
- A month is a calendar month in UTC, and a job counts in the month when it was offered.
- Offering fewer favors withdraws a member's latest offers, but no job that they've claimed.
- An entry fits a target if it gives that company and, unless the target lists none, one of its
  departments. Both come from one entry. A chain's earlier hops may be anyone.
- A chain breaks when its last introducer's entry for that person stops fitting, whoever else's
  does. But a chain to a supporter lasts while any member who may approach them has one that fits.
- Older targets get scarce favors first, and changing one keeps its place. Nothing is reserved for a
  chain's later hops.
- A board is planned again after each change that affects its routes, and at midnight UTC. Changing
  only an ask isn't one, and nor is a call that leaves the same people set aside.
- An offered or claimed job shows the ask of whichever target its company has now, even if that
  target has been added again or the job's chain has broken. An ask is kept as it's written.
- Company names match whatever their case, and the spaces around them. In them i, I, ı and İ are one
  letter, and other accents matter. They're shown as they were written.
- If several saved targets are one company after an upgrade, the oldest stays, and the others go as
  if the founder had dropped them.
- Reaching a target withdraws its offer, but a job that's claimed goes on.
- A yes that the first release saved counts as listed, at that yes, at just the company that its job
  was given when it was offered. Entries and yeses from before departments are in `unknown`.
- Nobody whom the founder already knows is approached, so an adviser doesn't reach a target by
  working there.
- The founder goes on knowing an adviser who leaves, is removed or deletes his account, so no chain
  passes through his address. If it comes back as a supporter's, he's offered nothing until she
  makes him an adviser again, unless a yes of his own stands. An unused invitation makes nobody
  known.
- Removals and advisers' departures from before the service recorded them aren't remembered.
- After a silence, or a job that's called off, nobody approaches that person for 14 days.
- A member isn't offered the same contact for 90 days after a pass or a silence, or 14 after a lapse.
- A member may claim their passed or lapsed job for less than 14 days after it got that status, and
  the pass or lapse is then forgotten. A lapse dates from when the server records it.
- A late claim needs a target for the job's company that isn't reached, and whose current step isn't
  claimed. The job becomes that step, on the cheapest chain that starts with it, even if the later
  hops have to wait.
- A late claim is refused if the contact has refused, is known to the founder, is resting, or is
  being approached by any job but that target's offer. So is one by a member who has refused, is a
  supporter who hasn't been introduced, or has come back under another address.
- A member who has lowered their favors can't claim late until they offer enough again.
- Every late claim that's refused gets the same 409, and nobody else is told.
- Every answer on a member's own job that has never been claimed gets the same 409 `wrong_status`,
  whoever has refused and whether or not the contact is still listed.
- A late yes or no counts, and calls off any newer approach. A no can follow a yes, and is final.
- A no makes every job with that person's yes `refused`, from the time of their first no. Its member
  isn't told who reported it. The yeses that the person brought from others still count.
- Setting a yes aside covers all of that person's yeses, for that target alone, and any of them will
  undo it. It isn't a no, and no member is told. Someone who refuses no longer takes one of the
  target's 20 places.
- A claimed job is called off if its member leaves or refuses. It goes on if its target is dropped
  or its chain breaks further along, and a broken chain's target gets another route at once.
- A yes can't be reported for a contact whom the member has deleted, until they're listed again.
- The founder sees who made an introduction only once the contact agrees. A supporter is on her
  list of members, and has a name there only while their yes stands.
- Members see only their own jobs.
- A yes loses its introducer's name when an adviser leaves. But while a yes of his own stands, the
  yeses that he brought show the name in that one.
- The founder may list contacts and offer favors too. She offers none at first, and can't leave.
- An invitation isn't an approach. Its code works once, for 14 days, and ends if it's issued again
  or the person at either end leaves.
- A removed account gets 403 `removed` for any valid code but the founder's, whatever its address.
  That changes nothing, and the code still works for others. Once she's back by the founder's
  invitation, the removal is forgotten. Leaving by choice isn't a removal.
- A supporter who accepts the founder's invitation for his own address becomes an adviser, with the
  name that she gave and the favors that he sends. He keeps his member id, contacts, jobs and
  invitations, the favors that he has used, and his yes or no. Inviting him tells her nothing.
- Leaving deletes a member's contacts. Their jobs stay, with the names of those who agreed.
