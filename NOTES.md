# Notes

## Open questions
None.

## Rules that must always hold
1. Only one approach to a person is ever under way.
2. Once a person refuses, nobody is sent to them or through them again, and no job shows them as
   having agreed.
3. Nobody is asked for more favors in a month than they offered.
4. The founder doesn't see a contact's name until that contact agrees. Once they refuse, she sees no
   name for them but one that she gave.
5. Nobody else can read or change a member's contact list. No reply tells the founder who else lists
   a person, or under what name.
6. A target is reached when, and only when, someone who fits it, now or at their yes, has agreed,
   hasn't refused and isn't set aside for it.
7. A no is recorded only by a member who approached that person, or by the founder after that
   person's yes.
8. Only the founder changes what a target asks for, or who's set aside. Setting someone aside
   changes no one's answer, and no other target's being reached.
9. Only a job's own member can claim it late. It's then the same job and uses no second favor, and a
   late claim that fails changes nothing.
10. Only a supporter's own acceptance of the founder's invitation makes him an adviser, and it gives
    him no fresh favors.
11. Once someone has been an adviser, nobody on that board is sent to approach him.
12. An account that the founder has removed gets a seat on that board again only by her invitation.
13. An account is deleted only with its password, however lately it signed in.

## Other rules
These are the ones that neither SPEC.md nor README.md gives.

### Planning
- A board is planned again after each change that affects its routes, and at midnight UTC. Changing
  only an ask isn't one, and nor is a call that leaves the same people set aside.
- Older targets get scarce favors first, and changing one keeps its place. Nothing is reserved for a
  chain's later hops.
- A member isn't offered the same contact for 90 days after a pass or a silence, or 14 after a
  lapse, which dates from when the server records it. A late claim wipes out the pass or lapse.
- A chain breaks when its last introducer's entry for that person stops fitting, whoever else's
  does. But a chain to a supporter lasts while any member who may approach them has one that fits. A
  broken chain's target gets another route at once.
- An offer stays even if a cheaper chain turns up, but is withdrawn if its target is reached.
  Offering fewer favors withdraws a member's latest offers first.
- A claimed job goes on if its target is reached or dropped, or its chain breaks further along. It's
  called off if its member leaves or refuses.
- A job that's under way shows the ask of whichever target its company has now, even if that target
  has been added again or the job's chain has broken. An ask is kept as it's written.

### Answers
- A late yes or no counts, and calls off any newer approach.
- A yes can't be reported for a contact whom the member has deleted, until they're listed again.
- A yes that's taken back is `refused` from the time of the person's first no. Its member isn't told
  who reported that.
- The founder may record a no even if the step's introducer or its target has gone. It has every
  effect of the introducer's, and uses no favor.
- Someone who refuses no longer takes one of a target's 20 places for people set aside.
- A yes that the first release saved counts as listed, at that yes, at just the company that its job
  was given when it was offered. Entries and yeses from before departments are in `unknown`.

### Members
- The founder may list contacts and offer favors too. She offers none at first, and can't leave.
- A supporter is on her list of members, and has a name there only while their yes stands.
- An invitation isn't an approach, and makes nobody known until it's used. Inviting a supporter
  tells the founder nothing.
- A code works once, for 14 days, and ends if it's issued again or the person at either end leaves.
- Leaving deletes a member's contacts. Their jobs stay, with the names of those who agreed.
