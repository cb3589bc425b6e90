# Notes

## Open questions
- **Do the rules reach across boards?** Here they don't. Each founder has a board of her own, and
  boards share nothing. Otherwise a stranger's board could block a person, or learn who was asked.
- **Who speaks for a contact?** The member who approached them reports their answer, and is
  believed. The service sends no mail, so it confirms neither an answer nor an email address.
- **When are two contacts one person?** When their email addresses match, ignoring case. Someone
  who is listed under two addresses counts as two people.
- **What is a favor?** A job that's offered to a member, whether or not they take it. Being
  approached isn't one, since a contact has offered nothing. An offer that the service withdraws
  before it's claimed disappears, and gives its favor back.
- **May a guess be confirmed?** Rules 1 and 2 make that hard to avoid. A member, even the founder,
  who lists a guessed address can tell from getting no job that the person is being approached or
  has refused. Using an invitation for that address shows whether they're a member.

## Rules that must always hold
1. Only one approach to a person is ever under way.
2. Once a person refuses, nobody is sent to them or through them again.
3. Nobody is asked for more favors in a month than they offered.
4. The founder doesn't see a contact's name until that contact agrees.
5. Nobody else can read or change my contact list.

## Other rules
- An offer counts as an approach under way, and stays even if a cheaper chain turns up.
- A month is a calendar month in UTC, and a job counts in the month when it was offered.
- Offering fewer favors withdraws a member's latest offers, but no job that they've claimed.
- Older targets get scarce favors first. Nothing is reserved for a chain's later hops.
- A board is planned again after each change that affects its routes, and at midnight UTC.
- A target is reached once someone listed at the company agrees. Company names match whatever their
  case, and the spaces around them.
- Nobody whom the founder already knows is approached, so an adviser doesn't reach a target by
  working there.
- After a silence, or a job that's called off, nobody approaches that person for 14 days.
- A member isn't offered the same contact for 90 days after a pass or a silence, or 14 after a lapse.
- A late yes or no counts, and calls off any newer approach. A no can follow a yes, and is final.
- A claimed job is called off if its member leaves or refuses. It goes on if its target is dropped
  or its chain breaks further along, and a broken chain's target gets another route at once.
- A yes can't be reported for a contact whom the member has deleted, until they're listed again.
- The founder sees who made an introduction only once the contact agrees. A supporter is on her
  list of members, but has no name there until they agree. Members see only their own jobs.
- The founder may list contacts and offer favors too. She offers none at first, and can't leave.
- An invitation isn't an approach. Its code works once, for 14 days, and ends if it's issued again
  or the person at either end leaves.
- Leaving deletes a member's contacts. Their jobs stay, with the names of those who agreed.
