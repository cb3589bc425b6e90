# Notes

## Open questions
- **Do the rules reach across boards?** Here they don't. Each founder has a board of her own, and
  boards share nothing. Otherwise a stranger's board could block a person, or learn who was asked.
- **Who speaks for a contact?** The member who approached them reports their answer, and is
  believed. The service sends no mail, so it confirms neither an answer nor an email address.
- **When are two contacts one person?** When their email addresses match, ignoring case. Someone
  who is listed under two addresses counts as two people.
- **What is a favor?** A job that's offered to a member, whether or not they take it. Being
  approached isn't one, since a contact has offered nothing.

## Rules that must always hold
1. Only one approach to a person is ever under way.
2. Once a person refuses, nobody is sent to them or through them again.
3. Nobody is asked for more favors in a month than they offered.
4. The founder doesn't see a contact's name until that contact agrees.
5. Nobody else can read or change my contact list.
