// What every change has to pass, whichever route or timer made it. One that breaks a rule saves
// nothing. The rules read the tables for themselves, and don't ask the code that they judge.
part of state

pub State is saved_state.Stored {
  keeps_members = true

  fn rules(before: State, after: State, edit tx: Tx) {
    own_seat = only_own_seat(before, after, tx.user_id)
    kept_own_seat = tx.keeps_rule("only a member says how many favors they offer", own_seat)
    proved require kept_own_seat

    own_contacts = only_own_contacts(before, after, tx.user_id)
    kept_own_contacts = tx.keeps_rule("only a member changes their contacts", own_contacts)
    proved require kept_own_contacts

    check_quotas(before, after, edit tx)
  }
}

fn only_own_seat(before: State, after: State, account: Str) -> Bool {
  after.seats.all_changes(before.seats, (_, _, new) => {
    if new is some(seat) { seat.account == account } else { true }
  })
}

fn only_own_contacts(before: State, after: State, account: Str) -> Bool {
  after.contacts.all_changes(before.contacts, ((board, member, _), _, new) => {
    is_own_card = if new is some(contact) { contact.card.owner == account } else { true }
    is_own_card and after.seats.get((board, member)) is some(seat) and seat.account == account
  })
}

// A request may break these, so each has a message, which is sent with a 409.
fn check_quotas(before: State, after: State, edit tx: Tx) {
  few_members = after.seats.all_changes(before.seats, ((board, _), _, _) => {
    after.seats.count_under(board) <= 100
  })

  tx.guard_rule("member quota", few_members, message: "A board has room for 100 members.")

  few_invitations = after.invitations.all_changes(
    before.invitations,
    ((board, member, _), _, _) => { after.invitations.count_under((board, member)) <= 100 },
  )

  tx.guard_rule("invitation quota", few_invitations, message: "You have 100 invitations out.")

  few_contacts = after.contacts.all_changes(before.contacts, ((board, member, _), _, _) => {
    after.contacts.count_under((board, member)) <= 1_000
  })

  tx.guard_rule("contact quota", few_contacts, message: "You can list 1,000 contacts at most.")

  few_boards = after.seats.all_new_values(
    before.seats,
    seat => seat.account,
    account => {
      after.seats.all_by(it => it.account).under(account).count() <= 20
    },
  )

  tx.guard_rule("board quota", few_boards, message: "You can be on 20 boards at most.")
}
