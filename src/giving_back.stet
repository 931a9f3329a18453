// Giving a confirmed turn back. It's a part of turns.stet only because a call's address has its
// module's name, and pages that were open before a deploy go on calling /_calls/turns/give_back.
part of turns

import calls { Seen }
import server/backend { Tx }
import ./correction_spec { is_settled }
import ./corrections
import ./give_back_mail

export mutation give_back(user: User, edit db: State, edit tx: Tx, seen: Seen<Terms>) {
  claim if succeeds { is_settled(db, today(old tx.now)) }

  id = seen.value.id
  saved = access.turn(db, access.member(user), id, :give_back, today(tx.now))
  seen.check_unchanged(terms_of(id, saved))
  db.turns.put(id, saved.given_back(today(tx.now)))
  give_back_mail.queue(db, edit tx, id, saved)
  corrections.settle(edit db, today(tx.now))
}
