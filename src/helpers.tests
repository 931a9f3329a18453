// Helpers for the tests of any subject.
import random { Rng }
import server/scenarios { Checkpoint, last_as_reply }

// The lines of each mail that they've been sent. `name` is what comes before the @.
pub fn mails_to(name: Str, since: Checkpoint) -> List<List<Text>> {
  sent = since.outgoing_calls("MAIL {name}@example.com")
  sent.map(call => last_as_reply([call]).body.lines().map(line => Text(line)))
}

pub fn one_of<T: Copy>(edit rng: Rng, items: [T]) -> T {
  rng.choice(items) else panic("it's empty")
}
