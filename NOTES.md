# Notes

## Rules that must always hold

### Turns
- Different varieties of one species never hold turns on the same day, in one garden or in two
  neighboring ones. The only exceptions are turns that were confirmed before a correction that's
  waiting for them, and those under "A clock that was wrong".
- No turn is proposed, confirmed or lengthened onto a day on which it would cross with one that's
  confirmed, or that was in flower that day and has since been given back. A steward's correction
  counts in that even while it's waiting.
- The oldest seed goes first. A request is passed over only for a turn that holds its days, or for a
  proposed one whose seed is at least as old. Whoever is passed over is told every turn that they
  clash with.
- A new or moved request goes behind every earlier one of its age, whatever the server's clock says.
- The steward confirms only what the app proposes, and exactly the turns that were on their screen.
- No turn is asked for or confirmed after its first day.
- No request, correction or report displaces, moves, shortens or deletes a confirmed turn. Only a
  grower of its garden can give it back or lengthen it. A steward can list themselves there to do so.
- Lengthening only makes a turn's last day later, by at most 21 days in all past the one that was
  confirmed. It never takes a day from a proposed request whose seed is older, in any season.
- A clock that was wrong and is now right never stops a season from being confirmed.

### Harvests
- A variety's last harvest is always the latest of its typed year and the harvests that count. Seed
  that failed, crossed or isn't accepted never makes it younger.
- Only a steward's typing changes the typed year.
- Only a garden's growers or a steward report on its turns. Only a steward accepts or reopens a
  report, and an accepted one doesn't otherwise change.

### Mail
- Whenever a turn is given back, everyone who grows in that garden, or did when it was confirmed, is
  mailed, apart from whoever gave it back. The mail names the turn and that person.
- Someone who is disabled, or no longer let in, gets no mail about turns, not even that one.
- Other mail about turns is tried until it's delivered, whatever the relay answers, and even after 30
  days. One address that fails doesn't stop anyone else's mail.

### Who may see and do what
| | Sees | Does |
|-|-|-|
| A visitor | The sign-in form | Joins |
| A newcomer | Their own name | Waits for a steward to let them in |
| A grower | Every garden, variety, request, turn, report and waiting correction, and the address of their own gardens | Asks for turns in their own gardens, moves or withdraws those requests, lengthens those turns or gives them back, and reports on them |
| A steward | All that, and every garden's address and everyone's email | Records species, varieties, gardens, their growers and their neighbors, and drops waiting corrections. Lets people in, declines requests and confirms seasons. Reports on any turn, and accepts and reopens reports. Is also a grower in any garden that lists them |

## Other rules

### The circle's records
- Being neighbors goes both ways, and isn't passed on: a neighbor's neighbor is far enough.
- Two species can't share the first two words of their botanical names. A hyphen or other punctuation
  counts as a space, accents make no difference, and "B." stands for any genus with that initial. So
  "Opuntia ficus-indica" and "Opuntia ficus-barbarica" go under one species.
- Two gardens, or two varieties of one species, can't have names that differ only in case, spaces,
  punctuation or characters that can't be seen. Accents tell them apart, but one that's typed by
  itself counts as an apostrophe.
- A variety's typed year can't be in the future.
- A species that has varieties can't be removed, and nor can a variety or a garden that has turns or
  requests on record.
- Inviting someone again, or letting them in, never lowers their role.

### Requests and seasons
- Days are those of mainland Portugal. A turn includes its first day and its last.
- A season is a calendar year. A turn belongs to the one in which it starts, which has to be this year
  or next. It may run into the year after, and lasts at most 366 days, even once it's lengthened.
- A garden can have 50 open requests, and can't ask twice for one variety on the very same dates.
- The form's preview says what would come of saving it, and gives no verdict on a request that would
  be refused.
- A request that clashes stays in line, and is proposed if what's in its way goes. Its growers are
  offered the nearest free dates of the same length within 60 days, if there are any that their
  garden hasn't already asked for with that variety. Taking them pushes nobody out.
- A request lapses once its first day has passed, and its growers can then move it or withdraw it.
- If a steward declines a request, its growers see that, and can ask again.
- When a garden has no grower left who is let in and not disabled, the proposal marks its requests,
  for whoever reads it. They keep their place in line.
- A season can be confirmed again, for later requests and for those that a turn given back let in.
- A turn can be given back until its last day. If it's in flower, it keeps its days through that one,
  which becomes its last, and the calendar shows them as given back. Before then it keeps none.

### Lengthening
- A confirmed turn has a "Still flowering" button from its first day through its last, even when
  there's no day left to take. The new last day takes effect at once, and everything then goes by it.
  Until the turn is given back, its card tells everyone the last day that was confirmed.
- Only the added days have to be free. So a turn that has crossed, or that holds up a correction, can
  be lengthened if the other turn ends no later than it does.
- A request doesn't stop it if its seed is as old or newer, or if it already clashes. That request
  then clashes with the longer turn.
- A refusal for crossing names the earliest such day, the other variety and garden, and whether that's
  confirmed or proposed. If both begin on that day, it names the confirmed one.
- It's also refused if the turn has changed since the grower saw it.

### Corrections
- While a correction waits, the two gardens are close, or the variety is of both species. It's held up
  by each two turns that hold their days and would cross by it. The other waiting corrections count
  in that, so two turns that cross only by two corrections hold up both.
- It takes effect by itself as soon as nothing holds it up. When that's because a turn has ended,
  it's within moments of midnight, or of the server's next start.
- Until then every grower sees it and those turns, on the calendar and with the gardens and the
  seeds. Each of those turns says which it would cross with, and the map joins two such gardens with a
  red dashed line.
- A steward can drop it there, or by unticking the garden or choosing the old species again.
- A variety has at most one correction waiting, and choosing a third species replaces it. Meanwhile
  its name has to be its own in both species.

### Reports and crossed seed
- A turn is *finished* once its last day has passed, if it was confirmed or given back in flower. Until
  it has a report, it comes first in its growers' turns.
- A finished turn has at most one report, which can be changed or withdrawn until it's accepted. It
  has an optional note of up to 300 characters, and says either that there's no usable seed, or that
  seed was saved: 1 to 100,000 whole grams, harvested between the turn's first day and today.
- A steward has one screen with the reports to accept and the finished turns that have none. They
  accept exactly the report that they saw, and can reopen an accepted one wherever it's shown.
- A harvest *counts* if it's accepted, has seed, and its turn hasn't crossed. Its year is that of the
  harvest day. The last harvest is used at once wherever the seed's age is shown or decides anything,
  and the variety's form shows it beside the typed year.
- A turn has *crossed* if, today or earlier, it shared a day with a turn that would cross with it, and
  both are confirmed or were given back in flower. The turn and its report say so wherever they're
  shown, with each other turn and the days shared so far. It can still be reported and accepted.
- Every grower can open a variety's reports, with the turn that started last first. Each says whether
  it counts, or why not.
- The list of seeds says "Flowered in", under the last harvest, for a finished turn that has no
  accepted report, and that ended in a later year than that.

### Mail
Each mail has both Portuguese and English. Besides giving a turn back, just these cause mail about
turns:
- **A confirmation** that confirms anything mails the growers who got a turn by it, those of every
  request that's passed over in that season, and those of any request in another season that clashes
  with a turn it has just confirmed. Each gets one mail, which names every clash of those requests.
- **Making a correction** mails the growers of each turn that holds it up, or that it makes crossed
  for the first time. Each gets one mail, which says all of that and names both turns.
- **A finished turn with no report** gets one reminder, 60 days after its last day, at that midnight
  or the server's next start. It goes to whoever grows in the garden then. There's none if the turn
  has a report on that day, even if that's later withdrawn.

A mail is written when it goes, and leaves out what has stopped being true.

### A clock that was wrong
- Within moments of its being right, a correction that took effect too early waits again, even one
  that was made meanwhile.
- A variety keeps its new species if the old one has been removed or wasn't saved, or if turns have
  since been confirmed that would cross in the old one. Its turns then cross with no such correction
  waiting, and if they're in two gardens, those gardens' being close is listed as waiting instead.
- After a clock that was behind, a correction that had taken effect can wait again, for turns that
  cross both by it and by another that's waiting.
- Reminders go when they're due. One that went early doesn't go again.
- A mail that seems over 30 days old goes by the day on which it was caused, since the clock may be
  ahead. A clock that's ahead by less can make it leave out too much.

### What an earlier release saved
- Two names that would now be refused as the same both stay, and the rest of each can be edited.
- A turn that it saved as given back, before turns kept their days in flower, keeps none.
- If it didn't save for whom a turn was confirmed, the garden's growers at the upgrade count as those.
- There's no reminder for a turn that had finished when a release with reports first started, or for
  one that an earlier release missed because its clock was ahead.
- Mail about turns that it gave up in its last 30 days is tried again.
