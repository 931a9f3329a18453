# Notes

## Open questions
The ticket is silent on these. Each says what the app does today.

1. **Can two species differ only after a hyphen,** as "Opuntia ficus-indica" and "Opuntia
   ficus-barbarica" do? They can't, since a hyphen counts as a space and only the first two words
   count. Their varieties go under one species, which keeps them apart.
2. **Should mail about turns stop after its 30 days?** It doesn't, since a wrong clock could then end
   it early. A bad address is tried until its person is disabled, or their invitation is withdrawn.
3. **Should someone who is passed over be mailed even after their request has lapsed?** They aren't,
   if an outage holds the mail up that long. That's one of the reviews' points that stay as built.

## Rules that must always hold

### Turns
- Different varieties of one species never hold turns on the same day, in one garden or in two
  neighboring ones, unless they were confirmed before a correction that's now waiting for them. The
  same variety may. A turn includes its first day and its last. The only exceptions are those under
  "A clock that was wrong".
- While a steward's correction stands, even one that's waiting, nothing is proposed or confirmed
  that would cross by it, and no turn gains a day on which it would.
- No correction moves, shortens or ends a confirmed turn.
- No turn is granted for a day on which a variety that would cross with it was in flower, in that
  garden or a neighboring one, even if that turn has since been given back.
- The oldest seed goes first. A request is passed over only for a turn that holds its days, or for a
  proposed one whose seed is at least as old. Whoever is passed over is told every turn that they
  clash with.
- A new or moved request goes behind every earlier one of its age, whatever the server's clock says.
- A confirmed turn is never displaced, moved or deleted, however old a later request's seed is. It
  ends only if a grower of that garden gives it back. A steward can list themselves there to do so.
- Only a garden's growers lengthen its turns, and never by more than 21 days past what was confirmed.
- No lengthening takes a day from a proposed request whose seed is older.
- Lengthening only ever makes a turn's last day later. Its first day, garden and variety stay.
- Whenever a turn is given back, everyone who grows in that garden, or did when it was confirmed, is
  mailed, apart from whoever gave it back. The mail names the turn and that person.
- Someone who is disabled, or no longer let in, gets no mail about turns, not even that one.
- Mail about turns isn't given up before it has been tried for 30 days, whatever the relay answers.
  One address that fails doesn't stop anyone else's mail.
- The steward confirms only what the app proposes, and exactly the turns that were on their screen.
- No turn is asked for or confirmed after its first day.
- A clock that was wrong and is now right never stops a season from being confirmed.

### Harvests
- A variety's last harvest is always the latest of its typed year and the harvests that count. Seed
  that failed, crossed or isn't accepted never makes it younger.
- Only a garden's growers or a steward report on its turns. Only a steward accepts or reopens a
  report, and an accepted one doesn't otherwise change.
- No report, acceptance or reopening moves, shortens or ends a confirmed turn.

### Who may see and do what
| | Sees | Does |
|-|-|-|
| A visitor | The sign-in form | Joins |
| A newcomer | Their own name | Waits for a steward to let them in |
| A grower | Every garden, variety, request, turn, report and waiting correction, and the address of their own gardens | Asks for turns in their own gardens, moves or withdraws those requests, lengthens those turns or gives them back, and reports on them |
| A steward | All that, and every garden's address and everyone's email | Records species, varieties, gardens, their growers and their neighbors, and drops waiting corrections. Lets people in, declines requests and confirms seasons. Reports on any turn, and accepts and reopens reports. Is also a grower in any garden that lists them |

## Corrections that wait
- Marking two gardens as close, or changing a variety's species, *waits* if turns that hold their
  days would cross by it. For every request the gardens are close at once, or the variety is of both
  species. The rest of an edit to the variety is saved as usual.
- Each turn that holds it up says which it would cross with, and their growers are mailed once for
  each correction. The other waiting corrections count in that too, so two turns that cross only by
  two corrections hold up both.
- A turn that's given back in flower holds it up through that day.
- It takes effect by itself as soon as nothing holds it up. When that's because a turn has ended,
  it's within moments of midnight, or of the server's next start.
- Until then every grower sees it and those turns, on the calendar and with the gardens and the
  seeds. The map joins two such gardens with a red dashed line. A steward can drop it there, or by
  unticking the garden or choosing the old species again. Nobody is mailed when it's dropped or takes
  effect.
- Turns that are over hold nothing up, but a correction can show that they crossed.
- A variety has at most one correction waiting, and choosing a third species replaces it. Meanwhile
  its name has to be its own in both species.

## Lengthening
- A confirmed turn has a "Still flowering" button for its garden's growers, from its first day through
  its last. They choose a later last day, which takes effect at once, and nobody is mailed.
- They can do it again, up to 21 days in all past the last day that was confirmed, while the turn
  lasts at most 366 days. The button stays when there's no day left to take, and the refusal says why.
- It's refused if an added day would cross with a confirmed turn, or with a proposed request in any
  season whose seed is older. The refusal names the earliest such day, its variety and garden, and
  whether that's confirmed or proposed. If both begin on that day, it names the confirmed one.
- Seed that's as old or newer doesn't stop it, and nor does a request that already clashes. Such a
  request then clashes with it and stays in line, and its growers aren't mailed.
- Only the added days have to be free. So a turn that has crossed, or that holds up a correction, can
  be lengthened if the other turn ends no later than it does.
- It's refused if the turn has changed since the grower saw it.
- It stays one turn, with one report. Everything goes by the new last day, including the mail that
  names it when it's given back.
- Unless it has been given back, its card tells everyone the last day that was confirmed.

## Reports
- A turn is *finished* once its last day has passed, if it was confirmed or given back in flower. For
  one that was given back, the last day is the day on which that happened.
- A finished turn has at most one report, which can be changed or withdrawn until it's accepted. It
  has an optional note of up to 300 characters, and says either that there's no usable seed, or that
  seed was saved: 1 to 100,000 whole grams, harvested between the turn's first day and today.
- A finished turn with no report comes first in its growers' turns. Whoever grows in its garden 60
  days after its last day is mailed once, at that midnight or the server's next start. Turns that had
  finished when a release with reports first started get no reminder, and nor does one whose report
  is withdrawn after that day.
- A steward has one screen with the reports to accept and the finished turns that have none. They
  accept exactly the report that they saw. They can reopen an accepted one wherever it's shown, and
  it then waits again.
- A harvest *counts* if it's accepted, has seed, and its turn hasn't crossed. Its year is that of the
  harvest day. The last harvest is used at once wherever the year or the seed's age is shown or
  decides anything, and requests keep their order of asking.
- Only a steward's typing changes the typed year. The variety's form shows both.
- Every grower can open a variety's reports, with the turn that started last first. Each says whether
  it counts, or why not.
- The list of seeds says "Flowered in", under the last harvest, for a finished turn that has no
  accepted report, and that ended in a later year than that.

## Crossed seed
- A turn has *crossed* if, today or earlier, it shared a day with a turn that would cross with it. Both
  must be confirmed or given back in flower. That goes by the records as they now stand, waiting
  corrections included, even for past years.
- The turn and its report say so wherever they're shown, and name each other turn and the days that
  they've shared so far. It can still be reported and accepted.
- When a correction makes a turn crossed, its garden's growers are mailed, naming both turns. If the
  correction also waits for a turn of theirs, one mail says both. Nobody is mailed when the first
  shared day comes later, when a turn that had already crossed gets another to cross with, or when the
  mark goes because the correction is dropped or undone.

## A clock that was wrong
- Within moments of its being right, a correction that took effect too early waits again, even one
  that was made meanwhile. Nobody is mailed.
- A variety keeps its new species if the old one has been removed, or if turns have since been
  confirmed that would cross in the old one. An earlier release didn't save the old one at all. Its
  turns then cross with no such correction waiting, and if they're in two gardens, those gardens'
  being close is listed as waiting instead.
- After a clock that was behind, a correction that had taken effect can wait again, for turns that
  cross both by it and by another that's waiting.
- Reminders go when they're due. One that went early doesn't go again.
- If an earlier release's clock was ahead, the reminders that it missed before the upgrade don't go.

## Other rules
- Days are those of mainland Portugal.
- Between seeds of one age, whoever asked first goes first. Changing a request's dates counts as
  asking again.
- A season is a calendar year. A turn belongs to the year in which it starts, and may run into the
  next, where it still keeps other varieties away.
- Being neighbors goes both ways, and isn't passed on: a neighbor's neighbor is far enough.
- Two species can't share the first two words of their botanical names, so "Brassica oleracea var.
  acephala" is a variety of "Brassica oleracea" and not a species of its own. A hyphen or other
  punctuation counts as a space, accents make no difference, and "B." stands for any genus with that
  initial.
- Two gardens, or two varieties of one species, can't have names that differ only in case, spaces,
  punctuation or characters that can't be seen. Accents tell them apart, but one that's typed by
  itself counts as an apostrophe.
- Two such names that an earlier release saved both stay, and the rest of each can be edited. A new
  name, or a move to another species, has to meet those rules.
- A variety's typed year can't be in the future.
- A turn starts this year or next, and lasts at most 366 days.
- The form's preview says what would come of saving it, and gives no verdict on a request that would
  be refused.
- A request that clashes stays in line, and is proposed if what's in its way goes. It lapses once its
  first day has passed, and its grower can then move it or withdraw it.
- A garden can have 50 requests waiting, and can't ask twice for one variety on the very same dates.
- A species that has varieties can't be removed, and nor can a variety or a garden that has turns or
  requests on record.
- A season can be confirmed again, for later requests and for those that a turn given back let in.
- A turn can be given back until its last day. From its first day on, it keeps its days up to and
  including that one, and the calendar shows them as given back. Before then it keeps none, and nor
  does one that an earlier release saved as given back.
- A steward can decline a request that isn't confirmed. Its growers see that, and can ask again.
- When a garden has no grower left who is let in and not disabled, the proposal marks its requests,
  for whoever reads it. They keep their place in line. Someone who is invited counts as let in.
- A grower whose request clashes is offered the nearest free dates of the same length, if there are
  any within 60 days that their garden hasn't already asked for with that variety. Taking them
  pushes nobody out.
- A confirmation mails the growers who got a turn by it, those of every request that's passed over in
  that season, and those of any request in another season that clashes with a turn it has just
  confirmed. Each gets one mail, which names every clash of those requests. When there's nothing to
  confirm, nobody is mailed.
- Mail about turns is written when it goes, and leaves out what has ended or lapsed. If it seems more
  than 30 days old, it goes by the day on which it was caused, since the clock may be ahead. A clock
  that's ahead by less can make it leave out too much.
- Mail about turns that an earlier release gave up in its last 30 days is tried again.
- For a turn that an earlier release confirmed, its growers at the upgrade count as those for whom it
  was confirmed.
- Inviting someone again, or letting them in, never lowers their role.
- The page is in Portuguese or English, as the browser prefers or the person chooses. Mail has both.
