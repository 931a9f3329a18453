# Reviews

## 9 January 2027, of ce93230

### What was tried
- **The built server:** calls by a visitor, a newcomer, a neighbor and a steward. A lengthening sent
  twice, to impossible days, and eight at once with a confirmation. A kill and a restart, a second
  ADMIN_EMAIL, and a relay that refuses or defers one address, which held up nobody else's mail.
  With 60 gardens, 200 varieties and 3,000 requests, the slowest call that was timed took 0.8 s.
- **The page, in scenes:** forms left open while the turn, report, variety or garden changed, a
  confirmation left open over midnight, a double click on Accept, a reload in the middle of typing,
  odd addresses and dates, grams as each language writes them, and screens at 360 px.
- **The rules:** odd spellings, two corrections that meet, and the gaps that README.md and NOTES.md name.

It found two bugs, both about names, and none in lengthening, the proposal or access. Upgrading from
an earlier release wasn't tried.

### Bugs
**1. A hyphen lets a species be listed twice, and its varieties then flower together.**
- *Input:* "Brassica oleracea" is listed, with Penca. The steward adds the species "Brassica
  oleracea-acephala", and the variety Frisada under it. Ana asks for Penca and for Frisada, both in
  Eira on 1-30 April, and the steward confirms the season.
- *Right answer:* the species is refused as already listed, as "Brassica oleracea/galega" and
  "Brassica rapa -nabo" are. NOTES.md says that two species can't share their first two words, and
  that punctuation makes no difference. SPEC.md says that two varieties of one species never overlap
  in one garden.
- *What it did:* it accepted the species and confirmed both turns, with no clash or warning. It also
  accepted "Brassica oleracea- couve", "Brassica-oleracea" and "-Brassica rapa" beside the plain
  names, and "Opuntia ficus indica" beside "Opuntia ficus-indica".

**2. One space lets a garden or a variety be listed twice.**
- *Input:* the steward adds the gardens "Horta de S. João" and "Horta de S.João". Their grower asks for
  Penca in one and Galega in the other, both on 1-30 April, and the steward confirms the season.
- *Right answer:* the second name is refused. NOTES.md says that two gardens, or two varieties of one
  species, can't have names that differ only in spacing.
- *What it did:* it accepted both as gardens that are far apart, and confirmed both turns. It also
  accepted "Horta2" beside "Horta 2", and "Couve - galega" beside "Couve-galega", both as gardens and
  as varieties of one species.

### For the owner to decide
Each of these is as README.md or NOTES.md says, and each could hurt someone.

1. **Newer seed can take an older seed's days by lengthening, and nobody is mailed.** Galega (2024) in
   Eira is confirmed for 1-30 March, and Rui's Penca (2019) in Lameiro is proposed for 5-30 April. On
   1 March, its first day, Ana lengthened Galega to 20 April. Penca then clashed, the steward had nothing
   to confirm, and it lapsed on 6 April. Rui got no mail at any point. (NOTES.md, question 2.)
2. **A crop that flowers past its last day isn't on record.** Penca's turn ended on 30 April, and on
   1 May Ana had no way to say that it was still flowering. Galega was confirmed next door from that
   day, and its harvest counted. The same goes when a lengthening is refused for crossing. (NOTES.md,
   question 1.)
3. **Changing which gardens are close rewrites past years.** Penca's accepted 2027 harvest stopped
   counting when Eira and Lameiro were marked as close in July, so it went back to 2019. Unticking
   them made it 2027 again, and removed the warning that it had crossed, with no mail. One click
   does that, and nothing asks first.
4. **A near miss in a species' name isn't questioned.** "Brassica olracea", "Br. oleracea" and
   "Brassica" were each accepted beside "Brassica oleracea", as a species of their own. So were
   "Olho d'Água" and "Olho d’Água" as two gardens, which differ only in how a keyboard writes the
   apostrophe.
5. **Swapping two varieties' species tells their growers that they've crossed, though they haven't.**
   Penca (cabbage) and Nabo (turnip) were in flower side by side. The steward made Penca a turnip, and
   then Nabo a cabbage. They're of different species both before and after, but each correction held
   up the other. Ana was mailed that her turn had crossed, and after the second correction that it
   still would. The mark stayed until the turns ended, and then went with no mail. A grower could pull
   a good crop meanwhile.

## 9 January 2027, a second review, of 11c2a54

The code is the same as above, so those two bugs still stand. This review looked where that one didn't.

### What was tried
- **Upgrades:** data from each of the three earlier releases, and through all of them in turn. Turns,
  addresses, sessions and a waiting correction survived. So did queued mail, which was followed from
  the first two.
- **Mail and time:** a deferred mail's retry, a full mailbox, outages from 15 minutes to 80 hours,
  accented addresses, control characters in names, and a clock that's wrong and then put right.
- **Accounts:** stewards who demote or disable each other at once, a restart after the first steward is
  disabled, a second invitation, Back after signing out, and what the server's HTML gives each role.
- **The built page in Chromium:** double clicks and taps, lists that move under the pointer, dialogs
  inside dialogs, distant time zones, and long Portuguese names at 360 and 800 px. With 150 gardens,
  300 varieties and 900 requests, the slowest screen took 4 s on a processor slowed four times.

It found four bugs. None lets crossing turns be confirmed, or shows anyone what isn't theirs. Backups
and `stet deploy docker` weren't tried, since the tools for them weren't installed.

### Bugs
**1. The mail that a turn has been given back is dropped for good if it can't go in time.**
- *Input:* Ana's Penca in Eira, 1-30 April, is confirmed. On 1 March the steward takes her place in
  Eira and gives the turn back, while the relay is down. The relay is back 80 hours later, and Galega
  is then confirmed for Rui next door on 1-30 April.
- *Right answer:* Ana is mailed once mail works again, which is four weeks before her crop flowers.
  NOTES.md says that this must always hold, except for someone who is disabled or no longer let in.
  Without it she lets Penca flower beside Galega.
- *What it did:* Rui was mailed, and Ana never was, even after a restart. Only the server's log said
  so. After an outage of 48 hours she did get it. On the built server, a single answer of "552 5.2.2
  Mailbox full" also made it give up on such a mail, after one try.

**2. Someone who is passed over isn't mailed if the mail is held up past their request's first day.**
- *Input:* Ana asks for Penca in Eira on 1-30 March, and Rui for Galega next door from 1 March to 30
  April. The steward confirms at 23:50 on 1 March, the last day that the proposal allows. The relay is
  down for 15 minutes.
- *Right answer:* both are mailed. NOTES.md says that a confirmation mails the growers of every request
  that's passed over in that season, and names every clash. Rui's crop is due to be in flower already.
- *What it did:* Ana got her "Confirmed" mail, and Rui got nothing. With the same outage an hour
  earlier, he got "Not granted" and the clash.

**3. After the server's clock has once been ahead, no season can be confirmed, and reminders stop.**
- *Input:* Penca in Eira, 1-30 April, and Galega in Lameiro, 15 April to 15 May, are confirmed. On 1 March
  2027 the steward marks the gardens as close, which waits. The clock reads 1 March 2028 for a few
  seconds, and is put right. Ana asks for Nabo, a turnip, on 1-30 June, and the steward confirms.
- *Right answer:* Nabo is confirmed, since it's proposed and clashes with nothing. The correction is
  still shown as waiting, since README.md says that two held turns would cross only by one that is.
  If nobody reports on Nabo, Ana is reminded 60 days after its last day, as NOTES.md says.
- *What it did:* the correction was no longer listed. Confirming got a 500, and the page said only
  "Something went wrong." It worked once the steward had unticked the gardens and ticked them again,
  which nothing suggests. Ana had had no reminder by 16 September, though with a true clock she had.

**4. On a phone, a steward can't read who has been invited or disabled.**
- *Input:* the steward invites Rosa Lopes, rosa.lopes@example.com, disables Ana, and opens People in
  Portuguese at 360 px.
- *Right answer:* each name and address can be read. People choose their own names, so only the address
  tells two apart, or shows that an invitation was mistyped.
- *What it did:* the names were broken over lines as "Ros / a / Lop / es" and "An / a", and the addresses
  were cut to "ro…" and "a…". At 390 px they were "rosa.lo…" and "ana@…".

### For the owner to decide
No rule forbids these, but each could hurt someone.

1. **A press can land on the next report or newcomer.** A report was accepted elsewhere, the list moved
   up, and a click 0.1 s later accepted the next one, with no question or notice. A double click is
   ignored, but a second tap after half a second also accepted the next report. Two separate clicks on
   "Let Zeca in" let in the stranger below him too.
2. **Whoever gives a turn back chooses the name in the mail.** The steward renamed themselves "Rui",
   gave back a turn of Ana's and Rui's, and took their old name again. Both mails said "By: Rui".
3. **A harvest day can be years after the turn.** Penca flowered in April 2027, and was reported on 1
   February 2030 as harvested that day. Once accepted, its seed counted as from 2030, with no warning.
4. **A typed year outlives crossed seed.** The steward accepted Penca's 2027 harvest, and typed 2027
   too. A correction then made that turn crossed. Penca stayed 2027, so its 2019 seed was passed over
   for Galega's of 2024. README.md says to retype the year, but the app doesn't.
5. **A request can end with no mail at all.** One of Ana's was declined. Another, made after the season
   was confirmed, clashed and then lapsed. She was mailed about neither.
6. **An invitation that's never taken up counts as a grower for good.** Eira's only grower was an address
   whose invitation had expired seven weeks before. Eira wasn't marked as having no grower, and that
   address, which may be a mistyped one, was mailed the turn's garden and dates.
