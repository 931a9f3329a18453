# Reviews

## 9 January 2027, of ce93230

### What was tried
- **The built server:** calls by a visitor, a newcomer, a neighbor and a steward. A lengthening sent
  twice, to impossible days, and eight at once with a confirmation. A kill and a restart, a second
  ADMIN_EMAIL, and a relay that refuses or defers one address, which held up nobody else's mail.
  With 60 gardens, 200 varieties and 3,000 requests, the slowest call that was timed took 0.8 s.
- **The page, in scenes:** forms left open while the turn, report, variety or garden changed, a
  confirmation left open over midnight, a double click on Accept, a reload in the middle of typing,
  odd addresses and dates, grams as each language writes them, and screens at 360 px.
- **The rules:** odd spellings, two corrections that meet, and the gaps that README.md and NOTES.md name.

It found two bugs, both about names, and none in lengthening, the proposal or access. Upgrading from
an earlier release wasn't tried.

### Bugs
**1. A hyphen lets a species be listed twice, and its varieties then flower together.**
- *Input:* "Brassica oleracea" is listed, with Penca. The steward adds the species "Brassica
  oleracea-acephala", and the variety Frisada under it. Ana asks for Penca and for Frisada, both in
  Eira on 1-30 April, and the steward confirms the season.
- *Right answer:* the species is refused as already listed, as "Brassica oleracea/galega" and
  "Brassica rapa -nabo" are. NOTES.md says that two species can't share their first two words, and
  that punctuation makes no difference. SPEC.md says that two varieties of one species never overlap
  in one garden.
- *What it did:* it accepted the species and confirmed both turns, with no clash or warning. It also
  accepted "Brassica oleracea- couve", "Brassica-oleracea" and "-Brassica rapa" beside the plain
  names, and "Opuntia ficus indica" beside "Opuntia ficus-indica".

**2. One space lets a garden or a variety be listed twice.**
- *Input:* the steward adds the gardens "Horta de S. João" and "Horta de S.João". Their grower asks for
  Penca in one and Galega in the other, both on 1-30 April, and the steward confirms the season.
- *Right answer:* the second name is refused. NOTES.md says that two gardens, or two varieties of one
  species, can't have names that differ only in spacing.
- *What it did:* it accepted both as gardens that are far apart, and confirmed both turns. It also
  accepted "Horta2" beside "Horta 2", and "Couve - galega" beside "Couve-galega", both as gardens and
  as varieties of one species.

### For the owner to decide
Each of these is as README.md or NOTES.md says, and each could hurt someone.

1. **Newer seed can take an older seed's days by lengthening, and nobody is mailed.** Galega (2024) in
   Eira is confirmed for 1-30 March, and Rui's Penca (2019) in Lameiro is proposed for 5-30 April. On
   1 March, its first day, Ana lengthened Galega to 20 April. Penca then clashed, the steward had nothing
   to confirm, and it lapsed on 6 April. Rui got no mail at any point. (NOTES.md, question 2.)
2. **A crop that flowers past its last day isn't on record.** Penca's turn ended on 30 April, and on
   1 May Ana had no way to say that it was still flowering. Galega was confirmed next door from that
   day, and its harvest counted. The same goes when a lengthening is refused for crossing. (NOTES.md,
   question 1.)
3. **Changing which gardens are close rewrites past years.** Penca's accepted 2027 harvest stopped
   counting when Eira and Lameiro were marked as close in July, so it went back to 2019. Unticking
   them made it 2027 again, and removed the warning that it had crossed, with no mail. One click
   does that, and nothing asks first.
4. **A near miss in a species' name isn't questioned.** "Brassica olracea", "Br. oleracea" and
   "Brassica" were each accepted beside "Brassica oleracea", as a species of their own. So were
   "Olho d'Água" and "Olho d’Água" as two gardens, which differ only in how a keyboard writes the
   apostrophe.
5. **Swapping two varieties' species tells their growers that they've crossed, though they haven't.**
   Penca (cabbage) and Nabo (turnip) were in flower side by side. The steward made Penca a turnip, and
   then Nabo a cabbage. They're of different species both before and after, but each correction held
   up the other. Ana was mailed that her turn had crossed, and after the second correction that it
   still would. The mark stayed until the turns ended, and then went with no mail. A grower could pull
   a good crop meanwhile.
