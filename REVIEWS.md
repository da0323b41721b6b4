# Reviews

The owner has since settled questions 1 to 4 below. The first two stay as they were. Take-backs now
have a limit, a lone branch's lands are divided, and a flooded game can be left.

## 2027-01-08, at 78521e4
**No bug found.** These were tried over HTTP, on the built server:
- 80 random games of 70 years under mixed laws, and one of 200 years with 8 players and 40 titles.
  They used every order but withdrawing or declining a proposal. Lines, heirs, wedding years and the
  answers to taking back all matched a separate model. No request got a 5xx or took over 20 ms.
- Taking back as a stranger, as a rival, with a repeated idempotency key, 16 times at once, and in a
  race with the year's end.
- Killing the server in the middle of orders, and starting it after a deadline. Nothing that had been
  confirmed was lost, and just one year passed.
- Games saved by the first release and by the last one without taking back. They opened unchanged
  and played to the end, and their renunciations got `too_late`.
- Odd names, misspelled fields, ids at their limits, another game's cursor, and README.md's example.
- Deleting an account that was in 20 games of 200 years, half of them waiting only for that player.
- A journal cut in half. The store starts from its last whole change, and logs that it dropped bytes.

### For the owner to decide
README.md or NOTES.md names each of these. The examples have seed 1 and three `eldest` realms.
1. **One wrong id can still cost a crown.** In 1200, Ann renounces realm 0 for Tristan (2), its
   ruler. Aldous (4) inherits, and taking back 2/0 at once gets 409 `too_late`. So Tristan is barred
   for good, and if the heir had been a rival's, her house would have lost the crown. The ticket is
   about such mistakes. Should he get back the crown or his place in line, or should an abdication
   have to be confirmed?
2. **A house can get around its realm's law, for only the old ruler's claim.** Aldous (4), Ivo (5)
   and then Tristan (2) renounce, and both sons take it back. Tristan's sister Emma (6) has the
   crown, and both sons have their claims. It defeats `divided` too, which NOTES.md doesn't mention.
   With three divided lands, Tristan's abdication gives Aldous the crown and Ivo a duchy. If Ivo
   renounces first and takes it back afterward, Aldous gets both.
3. **One player can flood the chronicle for everyone.** Two minutes of renouncing and taking back
   added 90,000 entries to one year, which is 180 pages of the largest size. Nobody can filter them
   out, or remove that player. The server stayed quick, and its data grew to 20 MB. Should a noble
   have only a few take-backs a year?

## 2027-01-08, at 5346fba
**One bug found,** and it takes a mischievous player. This review looked where the last one didn't.

### Bug: a rival can leave you in a game that you can't get out of
- **Input.** Ann hosts with seed 1 and three `eldest` realms, Bo joins as house 1, and Ann starts.
  For each of persons 18, 19, 20 and 22, Bo renounces realm 1 and takes it back 40,000 times. That's
  320,000 entries, and took three minutes. Bo leaves, and gets 204. Ann then sends
  `DELETE /games/:id/players/me`.
- **Right answer.** 204, and the game is gone. NOTES.md says that a game is deleted when its last
  player leaves, and leaving is the only way to free one of a member's 20 places.
- **What it did.** 422 `over_cpu`, "nothing was saved, so ask for less at once", though there's
  nothing less to ask for. She got that on every retry, on an idle server, after a restart, and once
  the game was over. So it keeps one of her 20 places, and only deleting her account got her out.
  Each try also held up another game's order for about 1.4 s, where it otherwise takes 2 ms.
- **Size.** It began at about 200,000 entries here, and may begin sooner on a slower machine. The
  longest game below had 4,651, and was left in 20 ms. So only the flood in question 3 above gets
  there, but that does more harm than README.md admits.

### Tried, with no fault
- 60 random games of 60 to 160 years, with players leaving, and proposals withdrawn and declined. A
  separate model checked each year's prestige, who was raised by whom, who sees which proposal and
  when it lapses, the lists of matches, unplayed houses' answers, and who marries by themselves.
- The relation, route and reason of 260,000 places in lines, against the family trees.
- A twin of each of those games, with the same orders. The chronicles matched, through 29 kills.
- 200 years of 8 houses that intermarried until everyone had all 8 realms' blood. No request took
  over 25 ms.
- The lobby: a host who leaves and comes back, a full game, and a deleted account's name taken again.
- Races: accepting against withdrawing and against a rival suitor, joining while the account is
  deleted, with a kill just after, and creating 16 games at once near the limit of 20.
- A second server on the same data, directly and through a link, which refuses to start. A write
  that the disk refuses gets 507, and loses nothing.
- Years that end by the clock, in a throwaway build whose years last a second. Through 21 kills, 20
  games of 100 years had the same chronicles as on the real build with everyone ready.

### For the owner to decide
4. **`divided` lands aren't always divided among siblings.** Take seed 40 and three realms with
   `{"order": "eldest", "lands": "divided"}` and four lands each, and give no orders. Hedwig Ravenel
   (20) holds two duchies, and her only living descendants are her dead son's children, Ida (47),
   Lambert (58) and Clemence (68). She dies as 1212 ends, and Ida gets both. The three count as one
   branch, which fits README.md, but SPEC.md says "lands divided among siblings". It happened in 2 of
   60 such games. Where there's only one branch, should its own children share the titles?
