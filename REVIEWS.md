# Reviews

## 2027-01-08, at 78521e4
**No bug found.** These were tried over HTTP, on the built server:
- 80 random games of 70 years under mixed laws, and one of 200 years with 8 players and 40 titles.
  They used every order but withdrawing or declining a proposal. Lines, heirs, wedding years and the
  answers to taking back all matched a separate model. No request got a 5xx or took over 20 ms.
- Taking back as a stranger, as a rival, with a repeated idempotency key, 16 times at once, and in a
  race with the year's end.
- Killing the server in the middle of orders, and starting it after a deadline. Nothing that had been
  confirmed was lost, and just one year passed.
- Games saved by the first release and by the last one without taking back. They opened unchanged
  and played to the end, and their renunciations got `too_late`.
- Odd names, misspelled fields, ids at their limits, another game's cursor, and README.md's example.
- Deleting an account that was in 20 games of 200 years, half of them waiting only for that player.
- A journal cut in half. The store starts from its last whole change, and logs that it dropped bytes.

### For the owner to decide
README.md or NOTES.md names each of these. The examples have seed 1 and three `eldest` realms.
1. **One wrong id can still cost a crown.** In 1200, Ann renounces realm 0 for Tristan (2), its
   ruler. Aldous (4) inherits, and taking back 2/0 at once gets 409 `too_late`. So Tristan is barred
   for good, and if the heir had been a rival's, her house would have lost the crown. The ticket is
   about such mistakes. Should he get back the crown or his place in line, or should an abdication
   have to be confirmed?
2. **A house can get around its realm's law, for only the old ruler's claim.** Aldous (4), Ivo (5)
   and then Tristan (2) renounce, and both sons take it back. Tristan's sister Emma (6) has the
   crown, and both sons have their claims. It defeats `divided` too, which NOTES.md doesn't mention.
   With three divided lands, Tristan's abdication gives Aldous the crown and Ivo a duchy. If Ivo
   renounces first and takes it back afterward, Aldous gets both.
3. **One player can flood the chronicle for everyone.** Two minutes of renouncing and taking back
   added 90,000 entries to one year, which is 180 pages of the largest size. Nobody can filter them
   out, or remove that player. The server stayed quick, and its data grew to 20 MB. Should a noble
   have only a few take-backs a year?
