# Notes

## Open questions about the spec
None.

## Rules that must always hold
The top of src/main.stet says what enforces each of these, under the same headings and numbers.

### Titles
1. A title passes to the first living, eligible person under its realm's law. It's vacant only while
   there's nobody like that. Under `divided`, siblings share even when the only branch with
   claimants runs through their dead or barred parent.
2. Nobody stands twice in a line of succession, however many ways they're related.
3. Deaths in the same year give the same heirs, in whatever order they're handled.
4. A realm's blood belongs to its founder's descendants, to all of them and to nobody else.
5. I keep my title until I die or renounce it, even if a better heir is born.
6. Once the year in which it was made has ended, a renunciation lasts for good. No house takes back
   more than ten in a year.

### Marriages
7. Only my own house's proposals hold my nobles back. Whether one marries by themselves at a year's
   end never depends on another house's unanswered proposal to them. One for whom my house has a
   proposal open as the year begins to end isn't married off to somebody else unasked, unless that
   proposal is refused or another proposal's wedding ends it first.
8. Nobody is betrothed to two people, or marries anyone else while betrothed. A betrothal ends only
   in its wedding, a death, or one of its own houses paying the forfeit.
9. Prestige never falls below 0, and no house loses any except by breaking its own betrothal.
10. The list of matches names exactly those to whom I could propose, and the list of proposals has
    exactly those that I could withdraw or decline.

### Years
11. A year passes once. It doesn't end early unless I'm ready, and a crash neither repeats it nor
    loses my orders.
12. A year can always end, whatever anyone has ordered and whoever has left.
13. The same seed and the same orders give the same history.

### Players and games
14. Nobody else gives orders for my house, which includes taking back my noble's renunciation.
15. Nobody outside my game sees it. No reply, not even a list of matches, gives away a drawn seed
    before the game is over, or an open proposal between two other houses.
16. I can always leave a game, whatever anyone has done in it. It's deleted when its last player
    leaves, and never while anyone is in it. Its chronicle can't be read from then on, and is
    cleared in the background.
17. No new game has a name that can't be seen, or two realms or lands with the same name.

## Other rules that a player would notice

### Games and years
- Games begin in 1200. Each house starts with its dead founder's three children and six
  grandchildren, and the law picks the first holders.
- A seed that the host chose is shown to every player.
- If the host leaves, the next to have joined is host.
- A house whose player leaves becomes unplayed, and its proposals stay open.
- An unplayed house never names a guardian or renounces.
- An order counts for the year that's open when it's saved.
- A year that ends early, or over an hour late, is followed by a full 24 hours. Days on which the
  server was down aren't made up.
- Houses that tie share the win. A finished game shows the year after its last.

### Titles
- One person may hold titles in any number of realms.
- When a vacant title returns to its last holder, the `succession` entry names only them.
- A claimant's relation to the holder is named by the route of their claim. So a half-sister through
  a parent who isn't of the blood may be shown as a cousin.

### Marriages
- A suitor has one open proposal at a time. It lapses at the end of the following year, or once
  either of the couple dies, marries or is betrothed. A lapse has no chronicle entry, but an
  unplayed house's refusal has one.
- An unplayed house hears suitors that it raised first, and the rest by lot. If it accepts a
  proposal for a noble whom its former player had proposed to someone else, the noble's own proposal
  lapses unanswered.
- An unplayed house's single nobles may marry by themselves from the age of 21 to 40. The spouse may
  be a noble of another unplayed house, or else is gentry, who have no house or claims.
- A noble who is held back doesn't marry by themselves, and isn't picked as anyone's spouse. A
  proposal holds back its suitor, even after their player has left, and its partner only when both
  are of one house. If it lapses as a year ends, because its partner marries by themselves or
  through someone else's betrothal, it still holds them back through that year's end.
- Betrothed couples who are due in the same year marry in the order in which they were betrothed.
- A betrothal that a death ends has one entry, even if both die. It comes after all of the year's
  deaths, and before the titles pass.
- A betrothal may be made though its wedding would fall after the game's last year, and a finished
  game shows it.
- The widowed may marry again. There's no divorce.

### Births, deaths and guardians
- Wives under 45 have children, less often the more that they have. A house of under 9 has them
  twice as often, and one of 30 has none.
- A child may be given a dead relative's name. So a line's reasons and routes name the dead with
  their years, as in "Hugh Sable (1122-1200)".
- About one year in 20 has a plague. Nobody outlives 90.
- A guardian's house isn't asked, since it can only gain. A ward whose guardian dies starts their
  four years again with the next.
