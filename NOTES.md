# Notes

## Open questions about the spec
None.

## Rules that must always hold
1. A title passes to the first living, eligible person under its realm's law. It falls vacant only
   if there's nobody like that. Under `divided`, siblings share even when the only branch with
   claimants runs through their dead or barred parent.
2. Nobody stands twice in a line of succession, however many ways they're related.
3. Deaths in the same year give the same heirs, in whatever order they're handled.
4. I keep my title until I die or renounce it.
5. Nobody else gives orders for my house, and nobody outside my game sees it.
6. A year passes once. It doesn't end early unless I'm ready, and a crash neither repeats it nor
   loses my orders.
7. The same seed and the same orders give the same history.
8. A year can always end, whatever anyone has ordered and whoever has left.
9. Nobody is shown a drawn seed before the game is over, or an open proposal between two other
   houses.
10. A realm's blood belongs to its founder's descendants, to all of them and to nobody else.
11. A game isn't deleted while anyone is in it.
12. Whether one of my nobles marries by themselves at a year's end never depends on another house's
    unanswered proposal to them.
13. A noble for whom my own house has a proposal open as the year begins to end isn't married off to
    somebody else unasked, unless that proposal is refused or another proposal's wedding ends it
    first.
14. Nobody is betrothed to two people, or marries anyone else while betrothed. A betrothal ends only
    in its wedding, a death, or one of its own houses paying the forfeit.
15. Prestige never falls below 0, and no house loses any except by breaking its own betrothal.
16. The list of matches names exactly those to whom I could propose, and gives away nothing that's
    hidden from me.
17. Only my house can take back my noble's renunciation.
18. Once the year in which it was made has ended, a renunciation lasts for good.
19. I can always leave a game, whatever anyone has done in it.
20. No house takes back more than ten renunciations in a year.

## Other rules that a player would notice
- A seed that the host chose is shown to every player. A drawn one is hidden until the game is over.
- A name's invisible characters count toward its limit of 40, and marks of text direction are refused.
- Games begin in 1200. Each house starts with its dead founder's three children and six
  grandchildren, and the law picks the first holders.
- Houses that tie share the win. A finished game shows the year after its last.
- A year that ends early, or over an hour late, is followed by a full 24 hours. Days on which the
  server was down aren't made up.
- An order counts for the year that's open when it's saved.
- A better heir who is born later doesn't unseat a holder. A vacant title is filled as soon as
  someone becomes eligible.
- A noble who takes back a renunciation gains the realm's vacant titles, if they're eligible, even
  ones that they never held. A title that has passed them by in the meantime stays with its holder.
- When a vacant title returns to its last holder, the `succession` entry names only them.
- A child may be given a dead relative's name. So a line's reasons and routes name the dead with
  their years, as in "Hugh Sable (1122-1200)".
- A claimant's relation to the holder is named by the route of their claim. So a half-sister through
  a parent who isn't of the blood may be shown as a cousin.
- One person may hold titles in any number of realms.
- A suitor has one open proposal at a time. It lapses at the end of the following year, or once
  either of the couple dies, marries or is betrothed. Only the two houses see it, but an unplayed
  house's refusal is in the chronicle.
- An unplayed house hears suitors that it raised first, and the rest by lot. It never names a
  guardian or renounces.
- A single noble whom no proposal or betrothal holds back may marry by themselves, up to the age of
  40. In a played house that starts at 26, and the spouse is gentry, with no house or claims. In an
  unplayed one it starts at 21, and the spouse may be a noble of another unplayed house who isn't
  held back.
- A proposal holds back its suitor, even after their player has left, and its partner only when both
  are of one house.
- If its partner marries by themselves, a proposal lapses with no chronicle entry. Its suitor doesn't
  marry by themselves, and isn't picked as anyone's spouse, at that same year's end.
- A noble whose proposal lapses through someone else's betrothal, as a year ends, stays single
  through that year's end.
- Betrothed couples who are due in the same year marry in the order in which they were betrothed.
- A betrothal that a death ends has one entry, even if both die. It comes after all of the year's
  deaths, and before the titles pass.
- A betrothal may be made though its wedding would fall after the game's last year, and a finished
  game still shows it.
- The widowed may marry again. There's no divorce.
- A guardian's house isn't asked, since it can only gain. A ward whose guardian dies starts their
  four years again with the next.
- Wives under 45 have children, less often the more that they have. A house of under 9 has them twice
  as often, and one of 30 has none.
- About one year in 20 has a plague. Nobody outlives 90.
- A house whose player leaves becomes unplayed, and its proposals stay open. If it then accepts
  another proposal for one of its suitors, that suitor's own proposal lapses unanswered.
- If the host leaves, the next to have joined is host. A game is deleted when its last player leaves.
  Its chronicle can't be read from then on, and is cleared in the background.
