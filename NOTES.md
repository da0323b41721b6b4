# Notes

## Open questions about the spec
- **Whose family does a player guide?** The ruling house of one realm. Houses that nobody takes are
  run by the service.
- **How is the game won?** By prestige, which titles earn each year, once the host's number of years
  has passed.
- **If lands are divided, who is "first"?** Each land is a title with its own line of succession, and
  a different sibling's branch heads each line.
- **Can a year be shorter than a day?** Only when every player has said that they're ready.

## Rules that must always hold
1. A title passes to the first living, eligible person under its realm's law. It falls vacant only
   if there's nobody like that.
2. Nobody stands twice in a line of succession, however many ways they're related.
3. Deaths in the same year give the same heirs, in whatever order they're handled.
4. I keep my title until I die or renounce it.
5. Nobody else gives orders for my house, and nobody outside my game sees it.
6. A year passes once. It doesn't end early unless I'm ready, and a crash neither repeats it nor
   loses my orders.
7. The same seed and the same orders give the same history.
