# Notes

## Open questions about the spec
- **Does the colony ever really leave?** The spec asks for "the chance of abandoning the hive". The library rolls no dice: it follows the colony that stays, and works out the chance that it would have left. So two harvest plans differ only by the plans, and never by luck.
- **May a beekeeper cut a comb that holds young?** The spec only says that it's never recommended. The library takes the safer reading, and refuses that harvest too.
- **Whose numbers are right?** The spec gives none. The default rates and the sample flowering notes are plausible guesses for East African bees in top-bar hives, and haven't been checked against real hives.

## Rules that must always hold
1. **No bee from nowhere.** Every adult was an egg, a larva and a pupa for the full time of each, or came with the starting colony.
2. **One thing to a cell.** A cell holds young, pollen, honey or nothing, so a comb never holds more than it has cells for.
3. **The young are never harvested.** A comb with even one egg in it is never called ripe, recommended or cut.
4. **What I asked to leave is left.** Following the advice never takes the stores below the amount that I named.
5. **No food from nowhere.** All honey and pollen was there at the start or came from flowers, and all that goes is accounted for.
6. **Cut wax is paid for.** Rebuilding a comb costs the bees the honey that I was told it would.
7. **No risk without a warning.** If the colony might leave today, I'm shown a sign, and less honey never makes it look safer.

## Other rules
