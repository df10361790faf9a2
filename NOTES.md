# Notes

## Rules that must always hold
1. **No bee from nowhere.** Every adult was an egg, a larva and a pupa for the full time of each, or came with the starting colony, as an adult or as one of its young.
2. **One thing to a cell.** A cell holds young, pollen, honey or nothing, so a comb never holds more than it has cells for.
3. **The young are never harvested.** A comb with even one egg in it is never called ripe, recommended or cut. A harvest that names one is refused.
4. **What I asked to leave is left.** Following the advice never takes the stores below the amount that I named.
5. **No food from nowhere.** All honey and pollen was there at the start or came from flowers, and all that goes is accounted for.
6. **Cut wax is paid for.** Rebuilding a comb costs the bees the honey that I was told it would.
7. **No risk without a warning.** If the colony might leave today, I'm shown a sign, and less honey never makes it look safer. That compares one day's chance for two colonies that differ only in their honey. It stops where the honey's room changes the day (README.md has an example), and doesn't compare two harvests, or the risks of two trials.
8. **No flowers that nobody saw.** When notes are pooled, a plant is never in flower on a day that none of its notes covers.
9. **Pooling adds no forage.** On no day does a plant offer more honey or pollen than the largest peak in its notes.
10. **The recommendation is safe.** If I leave the recommended amount, or any larger one that was tried, my risk is within my limit in every future that I named.
11. **The figures are lived.** Each figure in a recommendation is what I'd get by living those days and making those harvests.
12. **A lean spell only takes away.** It never adds forage, and changes nothing before it begins.
13. **No death of old age without a warning.** If adults live two days or more, and old age alone empties the hive, then the day before showed "dwindling".
14. **README.md can be followed.** From a fresh checkout, its commands work as they're shown.
15. **The young that I gave.** A colony starts with just the eggs, larvae and pupae that I gave. If I give none, its combs hold no young, and nothing else depends on those three numbers.
16. **No early emergence.** None of the starting young emerges before it has lived the rest of its days as young.
17. **No spell is cut short.** A recommendation's risks cover every day of each spell that I named, and a year from its last morning.
18. **Any order of notes.** The order of the notes never changes a figure.
19. **No queens in a famine.** A colony never shows queen cells or swarms on a day when it starves.

## Other rules
- No dice are rolled. The library follows the colony that stays, and works out the chance that it would have left. So two harvest plans differ only by the plans, and never by luck.
- The default rates and the sample notes are guesses for East African bees in top-bar hives, and README.md has to say so.
- Queens and drones aren't counted apart from the other adults. A new queen is one of the colony's eggs, and takes as long to grow as a worker. A queen never fails.
- A starting colony's adults are spread evenly over the ages, and the young of each stage over that stage's days, with any odd ones among the youngest. Those are their ages on the evening before the first day, so the oldest pupae emerge on that day.
- The starting young go into the starting combs from the entrance backward, oldest first, before the food does. From then on they're like any other young, so larvae that the colony can't feed or nurse die on the first day.
- A start is refused if its young, or its food beside them, don't fit in its combs. None is dropped, and no comb is added.
- A cell holds 330 mg of honey or 230 mg of pollen.
- The queen lays from the entrance backward, pollen goes beside the young, and honey goes at the back. Food that finds no cell is reported as wasted.
- Nursing comes before other jobs. Any adult can do any job, whatever its age.
- Pollen gets up to a third of the foragers, however hungry the colony is. With `forager_honey_mg: 12`, 8,000 bees in a strong flow all eat if no pollen is on offer, and a fifth starve on the first day if plenty is.
- The queen lays no more than the colony could nurse, feed as larvae and keep as adults, so a colony with more honey comes through a dearth stronger.
- Comb is built only when empty cells are short, and only from the day's spare nectar. So a comb that's cut in a dearth waits for the next flow. No more bees build than the rest can fetch nectar for. Any new comb counts toward replacing what was cut.
- Adults eat first. A bee or larva that goes unfed dies that day, the oldest adults and the youngest larvae first. All the young die with the last adult.
- A comb is ripe when it has no young, and sealed honey fills `ripe_percent` of its cells. Pollen in the rest doesn't matter.
- Combs are cut whole. Advice works forward from the back of the hive, and doesn't search for the set that comes nearest the amount to leave. An unripe comb may be cut by naming its bar, and a bar that's named twice is cut once.
- Where a plan has several visits on one day, the one that leaves least is made first, so the others cut nothing.
- A strong colony in a crowded hive raises queens while nectar is to spare, and swarms when their cells are capped. No nectar is to spare on a day when there isn't enough honey to feed every adult and larva. Making room, a day with no nectar to spare or the death of any young calls the swarm off. After a swarm, no eggs are laid until the new queen has emerged and mated, which hunger doesn't hurry or delay, and the colony may then swarm again.
- A swarm takes `swarm_percent` of the adults of each age, rounded down, and 30 mg of honey for each. A colony for which that comes to no bees is too weak to swarm.
- The chance of departure comes from low stores and from recent cuts. Pests, heat, rain and fire aren't modelled. A colony with no adults counts as gone for certain.
- Stores are low when they wouldn't feed the colony for `reserve_days`, even if each of those days brought today's surplus of nectar. Having no eggs or larvae doubles the risk from that.
- That surplus counts even if the bees have no room to store it. With the sample notes, 8,000 bees that move into a one-bar hive on day 80 have less than a day's honey from day 94 to day 159, and show no sign and no risk. Three quarters of them starve on days 171 to 173.
- On a day when there isn't enough honey to feed every adult and larva, the chance from hunger is at its greatest: twice `hunger_leaving_ppm`, whatever the brood and the flow. The sign is `low_stores`.
- A day shows "dwindling" just when it ends with at least one adult, and every adult's age is at least half of `adult_days`. An adult's age is 0 on the day it emerges. The sign comes after the day's others, and adds nothing to the chance of departure. An empty hive shows only that it has no bees.
- A lean spell begins the next time its first day comes, today included, and runs through its last day, once. So one whose first day was yesterday is a year off. It may cross the new year, and lasts one day if its first and last days are equal.
- On a spell's days, the honey and the pollen on offer are each its percent of the calendar's total, rounded down to a milligram. The bees get no forewarning, and follow their usual rules.
- A recommendation takes 1 to 12 harvest days, a limit on the risk, up to four spells, a step of at least 1 mg and a largest amount. It tries 0, one step, two steps and so on, not beyond the largest, and refuses more than 101 amounts. Asking changes nothing in the hive.
- Each amount is tried in the ordinary future, and in each spell by itself. Each harvest day is visited once, the next time it comes, today included, and the advised combs are cut. The days' order and repeats don't matter, though repeats count toward the 12. The colony is followed for 365 days from the morning of the last visit, or of any spell's last day, whichever is latest. Every future is followed for those same days, with or without a harvest, and risk counts from today.
- An amount is safe if its risk is at or under the limit in every future. The least amount that's safe along with every larger one tried is recommended. If there's none, that's an answer and no error.
- With `--harvest`, the caller prints the first year as usual, and then a recommendation in place of its table of plans, trying whole kilograms from 0 to 48. It rounds risks up, so that none over the limit looks within it.
- A bad option, a second `--harvest` or `--risk`, or another option without `--harvest` gives a message, no output and exit code 2.
- Inputs have ranges, far beyond any real hive's, that bound the memory, time and arithmetic: up to 200 bars, 100,000 cells to a comb, a million each of starting adults, eggs, larvae and pupae, 365 days to a stage, and 36,500 days to a trial. A call with a number outside its range is refused.
