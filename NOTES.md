# Notes

## Rules that must always hold
- **No bee from nowhere.** A colony starts with just the adults, eggs, larvae and pupae that I gave. If I give no young, its combs hold none. Every later adult was an egg, a larva and a pupa for the full time of each, or was one of the starting young and has lived the rest of its days as young.
- **One thing to a cell.** A cell holds young, pollen, honey or nothing, so a comb never holds more than it has cells for.
- **The young are never harvested.** A comb with even one egg in it is never called ripe, recommended or cut. A harvest that names one is refused.
- **What I asked to leave is left.** Following the advice never takes the stores below the amount that I named.
- **No food from nowhere.** All honey and pollen was there at the start or came from flowers, and all that goes is accounted for.
- **Cut wax is paid for.** Rebuilding a comb costs the bees the honey that I was told it would.
- **No risk without a warning.** If the colony might leave today, I'm shown a sign, and less honey never looks safer. That compares one day's chance for two colonies that differ only in their honey. It stops where the honey's room changes the day, and doesn't compare two harvests, or the risks of two trials.
- **No death of old age without a warning.** If adults live two days or more, and old age alone empties the hive, then the day before showed "dwindling".
- **A starving day.** On a day when there isn't enough honey to feed every adult and larva, no nectar is to spare, so the colony never shows queen cells or swarms. Adults eat first, and the unfed die that day. If any adults are left, the sign is `low_stores`, and the chance from hunger is at its greatest: twice `hunger_leaving_ppm`, whatever the brood and the flow.
- **The recommendation is safe.** If I leave the recommended amount, or any larger one that was tried, my risk is within my limit in every future that I named. Its risks cover every day of each spell, and a year from its last morning.
- **The figures are lived.** Each figure in a recommendation is what I'd get by living those days and making those harvests.
- **A lean spell only takes away.** It never adds forage, and changes nothing before it begins.
- **Pooling adds nothing.** A plant is never in flower on a day that none of its notes covers, and never offers more honey or pollen than the largest peak in its notes. The order of the notes never changes a figure.
- **README.md can be followed.** From a fresh checkout, its commands work as they're shown. It says that the default rates and the sample notes are guesses.

## Other rules

### The model
- No dice are rolled, so the same inputs always give the same answers. The library follows the colony that stays, and works out the chance that it would have left.
- Queens and drones aren't counted apart from the other adults. A new queen is one of the colony's eggs, and takes as long to grow as a worker. A queen never fails.
- Inputs have ranges, far beyond any real hive's, that bound the memory, time and arithmetic: up to 200 bars, 100,000 cells to a comb, a million each of starting adults, eggs, larvae and pupae, 365 days to a stage, and 36,500 days to a trial. A call with a number outside its range is refused.

### Starting
- Where bees don't spread evenly over their ages, the odd ones are among the youngest. Those are their ages on the evening before the first day, so the oldest pupae emerge on that day.
- The starting young go into the starting combs from the entrance backward, oldest first, before the food does. From then on they're like any other young, so larvae that the colony can't feed or nurse die on the first day.
- A start is refused if its combs don't fit the hive, if its young don't fit in its combs, or if its food doesn't fit beside them, and the first of those faults is the one named. None is dropped, and no comb is added.

### A day
- A cell holds 330 mg of honey or 230 mg of pollen.
- The queen lays from the entrance backward, pollen goes beside the young, and honey goes at the back. Food that finds no cell is reported as wasted.
- Nursing comes before other jobs. Any adult can do any job, whatever its age.
- Pollen gets up to a third of the foragers, however hungry the colony is. With `forager_honey_mg: 12`, 8,000 bees in a strong flow all eat if no pollen is on offer, and a fifth starve on the first day if plenty is.
- The queen lays no more than the colony could nurse, feed as larvae and keep as adults, so a colony with more honey comes through a dearth stronger.
- Comb is built only when empty cells are short, so a comb that's cut in a dearth waits for the next flow's spare nectar. No more bees build than the rest can fetch nectar for. Any new comb counts toward replacing what was cut.
- Of those that can't be fed, the oldest adults and the youngest larvae die first. All the young die with the last adult.

### Swarming and departure
- A strong colony in a crowded hive raises queens while nectar is to spare, and swarms when their cells are capped. Making room, growing too weak, a day with no nectar to spare or the death of any young calls the swarm off. After a swarm, no eggs are laid until the new queen has emerged and mated, which hunger doesn't hurry or delay, and the colony may then swarm again.
- A swarm takes `swarm_percent` of the adults of each age, rounded down. A colony for which that comes to no bees is too weak to swarm.
- Stores are low when they wouldn't feed the colony for `reserve_days`, even if each of those days brought today's surplus of nectar. Having no eggs or larvae doubles the risk from that.
- That surplus counts even if the bees have no room to store it. With the sample notes, 8,000 bees that move into a one-bar hive on day 80 have less than a day's honey from day 94 to day 159, and show no sign and no risk. Three quarters of them starve on days 171 to 173.
- An adult's age is 0 on the day it emerges. "Dwindling" comes after a day's other signs. A colony with no adults counts as gone for certain, and shows only that it has no bees.

### Harvests, spells and recommendations
- A comb is ripe when it has no young, and sealed honey fills `ripe_percent` of its cells. Pollen in the rest doesn't matter.
- Advice works forward from the back of the hive, and doesn't search for the set of combs that comes nearest the amount to leave.
- An unripe comb may be cut by naming its bar, and a bar that's named twice is cut once. A refused harvest names the first bad bar that it was given.
- Where a plan has several visits on one day, the one that leaves least is made first, so the others cut nothing.
- "The next time it comes" includes today, so a spell or a harvest whose day was yesterday is a year off.
- A lean spell runs through its last day, once. It may cross the new year, and lasts one day if its first and last days are equal. Its percent is taken of the day's total honey and pollen. The bees get no forewarning, and follow their usual rules.
- The library takes as many harvest days and spells as the caller does. A repeated day is visited once, but counts toward the 12. A step is at least 1 mg, and a question with more than 101 amounts is refused.
- A risk that's just at the limit is safe. If no amount is, that's an answer and no error. Asking changes nothing in the hive.

### The caller
- It rounds risks up, so that none over the limit looks within it. Its warnings come just above its last line, in the order that the spells were given.
- A bad option, a second `--harvest` or `--risk`, or another option without `--harvest` gives a message and the usage line, no output and exit code 2. Otherwise, notes that can't be read give a message that begins with their path, no output and exit code 1.
- A comment in the notes may be indented, and the keeper may be blank. One pair of double quotation marks around a plant's name isn't part of the name, and nor are spaces just inside them. A note whose plant is then blank is refused.
- A plant is shown as its first note spells it, and is listed once on any day.
- A note's first and last days count as its own, and it may run over the new year. A flowering's peak day, the days before it and after it, its honey and its pollen are each averaged, and rounded down to a day or a milligram.
- Peaks are averaged along the stretch of days that a flowering's notes cover, and never across a gap in it. Where they cover the whole year, the peaks are averaged along the shortest stretch of days that holds them all. Of stretches that tie, the one that begins on the lowest day of the year is taken.
