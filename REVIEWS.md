# Reviews

## 2027-01-09, at d455b36: no bug found

I called the released crate from Rust, and ran the caller.

- **Drawn starts:** about 2,200, most with young, and with rates and sizes out to the ends of their ranges. Food that just fits is accepted, and 1 mg more is refused. The 1,812 accepted colonies each lived 500 days with harvests. I checked where the young go, when each emerges, the days before and after 3,097 swarms, unsealed and expected honey, and the running risk. Trials matched living by hand, a reversed plan and a spell at 100%. Nothing panicked.
- **Edges:** bars that are repeated, bare or out of range, the largest numbers for combs, stores and amounts, harvests today and 364 days off, limits of 0% and 100%, and a spell of a whole year.
- **Notes:** doubled, reversed, empty, cut short, joined with a byte order mark inside, and not UTF-8. A million notes took under a second, and 200,000 plants took 4 s. The largest question for the default hive took 1.6 s. I didn't rerun the largest question for the largest hive.

### For the owner to decide

Each of these follows the written rules, but could hurt a keeper. The worst come first. "The colony" is the caller's, on the sample notes, and the limit is 10%.

1. **A spell that outlasts the days followed is called safe, with no warning.** `--harvest 60 --lean 331-86:0` says "Leave 13 kg", at a risk of 0.9% in the spell. The colony is followed to day 59, when it has 270 adults and shows dwindling. It's empty on day 61, before the spell is over. `--harvest 62` with the same spell says that no amount is safe, and that it dies with no harvest too. Should an answer say when a spell was cut short, or when the colony ends dwindling?
2. **A spell that began yesterday is all but ignored.** Ask about a harvest today for the hive in the ticket's case 6, on day 165. With days 165 to 300 at 0%, no amount is safe, and the colony dies even with no harvest. With days 164 to 300, it's told to leave 4 kg at 7.1%, since just one day of that spell is lived, a year from now. README.md says to give today as the first day, but the answer gives no hint, and a keeper who has just opened a hive is likely to make this slip.
3. **An opened hive can be told to leave too little, long after a swarm.** On each day of the colony's second year, I entered its exact adults, young and stores, with 24 combs, and asked about a harvest that day. On 46 of the 365 days, the advice put the real colony over the limit. README.md's example is a day that agrees, and it warns only of a colony that has just swarmed.

   | Day | Days since a swarm | Told to leave | Risk shown | Real risk | Real advice |
   |-|-|-|-|-|-|
   | 345 | 19 | 3 kg | 9.4% | 46.9% | 7 kg |
   | 354 | 28 | 6 kg | 6.5% | 42.8% | 8 kg |
   | 324 | 55 | 7 kg | 9.7% | 19.5% | 9 kg |
   | 36 | 75 | 4 kg | 9.4% | 18.8% | 6 kg |

4. **Leaving a little more than advised can be unsafe.** For harvests on days 190 and 325, the colony is told to leave 8 kg, and 8.5 kg has a risk of 29.5%. A keeper is likely to think that erring upward is safe.
5. **One odd note can move the advice by 5 kg, with no message.** With the sample's coffee under one name, `--harvest 165,345` says 14 kg. Add `Okello,Coffee,1,100,365,10,10`, and it says 9 kg. Add `Okello,Eucalyptus,100,135,170,750,100` to the sample, and `--harvest 165` says 5 kg, or 10 kg if that name is in quotation marks.
6. **A colony that's nearly lost can have a risk of 0.** With days 137 to 211 at 0%, the colony falls to 45 adults. And 8,000 bees that move into a one-bar hive on day 80 show no sign and no risk on day 154, with no honey at all. Three quarters of them are dead by day 173.
7. **The table's "end of flow" ignores the notes.** With the sample moved 40 days later, that row shows 8% for leaving 5 kg, and the real end of the flow has 39%.
8. **Starving bees still fetch pollen.** With `forager_honey_mg: 12`, 8,000 bees in a strong flow lose 388 on their first day if no pollen is on offer, and 1,963 if plenty is.

## 2027-01-09, at eb18e94: two small bugs

I called the released crate from Rust, and ran the caller, looking where the review above didn't.

- **One argument at a time:** 136 three-year runs, changing the honey, the pollen, the bars, the starting adults or one of 22 rates. None panicked or was slow.
- **Known answers:** 1,500 drawn colonies got the same risks and weights when every date was moved round the year and the blooms were reversed. A limit just at a risk passed, and 1 part per million less didn't. Cutting combs one by one matched cutting them together, and the wax was paid off at its price.
- **Where hunger meets crowding:** 100,000 drawn starts, counting those that were refused, mostly in small hives. That found bug 1.
- **Long use:** memory stayed flat over a million days, 300,000 copies, refused calls and hives moved between threads. A recommendation that hit a memory limit left the hive as it was. A plan of 100,000 visits took 1 s for ten years. The largest question for the largest hive took 177 s with the slowest young, as README.md says, and 7 s at the default rates.
- **Notes:** sorted, with blank names, read through a link and a pipe, and the caller's own output.

### Bugs

1. **A starving colony starts raising queens.**
   - **Input:** the sample notes, the default rates, and a hive of 3 bars of 6,000 cells. It starts on day 60 with 20,000 adults, 3 combs, 13,000 pupae, no eggs or larvae, no honey and 800,000 mg of pollen. Call `live_day` once.
   - **Right answer:** `swarming` is `Calm`. NOTES.md says that a colony raises queens "while nectar is to spare". That day brings 139,728 mg, which feeds just two thirds of the adults.
   - **What it did:** it reported `QueenCells(8)`, on a day when 7,253 adults died, most of them of hunger, and the chance from hunger was at its greatest. The same start does it on 24 days of the year. With one bloom that peaks on the first day and has no pollen, it's `Calm` if 150,000 mg is on offer and `QueenCells(8)` if 150,001 mg is, though 6,218 die either way.
   - **How far it goes:** it also happened on 8 days in 40,000 drawn colonies that moved in as swarms, to hives of 1 to 6 bars, half of them with drawn thresholds for swarming. I saw only false warnings, and never a swarm on a starving day.
2. **The caller says that a notes file doesn't exist if its name isn't UTF-8.**
   - **Input:** in bash, `cp hosts/rust/notes.csv $'caf\xe9.csv'`, which is "café" in Latin-1, and run the caller on that name.
   - **Right answer:** the sample's report, since the file is there and can be read.
   - **What it did:** it printed "No such file or directory (os error 2)", and no report.

### For the owner to decide

These follow the written rules too, and the worst come first. The colony and the limit are as above.

1. **Following the same advice for a second year can lose the colony.** `--harvest 165` says "Leave 5 kg", at 7.1%. Do that on day 165 of two years running, and the risk is 75%. For 98 of the 365 harvest days, the repeat's own year has a risk of 10% or more. README.md says that a repeat isn't vouched for, but the answer doesn't, and a keeper is likely to keep one figure as a rule of thumb.
2. **The order of the notes can change the advice.** Add `Okello,Banana,1,300,365,40,25` and `Auma,Banana,1,330,365,40,25` at the end of the sample, and `--harvest 345` says 4 kg, at 7.2%. Put those two lines at the top, and it says 7 kg, with 76% for 4 kg. The peaks of a plant that flowers all year are averaged from its first note's. Should pooling ever depend on whose notes come first?
3. **One small plant that's spelled two ways can turn 7 kg into 0 kg.** Add `Okello,Blackjack,180,300,179,35,35`, which repeats the sample's "Black-jack", and `--harvest 345` says "Leave 0 kg". On the true notes that has a risk of 47%. A blank name is accepted too, as a plant: leave out each name that repeats the line above, as people do in a spreadsheet, and `--harvest 165,345` says 12 kg in place of 14.
4. **A spell that's meant to follow a harvest can be lived before it.** `--harvest 55 --lean 60-110:10` reads as "what if the rains fail just after I harvest?" But the caller's today is day 60, so the spell is over ten months before the visit. It says "Leave 3 kg", at 7.7% in the spell. Asked on day 55 itself, the library gives 32% for 3 kg, and says 5 kg. The caller has no way to ask that question, and doesn't show which came first.
5. **Leaving just what was advised can be unsafe, if an unripe comb is cut.** `--harvest 353` says "Leave 6 kg", at 8.7%, but that risk is for the 7.9 kg that stays when only ripe combs are cut. Bar 1 has no young, and misses being ripe by less than 1% of its cells. Cut it too, and 6.3 kg is left, at a risk of 33%. Cutting unripe combs down to the advised amount breaks the limit on 45 of the 365 days. Should the last line give the weight that really stays?
6. **An opened hive can't be given its queen cells.** The colony swarms on day 132 of its second year. Entered that morning with its exact figures and 24 combs, it doesn't swarm until day 154. README.md's limits of a start don't mention this.
7. **A swarm moves in with no honey at all.** One that leaves takes 30 mg a bee, but a start with no combs can't have stores, and the caller's has neither. Without the sample's two Albizia notes, over half of its 8,000 bees die on their first day. If nothing flowers on 1 March, they all do, and every plan shows 100%.
