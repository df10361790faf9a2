# Reviews

## 2027-01-09, at d455b36: no bug found

I called the released crate from Rust, and ran the caller.

- **Drawn starts:** about 2,200, most with young, and with rates and sizes out to the ends of their ranges. Food that just fits is accepted, and 1 mg more is refused. The 1,812 accepted colonies each lived 500 days with harvests. I checked where the young go, when each emerges, the days before and after 3,097 swarms, unsealed and expected honey, and the running risk. Trials matched living by hand, a reversed plan and a spell at 100%. Nothing panicked.
- **Edges:** bars that are repeated, bare or out of range, the largest numbers for combs, stores and amounts, harvests today and 364 days off, limits of 0% and 100%, and a spell of a whole year.
- **Notes:** doubled, reversed, empty, cut short, joined with a byte order mark inside, and not UTF-8. A million notes took under a second, and 200,000 plants took 4 s. The largest question for the default hive took 1.6 s. I didn't rerun the largest question for the largest hive.

### For the owner to decide

Each of these follows the written rules, but could hurt a keeper. The worst come first. "The colony" is the caller's, on the sample notes, and the limit is 10%.

1. **A spell that outlasts the days followed is called safe, with no warning.** `--harvest 60 --lean 331-86:0` says "Leave 13 kg", at a risk of 0.9% in the spell. The colony is followed to day 59, when it has 270 adults and shows dwindling. It's empty on day 61, before the spell is over. `--harvest 62` with the same spell says that no amount is safe, and that it dies with no harvest too. Should an answer say when a spell was cut short, or when the colony ends dwindling?
2. **A spell that began yesterday is all but ignored.** Ask about a harvest today for the hive in the ticket's case 6, on day 165. With days 165 to 300 at 0%, no amount is safe, and the colony dies even with no harvest. With days 164 to 300, it's told to leave 4 kg at 7.1%, since just one day of that spell is lived, a year from now. README.md says to give today as the first day, but the answer gives no hint, and a keeper who has just opened a hive is likely to make this slip.
3. **An opened hive can be told to leave too little, long after a swarm.** On each day of the colony's second year, I entered its exact adults, young and stores, with 24 combs, and asked about a harvest that day. On 46 of the 365 days, the advice put the real colony over the limit. README.md's example is a day that agrees, and it warns only of a colony that has just swarmed.

   | Day | Days since a swarm | Told to leave | Risk shown | Real risk | Real advice |
   |-|-|-|-|-|-|
   | 345 | 19 | 3 kg | 9.4% | 46.9% | 7 kg |
   | 354 | 28 | 6 kg | 6.5% | 42.8% | 8 kg |
   | 324 | 55 | 7 kg | 9.7% | 19.5% | 9 kg |
   | 36 | 75 | 4 kg | 9.4% | 18.8% | 6 kg |

4. **Leaving a little more than advised can be unsafe.** For harvests on days 190 and 325, the colony is told to leave 8 kg, and 8.5 kg has a risk of 29.5%. A keeper is likely to think that erring upward is safe.
5. **One odd note can move the advice by 5 kg, with no message.** With the sample's coffee under one name, `--harvest 165,345` says 14 kg. Add `Okello,Coffee,1,100,365,10,10`, and it says 9 kg. Add `Okello,Eucalyptus,100,135,170,750,100` to the sample, and `--harvest 165` says 5 kg, or 10 kg if that name is in quotation marks.
6. **A colony that's nearly lost can have a risk of 0.** With days 137 to 211 at 0%, the colony falls to 45 adults. And 8,000 bees that move into a one-bar hive on day 80 show no sign and no risk on day 154, with no honey at all. Three quarters of them are dead by day 173.
7. **The table's "end of flow" ignores the notes.** With the sample moved 40 days later, that row shows 8% for leaving 5 kg, and the real end of the flow has 39%.
8. **Starving bees still fetch pollen.** With `forager_honey_mg: 12`, 8,000 bees in a strong flow lose 388 on their first day if no pollen is on offer, and 1,963 if plenty is.
