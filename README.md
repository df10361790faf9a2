# A Hive Through Two Rainy Seasons

This library tells a beekeeper how much honey to leave at harvest, so that the colony is unlikely to abandon its hive, even if the rains fail. It raises a colony in a top-bar hive a day at a time as the local plants flower, and shows how a harvest affects its stores, its swarming and its chance of leaving. Programs in Rust call it, and a small one, the caller, comes with it.

The default rates and the sample notes are plausible guesses for East African bees, and not field data. Put in your own, and read [the limits](#limits), before you act on its numbers.

## Ask how much to leave

The first command builds the library. The second asks about harvests on days 165 and 345 of the year, when days 346 to 110 might offer only a quarter of their usual forage.

    stet release hive.stet --lib rust -o dist/rust
    cargo run --manifest-path hosts/rust/Cargo.toml -- hosts/rust/notes.csv --harvest 165,345 --lean 346-110:25

The caller moves a swarm of 8,000 bees into an empty hive on 1 March, which is day 60, and draws its first year comb by comb. On day 60 of its second year, it tries leaving each whole kilogram from 0 to 48, in the ordinary future and in each lean spell by itself. These are some of its lines, where `*` marks a risk over the limit:

                        ordinary    346-110 at 25%
      leave kg      risk  cut kg      risk  cut kg
            12      7.8%    47.3     38.7%*   47.3
            13     20.0%*   47.8     64.0%*   47.8
            14      6.1%    45.9     22.0%*   45.9
            16      5.5%    44.5     11.9%*   44.5
            17      5.9%    47.5      5.9%    47.5
    no harvest      0.0%     0.0      0.0%     0.0

    day  cut kg  left kg  wax costs kg  bars cut
    165    27.7     18.1           8.8  23 22 21 20 19 18 17 16 15 14 13 12 11 10
    345    19.8     18.7           6.3  21 20 19 18 17 16 15 14 13 12

    Leave 17 kg.

It recommends the least amount that's safe in every future, along with every larger amount that it tried. Without the spell that's 14 kg, and not 12, because 13 kg is unsafe. If there's no such amount, it ends with `No amount is safe enough.`, and the "no harvest" row shows whether harvesting is to blame. "Wax costs" is the honey that the bees will eat to replace the cut comb.

| Option | What it says |
|-|-|
| `--harvest 165,345` | Harvest on these days, of which you may give 1 to 12. Each is visited once, the next time it comes. |
| `--risk 10` | This whole percent is the greatest chance of losing the colony that you accept. It's 10 by default. |
| `--lean 346-110:25` | Days 346 to 110 offer 25% of their honey and pollen. You may give up to four such spells. |

With no options, the caller compares fixed harvest plans instead. "Expect" allows for the chance that the colony has gone before a harvest.

    cargo run --manifest-path hosts/rust/Cargo.toml -- hosts/rust/notes.csv

    harvest at   leave kg  cut kg  expect kg  wax costs kg  lowest kg  swarms  may leave
    mid-flow           10    49.3       48.5          15.7        9.5       1         7%
    end of flow        10    50.5       49.6          16.1        0.8       2        44%

## Give it your own notes

Each line of the notes is `keeper,plant,first,peak,last,honey,pollen`, as in hosts/rust/notes.csv. The honey and pollen are the grams that one colony could gather on the peak day. A line that begins with `#` is a comment.

Names that differ only in capitals are one plant. Notes on a plant that share a day, directly or through others, are of one flowering, and are averaged. Separate flowerings each count in full, so a plant that flowers in both rainy seasons needs only one name.

## Call it from Rust

Add `stet_hive = { path = "dist/rust" }` to your dependencies. This program asks about a hive that you've just opened.

```rust
use stet_hive::{Bloom, Calendar, Food, Hive, HiveSize, LeanSpell, Question, Rates, Start};

fn main() -> Result<(), Box<dyn std::error::Error>> {
    let coffee = Bloom {
        plant: "coffee".into(),
        first_day: 60,
        peak_day: 110,
        last_day: 170,
        honey_mg: 1_500_000,
        pollen_mg: 300_000,
    };
    let weeds = Bloom { plant: "weeds".into(), first_day: 1, last_day: 365, honey_mg: 200_000, ..coffee };
    let calendar = Calendar::new(&[coffee, weeds])?;

    // For a swarm that's moving in, this would be Start::with_defaults(day, adults).
    let start = Start {
        day: 165,
        adults: 7900,
        combs: 24,
        stores: Food { honey_mg: 45_000_000, pollen_mg: 150_000 },
        eggs: 1600,
        larvae: 2000,
        pupae: 800,
    };
    let mut hive = Hive::new(&calendar, &HiveSize::with_defaults(), &Rates::with_defaults(), &start)?;

    // How much should we leave today, for a 10% risk even if the next 100 days are lean?
    let answer = hive.recommend(&Question {
        harvest_days: vec![165],
        limit_ppm: 100_000,
        spells: vec![LeanSpell { first_day: 165, last_day: 264, percent: 25 }],
        step_mg: 1_000_000,
        largest_mg: 48_000_000,
    })?;
    let advice = answer.recommended.ok_or("no amount is safe enough")?;
    let cut = hive.harvest_leaving(advice.leave_mg)?;
    println!("To leave {} mg, cut bars {:?}.", advice.leave_mg, cut.bars);

    let day = hive.live_day()?;
    println!("That evening: {:?}, {:?}", day.swarming, day.departure.signs);
    Ok(())
}
```

Weights are in milligrams, chances in parts per million, and days of the year run from 1 to 365. Nectar is weighed as the honey that it will make. Bar 0 is by the entrance. `cargo doc` describes each field and its range, and NOTES.md has the model's rules.

| Call on a `Hive` | What it does |
|-|-|
| `recommend` | It tries up to 101 amounts in each future, and says how much to leave. |
| `try_plan`, `try_plan_in_spell` | They run a plan of yearly visits on a copy, and sum it up. |
| `advise_harvest` | It picks ripe combs that leave a given weight of honey, and prices their wax. |
| `harvest`, `harvest_leaving` | They cut the bars that you name, or those that it advises. |
| `live_day` | It lives one day, and reports its jobs, births, food, ripe combs, signs of swarming or departure, and the wax still to rebuild. |
| `combs`, `ripe_bars`, `stores`, `population`, `today` | They look inside. |
| `duplicate` | It makes a copy, for any other experiment. |

## Limits

The figures here are for the caller's colony and the sample notes, unless they say otherwise.

### Following the advice

- **A risk is for the honey that stays when only ripe combs are cut.** Cutting an unripe comb to get down to the advised amount can break the limit. `--harvest 353` says to leave 6 kg, at 8.7%, but 7.9 kg really stays. Cut one unripe comb too, which leaves 6.3 kg, and the risk is 33%.
- **Amounts that weren't tried aren't vouched for,** whether they lie between two steps or beyond the largest. Nor are two spells in a row, or the same harvests made again the next year.
- **Leaving more isn't always safer.** Leaving less also cuts more comb, and the colony grows differently from then on. One of the tests' colonies has a 75% chance of leaving in a year if 2 kg is left, and 77% if 4 kg is. On other days it has 26% for 10 kg, and 58% for 11 kg, because combs are cut whole and the plan for 10 kg happens to leave more. Each visit shows what really stayed.
- **Nothing after the last day followed counts.** That day is a year after the last visit, or after the last day of any spell if that's later. A colony may be weak or dwindling by then, and the answer doesn't show it. `try_plan` and `try_plan_in_spell` can look further, though they repeat their visits every year.
- **The table of plans has fixed days,** which suit the sample notes. With the notes moved 40 days later, its "end of flow" shows an 8% risk for leaving 5 kg, while the real end of the flow has 39%. So name your own days, with `--harvest`.
- **A large question is slow.** It lives up to 1,093 days for each amount and future. That takes about two seconds for the default hive, and about ten minutes for 200 bars with every stage of the young at 365 days.

### Lean spells

- **A spell can move a risk either way.** Every future is followed for the same days, so naming a late spell can raise the ordinary risk too. A spell can also lower the risk, since the colony grows differently and may have less to cut.
- **A spell begins the next time its first day comes.** For one that's already under way, give today as its first day. The caller's today is day 60, so there a spell that's meant for next year has to begin before day 60.

The caller warns of each spell that's over before the first visit, but not of one that's only partly over. This spell is lived ten months too soon. With `--lean 56-110:10` it follows the visit, and the caller says to leave 5 kg.

    cargo run --manifest-path hosts/rust/Cargo.toml -- hosts/rust/notes.csv --harvest 55 --lean 60-110:10

    Warning: 60-110 at 10% is over before the first harvest, on day 55.
    Leave 3 kg.

### What a risk leaves out

- **It comes only from low stores, recent cuts and having no adults.** Pests, heat, rain and fire aren't modelled. A colony counts on a good flow lasting, so one with no honey may show no sign and no risk.
- **A tiny colony may look safe,** so look at its numbers too. With days 233 to 365 at 1%, the colony falls to 365 adults, with no sign and a risk of 0.
- **The sign "dwindling" adds nothing to the risk.** It warns that a colony may die of old age beside its honey. It doesn't foresee deaths from hunger or in the field, and an adult life of one day leaves no time to warn.
- **Less honey can make a day safer, if the day has builders, a swarm or no empty cell.** Honey takes up room, and a fuller hive builds, lays and swarms differently. With one comb, 10,000 bees, slow foragers (`forager_honey_mg: 20`) and 0.2 kg of nectar, 0.1 kg of honey gives no risk, but 0.6 kg gives 0.18%, because foragers turn to building.

### Starting a colony

- **Give the young that you found.** For one harvest on day 165, the colony is told to leave 5 kg, and so it is when it's entered afresh with its young. Entered without them, it's told to leave 1 kg, which gives the real colony a risk of 68%.
- **An opened hive is only roughly described.** It can't be given its queen cells. Its bees' ages are spread evenly, its honey is all sealed, and its queen is laying. So it can be told to leave too little just after a swarm, and even long after one. On day 36, 75 days after a swarm, the colony needs 6 kg. Entered afresh, it's told to leave 4 kg, which really has a risk of 19%.
- **The caller's swarm brings no honey,** so it starves at once if little flowers on 1 March. Without the sample's two Albizia notes, over half of its bees die on their first day. If nothing flowers they all do, and every plan shows 100%.

### Notes

- **Another spelling makes another plant,** so the forage of "Black-jack" and "Blackjack" adds up. A name can't hold a comma, even in quotation marks.
- **Notes can be joined or parted by mistake.** Notes on one season that share no day count as two flowerings, and a long note that shares a day with both seasons makes them one. Add a note that coffee flowers a little all year (`1,100,365,10,10`) to notes that peak on days 105 and 295, and coffee peaks on day 45 and is out of flower in the second rains.
- **The caller can't open a notes file whose name isn't UTF-8,** and says that it doesn't exist.

## What's proved

These hold for every calendar, hive size and set of rates, in every call to the library that returns. They're about the model, and nothing here shows that real bees behave like it.

- **The recommendation is safe, for the days that it follows.** It tries every step from 0 up to the largest amount. The recommended amount, and each larger one tried, has a risk within your limit in the ordinary future and in each spell. It's the least such amount, and there's none only if the largest one tried is unsafe. Its risks cover every day of each spell, and a year from its last morning.
- **The figures are lived.** A trial's days, visits, honey cut and risk are what you'd get by calling `harvest_leaving` and `live_day` yourself, with each day's forage, and counting the risk from today. So are a recommendation's risks, weights and visits. It makes one visit on each harvest day, and follows the colony for 365 days from the morning of the last visit, or of any spell's last day, whichever is latest.
- **A lean spell only takes away.** On its days, the offer is its percent of the calendar's, rounded down, and on any other it's the calendar's own. Each day before it begins has the same report as with no spell.
- **What you ask to leave is left.** An advised harvest never takes the honey below your amount, and passes over a ripe comb only if it would. `harvest_leaving` does just what the advice said.
- **The young are never harvested.** A comb with any young is never listed as ripe, recommended or cut. A harvest cuts the named combs and no others, and a refused one changes nothing. The combs that are shown as ripe are exactly those that are ripe by your `ripe_percent`.
- **No bee comes from nowhere.** A colony starts with just the adults and young that you gave it, with each stage's young spread evenly over its days and any odd ones among the youngest. If the starting combs fit the hive, you get `YoungOverflow` just when the young outnumber their cells. After that it gains adults only from young that have lived the rest of their days as young, and young only from the eggs that a day reports. Each bee is counted once, in its stage.
- **A cell holds one thing.** A comb's young, pollen, honey and empty cells add up to the cells that it has, and its view shows what it holds.
- **No food comes from nowhere.** The stores change by exactly what each day and harvest reports, and a trial's honey adds up in the same way. No more is gathered than the foragers can carry or the calendar offers, and it offers no more than the peaks of the blooms that are in flower. On a day with no swarm, food is wasted only if no cell is left empty.
- **The unfed don't live on.** The day's meal covers every adult and larva that survives it, and each larva had a nurse. Adults die only of age, of hunger or in the field. While honey and adults last, larvae die only for lack of pollen or nurses.
- **A starving colony doesn't build or swarm.** On a day when there isn't enough honey to feed every adult and larva, no bee builds, no queen cells are shown and no swarm leaves.
- **Cut wax is paid for.** A harvest prices every cell that it cuts at the honey that the bees pay to build one. Those cells are shown as still to rebuild until as many have been built. The bees build no more than the builders and the day's spare nectar allow, and the builders' wax all goes into comb, to within one cell and one bee's work.
- **No swarm leaves without a warning.** One leaves only if the day before showed queen cells with at most a day to go, and never on a day when young died. It has at least one bee, and takes 30 mg of honey for each, or all that there is.
- **There's no risk without a warning.** A day with any chance of departure shows a sign other than dwindling, and a trial with any risk has such a day. The chance and those signs come from the day's bees, stores and flow, from whether the honey ran out, and from how upset the bees are by recent cuts. A cut never calms them. The risk over many days is at least that of the worst day.
- **No colony dies of old age without a warning.** If adults live two days or more, and old age alone empties the hive, then the day before showed dwindling. It can't happen on a colony's first day. A day shows that sign just when it ends with adults, and each one's age is at least half of your `adult_days`. The chance of departure doesn't depend on it.
- **Less honey doesn't make a day safer, where there's room.** If two hives differ only in their honey and each lives a day, the one with less never reports a lower chance of departure. This covers a day on which neither has builders or sends a swarm, and the fuller one ends with an empty cell. It doesn't hold of a trial's risk.

## What's only tested

- **Risk.** Tests cover its exact total over many days, how much and how long a cut upsets the bees, and the order of a day's signs.
- **Harvests and trials.** Tests cover the order in which advice picks combs, the unsealed honey in a harvest, and a trial's expected honey, swarms and lowest stores. They show that the order of a plan or of harvest days doesn't matter.
- **Growth.** The proofs about old age take each adult's age as the hive has it, and only tests show that it keeps those ages right. They also cover how long an adult lives, how many larvae die when the honey runs out, and how many eggs are laid in a full hive or on the day of a swarm.
- **Work and combs.** Tests show that as many bees build as can be kept at work, and that a start whose food fits beside its young is accepted. They cover how the jobs are shared while bees build, how much comb they want, which cells the young and the food go in, and how fast honey is sealed.
- **Swarming.** Tests cover when queen cells appear, how long their warning and the wait for a new queen last, and how many bees a swarm takes.
- **Flowers.** Tests cover how a bloom's yield climbs and falls, and which plants are named on a day.
- **The caller.** Nothing in it is proved. Its options, warnings and tables are tested. On thousands of drawn sets of notes, its pooling agrees with a slow model, doesn't depend on their order, never puts a plant in flower on a day that none of its notes covers, and never offers more than their largest peak.

Arithmetic and the ranges of inputs are checked at run time. That no call panics is tested at the ends of the ranges, and on drawn colonies that grow, swarm, starve and are harvested.

## Where things are

| Path | What it has |
|-|-|
| hive.stet | The hive, and the list of the files that are its parts |
| starting.stet, views.stet, harvesting.stet | Starting a colony, looking at its combs, and cutting them |
| day.stet, day_rules.stet | A day's steps, and the rules that it's proved to keep |
| trial.stet, recommendation.stet | Trials of plans, and how much to leave |
| by_hand.stet | What the proofs mean by living a plan by hand, and the proofs about lean spells |
| risk.stet | The proof that less honey doesn't make a day safer |
| colony/ | The calendar, lean spells, the combs, the adults, and the rules that they follow |
| hosts/rust/ | The caller and its tests, which test/hosts.sh builds and runs |
| test/readme.sh | A test that runs this page's commands and its example program in a fresh copy |
