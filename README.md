# A Hive Through Two Rainy Seasons

A library for Rust programs that raises a bee colony in a top-bar hive, a day at a time, as the local plants flower. It shows how the timing and size of a harvest affect the colony's stores, its swarming, and the chance that it abandons the hive. It also recommends how much honey to leave, even if the rains fail.

The default rates and the sample notes are plausible guesses, and not field data. Put in your own before you act on its numbers.

## Try it

    stet release hive.stet --lib rust -o dist/rust
    cargo run --manifest-path hosts/rust/Cargo.toml -- hosts/rust/notes.csv

The first line writes the crate `stet_hive`. The second runs a small caller, which pools the flowering notes, draws a colony's first year comb by comb, and compares harvest plans for its second. These are some of its rows:

    harvest at   leave kg  cut kg  expect kg  wax costs kg  lowest kg  swarms  may leave
    mid-flow           10    49.3       48.5          15.7        9.5       1         7%
    end of flow        10    50.5       49.6          16.1        0.8       2        44%
    end of flow        15    44.5       43.9          14.2        4.0       2         5%

"Expect" allows for the chance that the colony has gone before a harvest. "Wax costs" is the honey that the bees will eat to replace the cut comb.

That table's days are fixed, and suit the sample notes: the swarm moves in on 1 March, and the days of each harvest are printed above the table. If your flows come at other times, its "end of flow" won't be the end of yours: with the sample notes moved 40 days later, it shows an 8% risk for leaving 5 kg, while the real end of the flow has 39%. So name your own days, with `--harvest`.

## How much to leave

    cargo run --manifest-path hosts/rust/Cargo.toml -- hosts/rust/notes.csv --harvest 165,345 --lean 346-110:25

| Option | What it says |
|-|-|
| `--harvest 165,345` | 1 to 12 days of the year. Each is visited once, the next time it comes |
| `--risk 10` | The greatest chance of losing the colony that you accept, as a whole percent. It's 10 by default |
| `--lean 346-110:25` | A lean spell, in which days 346 to 110 offer 25% of their honey and pollen. Give up to four |

In place of the table of plans, the caller tries leaving each whole kilogram from 0 to 48, in the ordinary future and in each spell by itself. It follows the colony until a year after the last visit, or after the last day of any spell if that's later. Every future gets those same days, so naming a late spell can raise the ordinary risk too. These are some of its lines, where `*` marks a risk over the limit:

                        ordinary    346-110 at 25%
      leave kg      risk  cut kg      risk  cut kg
            12      7.8%    47.3     38.7%*   47.3
            13     20.0%*   47.8     64.0%*   47.8
            14      6.1%    45.9     22.0%*   45.9
            16      5.5%    44.5     11.9%*   44.5
            17      5.9%    47.5      5.9%    47.5
    no harvest      0.0%     0.0      0.0%     0.0

    day  cut kg  left kg  wax costs kg  bars cut
    165    27.7     18.1           8.8  23 22 21 20 19 18 17 16 15 14 13 12 11 10
    345    19.8     18.7           6.3  21 20 19 18 17 16 15 14 13 12

    Leave 17 kg.

It recommends the least amount that's safe in every future, along with every larger amount that it tried. Without the spell that's 14 kg, and not 12, because 13 kg is unsafe. If there's no such amount, it ends with `No amount is safe enough.`, and the "no harvest" row shows whether harvesting is to blame.

**Amounts that weren't tried aren't vouched for,** whether they lie between two steps or beyond the largest. Nor are two spells in a row, or the same harvests made again the next year. A spell can also lower the risk, since the colony grows differently and may have less to cut.

A spell begins the next time its first day comes, so for one that's already under way, give today as its first day. The caller's today is day 60, so **in the caller, a spell that's meant for next year has to begin before day 60.** It warns of each spell whose last day comes before the first visit, in the order given, just above its last line:

    cargo run --manifest-path hosts/rust/Cargo.toml -- hosts/rust/notes.csv --harvest 55 --lean 60-110:10

That spell is lived ten months before the visit, and the answer ends:

    Warning: 60-110 at 10% is over before the first harvest, on day 55.
    Leave 3 kg.

With `--lean 56-110:10`, the spell follows the visit, and the caller says to leave 5 kg.

## When a colony dwindles

A colony that raises no young can die of old age beside its honey. So a day shows the sign "dwindling" when it ends with at least one adult, and every adult's age is at least half of an adult's life. With the default life of 50 days, all must be 25 or older. The caller shows it as `[Dwindling]`.

If days 175 to 220 of its second year offer nothing, the caller's colony shows the sign on days 211 to 235, and is gone on day 236. It's a warning alone, and adds nothing to the chance of departure. If the spell ends on day 210, the colony shows it on days 211 to 229, and recovers.

**The sign has limits.** It doesn't foresee deaths from hunger or in the field, and a life of one day leaves no time to warn. A colony that stays tiny, but keeps raising a few bees, shows no sign and no risk for that, so look at its numbers too. With days 233 to 365 at 1%, the caller's colony falls to 365 adults, with no sign and a risk of 0.

## How notes are pooled

Each line of the notes is `keeper,plant,first,peak,last,honey,pollen`, as in hosts/rust/notes.csv. A line that begins with `#`, indented or not, is a comment.

- One pair of double quotation marks around a plant's name isn't part of the name, and nor are spaces just inside them. A note whose plant is then blank is refused, as in `line 5: the plant has no name`. The keeper may be blank.
- Names that differ only in capitals are one plant. It's shown as its first note spells it, and is listed once on any day.
- Two notes on a plant are of the same flowering if they share at least one day, directly or through other notes on that plant. First and last days count, and a note may run over the new year. Otherwise they're separate flowerings, and each counts in full. So a plant that flowers in both rainy seasons needs only one name.
- The notes of each flowering are averaged by themselves: the peak day, the days before it and after it, the honey and the pollen, each rounded down to a day or a milligram.
- Peaks are averaged along the stretch of days that those notes cover, and never across a gap in it. Where they cover the whole year, the peaks are averaged along the shortest stretch of days that holds them all. Of stretches that tie, the one that begins on the lowest day of the year is taken.
- The order of the notes never changes a figure.

These rules have limits. Any other difference in spelling makes another plant, so the forage of "Black-jack" and "Blackjack" adds up. A name can't hold a comma, even in quotation marks. Notes on one season that share no day count as two flowerings, and a long note that shares a day with both seasons makes them one. Add a note that coffee flowers a little all year (`1,100,365,10,10`) to notes that peak on days 105 and 295, and coffee peaks on day 45 and is out of flower in the second rains.

## Call it

Add `stet_hive = { path = "dist/rust" }` to your dependencies.

```rust
use stet_hive::{Bloom, Calendar, Hive, HiveSize, LeanSpell, Question, Rates, Start, Visit};

fn main() -> Result<(), Box<dyn std::error::Error>> {
    let coffee = Bloom {
        plant: "coffee".into(),
        first_day: 60,
        peak_day: 110,
        last_day: 170,
        honey_mg: 1_500_000,
        pollen_mg: 300_000,
    };
    let weeds = Bloom { plant: "weeds".into(), first_day: 1, last_day: 365, honey_mg: 200_000, ..coffee };
    let calendar = Calendar::new(&[coffee, weeds])?;
    let start = Start::with_defaults(70, 8000); // 8,000 bees move in on day 70.
    let mut hive = Hive::new(&calendar, &HiveSize::with_defaults(), &Rates::with_defaults(), &start)?;

    for _ in 0..80 {
        let day = hive.live_day()?;
        println!("{}: ripe {:?}, {:?}, {:?}", day.day, day.ripe_bars, day.swarming, day.departure.signs);
    }

    // What if we left 15 kg on day 150? This doesn't change the hive.
    let trial = hive.try_plan(&[Visit { day: 150, leave_mg: 15_000_000 }], 60)?;
    println!("{}% chance of losing the colony", trial.gone_ppm / 10_000);

    // How much should we leave on day 150, for a 10% risk even if the rest of the flow fails?
    let answer = hive.recommend(&Question {
        harvest_days: vec![150],
        limit_ppm: 100_000,
        spells: vec![LeanSpell { first_day: 150, last_day: 170, percent: 0 }],
        step_mg: 1_000_000,
        largest_mg: 48_000_000,
    })?;
    match answer.recommended {
        Some(advice) => println!("leave {} mg", advice.leave_mg),
        None => println!("none is safe, and with no harvest the risks are {:?}", answer.unharvested_ppm),
    }

    let cut = hive.harvest_leaving(15_000_000)?;
    println!("cut bars {:?}, which cost {} mg of honey to rebuild", cut.bars, cut.rebuilding.honey_mg);
    Ok(())
}
```

A recommendation lives up to 1,093 days for each amount and future. The largest takes about two seconds for the default hive, and about ten minutes for 200 bars with every stage of the young at 365 days.

Weights are in milligrams, chances in parts per million, and days of the year run from 1 to 365. Nectar is weighed as the honey that it will make. Bar 0 is by the entrance. `cargo doc` describes each field and its range.

| Call on a `Hive` | What it does |
|-|-|
| `live_day` | Lives one day, and reports its jobs, births, food, ripe combs, signs of swarming or departure, and the wax still to rebuild |
| `combs`, `ripe_bars`, `stores`, `population`, `today` | Look inside |
| `advise_harvest` | Recommends ripe combs that leave a given weight of honey, and prices their wax |
| `harvest`, `harvest_leaving` | Cut the bars that you name, or those that it recommends |
| `try_plan` | Runs a plan of yearly visits on a copy, and sums it up |
| `try_plan_in_spell` | Does the same through one lean spell |
| `recommend` | Tries up to 101 amounts in each future, and says how much to leave |
| `duplicate` | Makes a copy, for any other experiment |

The same inputs always give the same answers. The library follows a colony that stays, and works out the chance that it would have left. NOTES.md has the model's other rules.

## Start from a hive that you've just opened

Give the eggs, larvae and pupae that you found, along with the adults, combs and stores. Each is from 0 to 1,000,000, and is 0 if you don't give it, which suits a swarm that's moving in.

```rust
use stet_hive::{Bloom, Calendar, Food, Hive, HiveSize, Rates, Start};

fn main() -> Result<(), Box<dyn std::error::Error>> {
    let calendar = Calendar::new(&[Bloom {
        plant: "weeds".into(),
        first_day: 1,
        peak_day: 120,
        last_day: 365,
        honey_mg: 200_000,
        pollen_mg: 50_000,
    }])?;
    let start = Start {
        day: 165,
        adults: 7900,
        combs: 24,
        stores: Food { honey_mg: 45_000_000, pollen_mg: 150_000 },
        eggs: 1600,
        larvae: 2000,
        pupae: 800,
    };
    let hive = Hive::new(&calendar, &HiveSize::with_defaults(), &Rates::with_defaults(), &start)?;
    println!("{:?}, ripe {:?}", hive.population()?, hive.ripe_bars()?);
    Ok(())
}
```

The young of each stage are spread evenly over that stage's days, with any odd ones among the youngest. Those are their ages on the evening before the first day, so the oldest pupae emerge on that day. They fill the combs from the entrance backward, oldest first, with pollen beside them and honey at the back. From then on they're like any other young. If the young don't fit in the combs, the start is refused with `YoungOverflow`, and if the food doesn't fit beside them, with `StoresOverflow`.

The young matter to the advice. For one harvest on day 165 of its second year, the caller's colony is told to leave 5 kg, and so it is when it's entered afresh with its young. Entered without them, it's told to leave 1 kg, which gives the real colony a risk of 68%.

**A start has limits.** The adults' ages are still spread evenly, the honey is all sealed, and the queen is laying. So a colony that has just swarmed is only roughly described.

## What's proved

These hold for every calendar, hive size and set of rates, in every call to the library that returns. Some of them share the limits under "What the proofs leave out".

- **No bee from nowhere.** A colony starts with just the adults, eggs, larvae and pupae that you gave it. After that it gains adults only from young that have reached the end of the pupa stage, a day at a time, and young only from the eggs that a day reports. Each bee is counted once, in its stage.
- **No early emergence.** The starting young of each stage are spread evenly over its days, with any odd ones among the youngest, so none emerges before it has lived the rest of its days as young. If you give none, no comb starts with any.
- **Too many young are refused.** If the starting combs fit the hive, you get `YoungOverflow` just when the young outnumber those combs' cells.
- **The unfed don't live on.** The day's meal covers every adult and larva that survives it, and each larva had a nurse. Adults die only of age, of hunger or in the field. While honey and adults last, larvae die only for lack of pollen or nurses.
- **One thing to a cell.** A comb's young, pollen, honey and empty cells add up to the cells that it has, and its view shows what it holds.
- **The young are never harvested.** A comb with any young is never listed as ripe, recommended or cut. A harvest cuts the named combs and no others, and a refused one changes nothing. `ripe_bars`, `combs` and each day's report show exactly the combs that are ripe by your `ripe_percent`.
- **What you ask to leave is left.** An advised harvest never takes the honey below your amount, and passes over a ripe comb only if it would. `harvest_leaving` does just what the advice said.
- **No food from nowhere.** The stores change by exactly what each day and harvest reports, and a trial's honey adds up in the same way. No more is gathered than the foragers can carry or the calendar offers, and it offers no more than the peaks of the blooms that are in flower. On a day with no swarm, food is wasted only if no cell is left empty.
- **Cut wax is paid for.** A harvest prices every cell that it cuts at the honey that the bees pay to build one. Those cells are shown as still to rebuild until as many have been built. The bees build no more than the builders and the day's spare nectar allow.
- **Builders don't stand idle.** No bee builds on a day when the honey runs out, and the builders' wax all goes into comb, to within one cell and one bee's work.
- **No swarm without a warning.** A swarm leaves only if the day before showed queen cells with at most a day to go, and never on a day when young died. It has at least one bee, and takes 30 mg of honey for each, or all that there is.
- **No queens in a famine.** A colony never shows queen cells or swarms on a day when there isn't enough honey to feed every adult and larva.
- **No risk without a warning.** A day with any chance of departure shows a sign other than dwindling, and a trial with any risk has such a day. The chance and those signs come from the day's bees, stores and flow, from whether the honey ran out, and from how upset the bees are by recent cuts. A cut never calms them.
- **No death of old age without a warning.** If adults live two days or more, and old age alone empties the hive, then the day before showed dwindling. It can't happen on a colony's first day. A day shows that sign just when it ends with adults, and each one's age is at least half of your `adult_days`. The chance of departure doesn't depend on it.
- **Less honey doesn't make a day safer, where there's room.** If two hives differ only in their honey and each lives a day, the one with less never reports a lower chance of departure. This covers a day on which neither has builders or sends a swarm, and the fuller one ends with an empty cell.
- **The figures are lived.** A trial's days, visits, honey cut and risk are what you'd get by calling `harvest_leaving` and `live_day` yourself, with each day's forage, and counting the risk from today. So are a recommendation's risks, weights and visits. It makes one visit on each harvest day, and follows the colony for 365 days from the morning of the last visit, or of any spell's last day, whichever is latest.
- **No spell is cut short.** A recommendation's risks cover every day of each spell that you named, and a year from its last morning.
- **The recommendation is safe, for the days that it follows.** It tries every step from 0 up to the largest amount. The recommended amount, and each larger one tried, has a risk within your limit in the ordinary future and in each spell. It's the least such amount, and there's none only if the largest one tried is unsafe.
- **A lean spell only takes away.** On its days, the offer is its percent of the calendar's, rounded down, and on any other it's the calendar's own. Each day before it begins has the same report as with no spell.

### What the proofs leave out

- **Anything after the last day followed.** The answer's `day_count` says how far a recommendation looked. A colony may be weak or dwindling by then, and the answer doesn't show it. Use `try_plan` or `try_plan_in_spell` to look further, though those repeat their visits every year.
- **Other dangers.** The risk comes only from low stores, recent cuts and having no adults. A colony counts on a good flow lasting, so one with no honey may show no sign and no risk. A tiny colony may show none either.
- **How the risk adds up.** It's proved that the risk over many days is at least that of the worst day. The exact total, and how much and how long a cut upsets the bees, are only tested.
- **The adults' ages.** The rules about old age take each adult's age as the hive has it. That the hive keeps those ages right is only tested.

### Where "less honey is never safer" stops

On a day with builders, a swarm or no empty cell, less honey can be safer. Honey takes up room, and a fuller hive builds, lays and swarms differently. With one comb, 10,000 bees and slow foragers (`forager_honey_mg: 20`), 0.1 kg of honey gives no risk on a day with 0.2 kg of nectar, but 0.6 kg gives 0.18%, because foragers turn to building.

**The rule doesn't hold of a trial's risk.** Leaving less also cuts more comb, and the colony grows differently from then on. One of the tests' colonies has a 75% chance of leaving in a year if 2 kg is left, and 77% if 4 kg is. The gap can be wide: on other days it has 26% for 10 kg, and 58% for 11 kg. Combs are cut whole, so up to a comb more is left than you asked, and there the plan for 10 kg happens to leave more. That's why `recommend` wants every larger amount to be safe too. Each visit's `left` says what really stayed.

## What's only tested

Besides those named above:

- How a bloom's yield climbs and falls, and which plants are named on a day.
- That as many bees build as can be kept at work, how the jobs are shared while they do, and how much comb they want. How many eggs are laid in a full hive or on the day of a swarm, and which cells the young and the food go in.
- That a start whose food fits beside its young is accepted, and that one with no young gets the same answers as before young could be given.
- How long an adult lives, how many larvae die when the honey runs out, and how fast honey is sealed.
- When queen cells appear, how long their warning and the wait for a new queen last, and how many bees a swarm takes.
- The order in which advice picks combs, and the unsealed honey in a harvest.
- The order of a day's signs.
- That the order of a plan or of harvest days doesn't matter. A trial's expected honey, swarms and lowest stores.
- The Rust caller, with its options, its warnings and how it shows a recommendation.

Arithmetic and the ranges of inputs are checked at run time. That no call panics is tested at the ends of the ranges, and on drawn colonies that grow, swarm, starve and are harvested. Nothing here shows that real bees behave like the model.

The caller's pooling is tested on thousands of drawn sets of notes: that it agrees with a slow model, that their order changes no day's offer, that a plant is never in flower on a day that none of its notes covers, and that it never offers more than the largest peak in its notes.

## Where things are

| Path | What it has |
|-|-|
| hive.stet, trial.stet | The hive, its day, and trials of plans |
| recommendation.stet | How much to leave |
| by_hand.stet | What the proofs mean by living a plan by hand, and the proofs about lean spells |
| risk.stet | The proof that less honey doesn't make a day safer |
| colony/ | The calendar, lean spells, the combs, the adults, and the rules that they follow |
| hosts/rust/ | The caller and its tests, which test/hosts.sh builds and runs |
| test/readme.sh | Runs this page's commands and its example programs in a fresh copy, beginning with the release |
