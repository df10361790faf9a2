//! Raises a colony on pooled flowering notes, and compares ways of harvesting it.
mod notes;

use std::{env, error::Error, fs, process::ExitCode};
use stet_hive::{Calendar, CombView, Day, Hive, HiveSize, Rates, Start, Swarming, Visit};

type Outcome<T> = Result<T, Box<dyn Error>>;

const MG_PER_KG: i64 = 1_000_000;
const MARCH_1: i64 = 60;
const TIMINGS: [(&str, [i64; 2]); 3] =
    [("mid-flow", [115, 290]), ("end of flow", [165, 345]), ("dry season", [205, 20])];

fn main() -> ExitCode {
    let arguments: Vec<String> = env::args().skip(1).collect();
    let [path] = &arguments[..] else {
        eprintln!("usage: apiary NOTES.csv");
        return ExitCode::from(2);
    };
    match run(path) {
        Ok(()) => ExitCode::SUCCESS,
        Err(why) => {
            eprintln!("{path}: {why}");
            ExitCode::FAILURE
        }
    }
}

fn run(path: &str) -> Outcome<()> {
    let calendar = Calendar::new(&notes::pool(&fs::read_to_string(path)?)?)?;
    let start = Start::with_defaults(MARCH_1, 8000);
    let mut hive = Hive::new(&calendar, &HiveSize::with_defaults(), &Rates::with_defaults(), &start)?;
    show_first_year(&mut hive, &calendar)?;
    compare_plans(&hive)
}

fn show_first_year(hive: &mut Hive, calendar: &Calendar) -> Outcome<()> {
    println!("A swarm's first year, with no harvest");
    println!("(o young, : pollen, + honey, # ripe, - mostly empty, . bare bar)\n");
    println!("day  adults  honey kg  combs                     in flower, and signs");
    let mut signs = Vec::new();
    for elapsed in 0..365 {
        let day = hive.live_day()?;
        for sign in signs_of(&day) {
            if !signs.contains(&sign) {
                signs.push(sign);
            }
        }
        if elapsed % 14 == 0 {
            let combs: String = hive.combs()?.iter().map(symbol).collect();
            let remarks = [calendar.plants_on(day.day)?, std::mem::take(&mut signs)].concat().join(", ");
            println!(
                "{:3}  {:6}  {:8.1}  {combs}  {remarks}",
                day.day,
                day.population.adults,
                kg(day.stores.honey_mg)
            );
        }
    }
    Ok(())
}

fn compare_plans(hive: &Hive) -> Outcome<()> {
    println!("\nIts second year, with a harvest for each rainy season");
    let timings = TIMINGS.map(|(name, [first, second])| format!("{name} is days {first} and {second}"));
    println!("({}, whatever the notes say)\n", timings.join(", "));
    println!("harvest at   leave kg  cut kg  expect kg  wax costs kg  lowest kg  swarms  may leave");
    for (name, days) in TIMINGS {
        for leave_kg in [0, 5, 10, 15, 20] {
            let plan = days.map(|day| Visit { day, leave_mg: leave_kg * MG_PER_KG });
            let trial = hive.try_plan(&plan, 365)?;
            println!(
                "{name:11}  {leave_kg:8}  {:6.1}  {:9.1}  {:12.1}  {:9.1}  {:6}  {:8.0}%",
                kg(trial.harvested_mg),
                kg(trial.expected_mg),
                kg(trial.rebuilding.honey_mg),
                kg(trial.lowest_honey_mg),
                trial.swarms,
                trial.gone_ppm as f64 / 10_000.0,
            );
        }
    }
    Ok(())
}

fn signs_of(day: &Day) -> Vec<String> {
    let mut signs: Vec<String> = day.departure.signs.iter().map(|sign| format!("[{sign:?}]")).collect();
    if matches!(day.swarming, Swarming::QueenCells(_)) {
        signs.push("[QueenCells]".into());
    }
    if day.swarm.is_some() {
        signs.push("[Swarmed]".into());
    }
    signs
}

fn symbol(comb: &CombView) -> char {
    let most = comb.pollen_cells.max(comb.honey_cells).max(comb.empty_cells);
    if comb.is_ripe {
        '#'
    } else if comb.young_cells > 0 {
        'o'
    } else if most == 0 {
        '.'
    } else if most == comb.honey_cells {
        '+'
    } else if most == comb.pollen_cells {
        ':'
    } else {
        '-'
    }
}

fn kg(mg: i64) -> f64 {
    mg as f64 / MG_PER_KG as f64
}
