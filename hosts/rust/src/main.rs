//! Raises a colony on pooled flowering notes, and compares ways of harvesting it or says how much
//! honey to leave.
mod days;
mod notes;
mod options;

use days::days_between;
use std::{env, error::Error, fs, process::ExitCode};
use stet_hive::{
    Calendar, CombView, Day, Hive, HiveSize, LeanSpell, Question, Rates, Recommendation, Start, Swarming,
    Visit, Visited,
};

type Fallible<T> = Result<T, Box<dyn Error>>;

const USAGE: &str =
    "usage: apiary NOTES.csv [--harvest DAY,DAY... [--risk PERCENT] [--lean FIRST-LAST:PERCENT]...]";
const MG_PER_KG: i64 = 1_000_000;
const PPM_PER_PERCENT: i64 = 10_000;
const MARCH_1: i64 = 60;
const TIMINGS: [(&str, [i64; 2]); 3] =
    [("mid-flow", [115, 290]), ("end of flow", [165, 345]), ("dry season", [205, 20])];

fn main() -> ExitCode {
    let arguments: Vec<String> = env::args_os().skip(1).map(|word| word.to_string_lossy().into()).collect();
    let [path, options @ ..] = &arguments[..] else {
        eprintln!("{USAGE}");
        return ExitCode::from(2);
    };
    let question = match options::question(options) {
        Ok(question) => question,
        Err(why) => {
            eprintln!("{why}\n{USAGE}");
            return ExitCode::from(2);
        }
    };
    match run(path, question) {
        Ok(()) => ExitCode::SUCCESS,
        Err(why) => {
            eprintln!("{path}: {why}");
            ExitCode::FAILURE
        }
    }
}

fn run(path: &str, question: Option<Question>) -> Fallible<()> {
    let calendar = Calendar::new(&notes::pool(&fs::read_to_string(path)?)?)?;
    let start = Start::with_defaults(MARCH_1, 8000);
    let mut hive = Hive::new(&calendar, &HiveSize::with_defaults(), &Rates::with_defaults(), &start)?;
    show_first_year(&mut hive, &calendar)?;
    match question {
        Some(question) => recommend(&hive, &question),
        None => compare_plans(&hive),
    }
}

fn show_first_year(hive: &mut Hive, calendar: &Calendar) -> Fallible<()> {
    println!("A swarm's first year, with no harvest");
    println!("(o young, : pollen, + honey, # ripe, - mostly empty, . bare bar)\n");
    println!("day  adults  honey kg  combs                     in flower, and signs");
    let mut signs = Vec::new();
    for elapsed in 0..365 {
        let day = hive.live_day()?;
        for sign in signs_of(&day) {
            if !signs.contains(&sign) {
                signs.push(sign);
            }
        }
        if elapsed % 14 == 0 {
            let combs: String = hive.combs()?.iter().map(symbol).collect();
            let remarks = [calendar.plants_on(day.day)?, std::mem::take(&mut signs)].concat().join(", ");
            println!(
                "{:3}  {:6}  {:8.1}  {combs}  {remarks}",
                day.day,
                day.population.adults,
                kg(day.stores.honey_mg)
            );
        }
    }
    Ok(())
}

fn compare_plans(hive: &Hive) -> Fallible<()> {
    println!("\nIts second year, with a harvest for each rainy season");
    let timings = TIMINGS.map(|(name, [first, second])| format!("{name} is days {first} and {second}"));
    println!("({}, whatever the notes say)\n", timings.join(", "));
    println!("harvest at   leave kg  cut kg  expect kg  wax costs kg  lowest kg  swarms  may leave");
    for (name, days) in TIMINGS {
        for leave_kg in [0, 5, 10, 15, 20] {
            let plan = days.map(|day| Visit { day, leave_mg: leave_kg * MG_PER_KG });
            let trial = hive.try_plan(&plan, 365)?;
            println!(
                "{name:11}  {leave_kg:8}  {:6.1}  {:9.1}  {:12.1}  {:9.1}  {:6}  {:8.0}%",
                kg(trial.harvested_mg),
                kg(trial.expected_mg),
                kg(trial.rebuilding.honey_mg),
                kg(trial.lowest_honey_mg),
                trial.swarms,
                trial.gone_ppm as f64 / PPM_PER_PERCENT as f64,
            );
        }
    }
    Ok(())
}

fn recommend(hive: &Hive, question: &Question) -> Fallible<()> {
    let answer = hive.recommend(question)?;
    let today = hive.today()?;
    println!("\nHow much to leave, following the colony for {} days from day {today}", answer.day_count);
    show_amounts(question, &answer);
    if let Some(recommended) = &answer.recommended {
        show_visits(&recommended.visits);
    }
    println!();
    warn_of_early_spells(question, today);
    match answer.recommended {
        Some(recommended) => println!("Leave {} kg.", recommended.leave_mg / MG_PER_KG),
        None => println!("No amount is safe enough."),
    }
    Ok(())
}

/// A spell comes the next time that its first day does, so one that's meant to follow a harvest may not.
fn warn_of_early_spells(question: &Question, today: i64) {
    let wait_for = |day| days_between(today, day);
    let visits = question.harvest_days.iter().copied();
    let first_visit = visits.min_by_key(|&day| wait_for(day)).expect("a question has a harvest day");
    for spell in &question.spells {
        if wait_for(spell.first_day) + days_between(spell.first_day, spell.last_day) < wait_for(first_visit) {
            println!("Warning: {} is over before the first harvest, on day {first_visit}.", name_of(spell));
        }
    }
}

fn name_of(spell: &LeanSpell) -> String {
    format!("{}-{} at {}%", spell.first_day, spell.last_day, spell.percent)
}

/// Prints a row for each amount, with a pair of columns for each future.
fn show_amounts(question: &Question, answer: &Recommendation) {
    let limit = question.limit_ppm / PPM_PER_PERCENT;
    println!("(* is a risk over {limit}%. Risks are rounded up. Other amounts aren't vouched for)\n");
    show_row("", ["ordinary".to_string()].into_iter().chain(question.spells.iter().map(name_of)));
    show_row("leave kg", answer.unharvested_ppm.iter().map(|_| "risk  cut kg".to_string()));

    let cell = |gone_ppm: i64, cut_mg: i64| {
        let mark = if gone_ppm > question.limit_ppm { '*' } else { ' ' };
        format!("{:.1}%{mark} {:6.1}", (gone_ppm as f64 / 1000.0).ceil() / 10.0, kg(cut_mg))
    };
    for amount in &answer.amounts {
        let cells = amount.outcomes.iter().map(|outcome| cell(outcome.gone_ppm, outcome.harvested_mg));
        show_row(&(amount.leave_mg / MG_PER_KG).to_string(), cells);
    }
    show_row("no harvest", answer.unharvested_ppm.iter().map(|&gone_ppm| cell(gone_ppm, 0)));
}

fn show_row(heading: &str, cells: impl Iterator<Item = String>) {
    println!("{heading:>10}{}", cells.map(|cell| format!("{cell:>18}")).collect::<String>());
}

fn show_visits(visits: &[Visited]) {
    println!("\nThe recommended harvests, in the ordinary future\n");
    println!("day  cut kg  left kg  wax costs kg  bars cut");
    for Visited { visit, harvest } in visits {
        let bars: Vec<String> = harvest.bars.iter().map(i64::to_string).collect();
        println!(
            "{:3}  {:6.1}  {:7.1}  {:12.1}  {}",
            visit.day,
            kg(harvest.taken.honey_mg),
            kg(harvest.left.honey_mg),
            kg(harvest.rebuilding.honey_mg),
            if bars.is_empty() { "none".into() } else { bars.join(" ") },
        );
    }
}

fn signs_of(day: &Day) -> Vec<String> {
    let mut signs: Vec<String> = day.departure.signs.iter().map(|sign| format!("[{sign:?}]")).collect();
    if matches!(day.swarming, Swarming::QueenCells(_)) {
        signs.push("[QueenCells]".into());
    }
    if day.swarm.is_some() {
        signs.push("[Swarmed]".into());
    }
    signs
}

fn symbol(comb: &CombView) -> char {
    let most = comb.pollen_cells.max(comb.honey_cells).max(comb.empty_cells);
    if comb.is_ripe {
        '#'
    } else if comb.young_cells > 0 {
        'o'
    } else if most == 0 {
        '.'
    } else if most == comb.honey_cells {
        '+'
    } else if most == comb.pollen_cells {
        ':'
    } else {
        '-'
    }
}

fn kg(mg: i64) -> f64 {
    mg as f64 / MG_PER_KG as f64
}
