//! Reads the options that follow the notes.
use crate::{days, MG_PER_KG, PPM_PER_PERCENT};
use stet_hive::{LeanSpell, Question};

/// Returns the question that the options ask, or none if there are no options.
/// The library checks these ranges too, but only after the first year has been printed.
pub fn question(options: &[String]) -> Result<Option<Question>, String> {
    if options.is_empty() {
        return Ok(None);
    }
    let (mut harvest_days, mut risk_percent, mut spells) = (None, None, Vec::new());
    for pair in options.chunks(2) {
        let name = pair[0].as_str();
        let value = pair.get(1).ok_or(format!("{name} needs a value"));
        match name {
            "--harvest" if harvest_days.is_none() => harvest_days = Some(day_list(value?)?),
            "--risk" if risk_percent.is_none() => risk_percent = Some(percent(value?)?),
            "--harvest" | "--risk" => return Err(format!("{name} is given twice")),
            "--lean" if spells.len() < 4 => spells.push(spell(value?)?),
            "--lean" => return Err("give at most four of --lean".into()),
            _ => return Err(format!("{name:?} isn't an option")),
        }
    }
    Ok(Some(Question {
        harvest_days: harvest_days.ok_or("--risk and --lean need --harvest")?,
        limit_ppm: risk_percent.unwrap_or(10) * PPM_PER_PERCENT,
        spells,
        step_mg: MG_PER_KG,
        largest_mg: 48 * MG_PER_KG,
    }))
}

fn day_list(text: &str) -> Result<Vec<i64>, String> {
    let days: Vec<i64> = text.split(',').map(days::parse).collect::<Result<_, _>>()?;
    if days.len() > 12 {
        return Err("give at most 12 harvest days".into());
    }
    Ok(days)
}

fn spell(text: &str) -> Result<LeanSpell, String> {
    let misshapen = || format!("{text:?} isn't a spell such as 346-110:25");
    let (stretch, share) = text.split_once(':').ok_or_else(misshapen)?;
    let (first, last) = stretch.split_once('-').ok_or_else(misshapen)?;
    Ok(LeanSpell { first_day: days::parse(first)?, last_day: days::parse(last)?, percent: percent(share)? })
}

fn percent(text: &str) -> Result<i64, String> {
    text.parse()
        .ok()
        .filter(|percent| (0..=100).contains(percent))
        .ok_or(format!("{text:?} isn't a whole percent from 0 to 100"))
}
