//! Pools the beekeepers' flowering notes into one bloom for each flowering of each plant.
use crate::days::{self, days_between, wrap, YEAR};
use std::collections::{BTreeMap, BTreeSet};
use stet_hive::Bloom;

/// Reads lines of `keeper,plant,first,peak,last,honey,pollen`. Notes of one flowering are averaged.
/// Names that differ only in capitals are one plant, which is spelled as in its first note.
pub fn pool(text: &str) -> Result<Vec<Bloom>, String> {
    let mut by_plant: BTreeMap<String, Vec<Bloom>> = BTreeMap::new();
    // Some editors and spreadsheets begin with a byte order mark, or end lines with a carriage return.
    let text = text.trim_start_matches('\u{feff}').replace("\r\n", "\n");
    for (index, line) in text.split(['\n', '\r']).map(str::trim).enumerate() {
        if line.is_empty() || line.starts_with('#') {
            continue;
        }
        let mut note = parse(line).map_err(|why| format!("line {}: {why}", index + 1))?;
        let notes = by_plant.entry(note.plant.to_lowercase()).or_default();
        if let Some(first) = notes.first() {
            note.plant.clone_from(&first.plant);
        }
        notes.push(note);
    }
    let mut blooms: Vec<Bloom> = by_plant.into_values().flat_map(flowerings).collect();
    blooms.sort_by(|a, b| a.plant.cmp(&b.plant));
    Ok(blooms)
}

fn parse(line: &str) -> Result<Bloom, String> {
    let fields: Vec<&str> = line.split(',').map(str::trim).collect();
    let [_keeper, plant, first, peak, last, honey, pollen] = fields[..] else {
        return Err("expected keeper,plant,first,peak,last,honey,pollen".into());
    };
    let note = Bloom {
        plant: name(plant)?,
        first_day: days::parse(first)?,
        peak_day: days::parse(peak)?,
        last_day: days::parse(last)?,
        honey_mg: milligrams(honey)?,
        pollen_mg: milligrams(pollen)?,
    };
    // The library checks this too, but an average could hide one bad note.
    if days_between(note.first_day, note.peak_day) > days_between(note.first_day, note.last_day) {
        return Err("the peak isn't between the first and last days".into());
    }
    Ok(note)
}

/// Some spreadsheets put quotation marks around their text.
fn name(field: &str) -> Result<String, String> {
    let quoted = field.strip_prefix('"').and_then(|rest| rest.strip_suffix('"'));
    match quoted.map_or(field, str::trim) {
        "" => Err("the plant has no name".into()),
        name => Ok(name.into()),
    }
}

fn milligrams(grams: &str) -> Result<i64, String> {
    let grams: i64 = grams
        .parse()
        .ok()
        .filter(|grams| (0..=1_000_000).contains(grams))
        .ok_or(format!("{grams:?} isn't from 0 to 1000000 grams"))?;
    Ok(grams * 1000)
}

/// Splits one plant's notes into flowerings, and averages each.
fn flowerings(notes: Vec<Bloom>) -> Vec<Bloom> {
    let breaks = breaks(&notes);
    if breaks.len() < 2 {
        // One flowering covers the whole year, so it has no first day to count its peaks from.
        return vec![average(&notes, start_of_peaks(&notes))];
    }

    // A flowering starts at the last break on or before its notes, which may be in the year before.
    let mut by_start: BTreeMap<i64, Vec<Bloom>> = BTreeMap::new();
    for note in notes {
        let passed = breaks.partition_point(|&day| day <= note.first_day);
        let start = breaks[passed.checked_sub(1).unwrap_or(breaks.len() - 1)];
        by_start.entry(start).or_default().push(note);
    }
    by_start.iter().map(|(&start, notes)| average(notes, start)).collect()
}

/// Lists, in order, the days that no note runs into from the day before. Two notes share a day,
/// directly or through others, just when no break parts them.
fn breaks(notes: &[Bloom]) -> Vec<i64> {
    // This has two years of days, so that a note over the new year is all in one piece.
    let mut is_run_into = [false; 2 * YEAR as usize + 1];
    for note in notes {
        let last_day = note.first_day + days_between(note.first_day, note.last_day);
        is_run_into[note.first_day as usize + 1..=last_day as usize].fill(true);
    }
    (1..=YEAR).filter(|&day| !is_run_into[day as usize] && !is_run_into[(day + YEAR) as usize]).collect()
}

/// Finds where the shortest stretch that holds every peak begins. A tie goes to the lowest day of the year.
fn start_of_peaks(notes: &[Bloom]) -> i64 {
    let peaks: BTreeSet<i64> = notes.iter().map(|note| note.peak_day).collect();
    let length_from = |start| peaks.iter().map(|&peak| days_between(start, peak)).max();
    peaks.iter().copied().min_by_key(|&start| (length_from(start), start)).expect("a plant has a note")
}

/// Peaks are counted forward from `start`, so that 30 December and 3 January can give 1 January.
fn average(notes: &[Bloom], start: i64) -> Bloom {
    let mean = |of: &dyn Fn(&Bloom) -> i64| notes.iter().map(of).sum::<i64>() / notes.len() as i64;
    let peak = start + mean(&|note| days_between(start, note.peak_day));
    Bloom {
        plant: notes[0].plant.clone(),
        first_day: wrap(peak - mean(&|note| days_between(note.first_day, note.peak_day))),
        peak_day: wrap(peak),
        last_day: wrap(peak + mean(&|note| days_between(note.peak_day, note.last_day))),
        honey_mg: mean(&|note| note.honey_mg),
        pollen_mg: mean(&|note| note.pollen_mg),
    }
}

#[cfg(test)]
mod tests;
