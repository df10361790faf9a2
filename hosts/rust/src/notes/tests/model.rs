//! A slow model of the rules in README.md and NOTES.md. It works on sets of days, and shares no code
//! with `pool`.
use super::{bloom, sorted, Figures};
use std::collections::BTreeSet;
use stet_hive::Bloom;

/// Lists a note's days in order.
pub fn days_of(&[first, _, last, ..]: &Figures) -> Vec<i64> {
    if first <= last {
        (first..=last).collect()
    } else {
        (first..=365).chain(1..=last).collect()
    }
}

/// Returns the flowerings that one plant's notes should pool to.
pub fn model(plant: &str, notes: &[Figures]) -> Vec<Bloom> {
    let mut stretches: Vec<BTreeSet<i64>> = Vec::new();
    for note in notes {
        let days = BTreeSet::from_iter(days_of(note));
        let (apart, sharing): (Vec<_>, Vec<_>) = stretches.into_iter().partition(|s| s.is_disjoint(&days));
        stretches = apart;
        stretches.push(sharing.into_iter().flatten().chain(days).collect());
    }

    let mut flowerings = Vec::new();
    for stretch in stretches {
        let own: Vec<&Figures> = notes.iter().filter(|note| stretch.contains(&note[0])).collect();
        let mean = |of: &dyn Fn(&Figures) -> i64| own.iter().map(|n| of(n)).sum::<i64>() / own.len() as i64;
        let place = |days: &[i64], day| days.iter().position(|&other| other == day).unwrap() as i64;

        // Lay the year out from a day with no flowers, or else from the lowest day that's followed
        // soonest by all of the peaks.
        let days_to_see_peaks = |from: i64| {
            let mut unseen: BTreeSet<i64> = own.iter().map(|note| note[1]).collect();
            (from..=365).chain(1..from).position(|day| unseen.remove(&day) && unseen.is_empty()).unwrap()
        };
        let origin = (1..=365)
            .find(|day| !stretch.contains(day))
            .unwrap_or_else(|| (1..=365).min_by_key(|&day| (days_to_see_peaks(day), day)).unwrap());
        let year: Vec<i64> = (origin..=365).chain(1..origin).collect();
        let peak = mean(&|note| place(&year, note[1]));
        let rise = mean(&|note| place(&days_of(note), note[1]));
        let fall = mean(&|note| days_of(note).len() as i64 - 1 - place(&days_of(note), note[1]));
        let [first, peak, last] = [peak - rise, peak, peak + fall].map(|n| year[n.rem_euclid(365) as usize]);
        let [honey_mg, pollen_mg] = [3, 4].map(|column| mean(&|note| note[column] * 1000));
        flowerings.push(Bloom { honey_mg, pollen_mg, ..bloom(plant, [first, peak, last, 0, 0]) });
    }
    sorted(flowerings)
}
