//! Reads days of the year, and counts between them. Day 1 is 1 January, and there are no leap days.

pub const YEAR: i64 = 365;

pub fn parse(field: &str) -> Result<i64, String> {
    field
        .parse()
        .ok()
        .filter(|day| (1..=YEAR).contains(day))
        .ok_or(format!("{field:?} isn't a day of the year"))
}

/// Counts the days until `to` next comes, which is 0 if it's the same day.
pub fn days_between(from: i64, to: i64) -> i64 {
    (to - from).rem_euclid(YEAR)
}

/// Returns the day of the year for a day that has been counted past either end of it.
pub fn wrap(day: i64) -> i64 {
    (day - 1).rem_euclid(YEAR) + 1
}
