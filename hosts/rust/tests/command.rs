//! Runs the caller as a beekeeper would.
use std::fs;
use std::process::{Command, Output};

fn apiary(arguments: &[&str]) -> Output {
    Command::new(env!("CARGO_BIN_EXE_apiary")).args(arguments).output().unwrap()
}

/// Saves the notes under a name that no other test uses, and returns what the caller prints for them.
fn report(name: &str, notes: &str) -> String {
    let path = format!("{}/{name}.csv", env!("CARGO_TARGET_TMPDIR"));
    fs::write(&path, notes).unwrap();
    let output = apiary(&[&path]);
    assert!(output.status.success());
    String::from_utf8(output.stdout).unwrap()
}

/// Returns the rest of the row that begins with these words, with one space between its columns.
fn row(report: &str, heading: &str) -> String {
    report
        .lines()
        .map(|line| line.split_whitespace().collect::<Vec<_>>().join(" "))
        .find_map(|line| Some(line.strip_prefix(heading)?.strip_prefix(' ')?.to_string()))
        .unwrap()
}

/// Returns a day's adults, its honey in kg, and what's in flower.
fn on_day(report: &str, day: &str) -> [String; 3] {
    let row = row(report, day);
    let columns: Vec<&str> = row.splitn(4, ' ').collect();
    [columns[0], columns[1], columns[3]].map(String::from)
}

/// Returns the kg that a plan cuts, and the chance that the colony leaves.
fn cut_and_risk(report: &str, plan: &str) -> [String; 2] {
    let row = row(report, plan);
    let columns: Vec<&str> = row.split(' ').collect();
    [columns[0], columns[5]].map(String::from)
}

#[test]
fn the_sample_notes_give_a_year_and_a_table_of_plans() {
    let output = apiary(&["notes.csv"]);
    assert!(output.status.success());
    let text = String::from_utf8(output.stdout).unwrap();
    assert!(text.contains("[Swarmed]"));

    let rows = text.lines().filter(|line| line.starts_with("end of flow"));
    let risks: Vec<&str> = rows.map(|row| row.rsplit(' ').next().unwrap()).collect();
    assert_eq!(risks, ["94%", "77%", "44%", "5%", "5%"]);
}

#[test]
fn a_plant_may_flower_in_both_rainy_seasons() {
    let report = report(
        "two-seasons",
        "Akello,Coffee,75,105,135,900,200\n\
         Akello,Coffee,265,295,320,900,200\n\
         Akello,Weeds,1,180,365,150,60\n",
    );
    assert_eq!(on_day(&report, "102"), ["2482", "2.4", "Coffee, Weeds"]);
    assert_eq!(on_day(&report, "298"), ["8377", "14.3", "Coffee, Weeds"]);
    assert_eq!(on_day(&report, "17")[2], "Weeds");
    assert_eq!(cut_and_risk(&report, "end of flow 5"), ["16.8", "46%"]);
}

#[test]
fn the_sample_notes_need_no_season_in_their_names() {
    let without_seasons = |text: &str| text.replace(" (first rains)", "").replace(" (second rains)", "");
    let sample = include_str!("../notes.csv");
    let plain = report("plain-names", &without_seasons(sample));
    assert_eq!(cut_and_risk(&plain, "end of flow 10"), ["50.5", "44%"]);
    assert_eq!(plain, without_seasons(&report("sample", sample)));
}

#[test]
fn a_capital_letter_does_not_make_another_plant() {
    let report = report("capitals", "Akello,Coffee,45,105,135,900,200\nMugisha,coffee,45,105,135,900,200\n");
    assert_eq!(on_day(&report, "116"), ["10093", "10.6", "Coffee"]);
}

#[test]
fn the_table_says_which_days_its_headings_stand_for() {
    let report = report("late-flow", "Akello,Coffee,140,170,210,900,200\n");
    assert!(report.contains(
        "(mid-flow is days 115 and 290, end of flow is days 165 and 345, dry season is days 205 and 20, \
         whatever the notes say)"
    ));
}

#[test]
fn mistakes_are_reported() {
    assert_eq!(apiary(&[]).status.code(), Some(2));
    let output = apiary(&["Cargo.toml"]);
    assert_eq!(output.status.code(), Some(1));
    assert!(String::from_utf8(output.stderr).unwrap().starts_with("Cargo.toml: line 1: expected"));
}
