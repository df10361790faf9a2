//! Runs the caller as a beekeeper would.
use std::process::{Command, Output};

fn apiary(arguments: &[&str]) -> Output {
    Command::new(env!("CARGO_BIN_EXE_apiary")).args(arguments).output().unwrap()
}

#[test]
fn the_sample_notes_give_a_year_and_a_table_of_plans() {
    let output = apiary(&["notes.csv"]);
    assert!(output.status.success());
    let text = String::from_utf8(output.stdout).unwrap();
    assert!(text.contains("[Swarmed]"));

    let rows = text.lines().filter(|line| line.starts_with("end of flow"));
    let risks: Vec<&str> = rows.map(|row| row.rsplit(' ').next().unwrap()).collect();
    assert_eq!(risks, ["94%", "77%", "44%", "5%", "5%"]);
}

#[test]
fn mistakes_are_reported() {
    assert_eq!(apiary(&[]).status.code(), Some(2));
    let output = apiary(&["Cargo.toml"]);
    assert_eq!(output.status.code(), Some(1));
    assert!(String::from_utf8(output.stderr).unwrap().starts_with("Cargo.toml: line 1: expected"));
}
