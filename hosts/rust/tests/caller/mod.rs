//! Runs the caller, and reads figures out of what it prints.
use std::fs;
use std::process::Command;

pub const SAMPLE_PATH: &str = "notes.csv";
pub const SAMPLE_NOTES: &str = include_str!("../../notes.csv");

/// Saves the notes under a name that no other test uses, and returns their path.
pub fn save(name: &str, notes: &str) -> String {
    let path = format!("{}/{name}.csv", env!("CARGO_TARGET_TMPDIR"));
    fs::write(&path, notes).unwrap();
    path
}

/// How one run of the caller ended.
pub struct Run {
    command: String,
    code: Option<i32>,
    stdout: String,
    stderr: String,
}

/// Runs the caller on the notes at this path, which is left out if it's empty.
pub fn apiary(path: &str, options: &str) -> Run {
    let arguments = [path].into_iter().filter(|path| !path.is_empty()).chain(options.split_whitespace());
    let output = Command::new(env!("CARGO_BIN_EXE_apiary")).args(arguments).output().unwrap();
    Run {
        command: format!("apiary {path} {options}"),
        code: output.status.code(),
        stdout: String::from_utf8(output.stdout).unwrap(),
        stderr: String::from_utf8(output.stderr).unwrap(),
    }
}

impl Run {
    /// Checks that it succeeded with no message, and returns its output.
    #[track_caller]
    pub fn report(self) -> String {
        assert_eq!((self.code, self.stderr.as_str()), (Some(0), ""), "{}", self.command);
        self.stdout
    }

    /// Checks that it ended with this exit code and no output, and returns its message.
    #[track_caller]
    pub fn refusal(self, code: i32) -> String {
        assert_eq!((self.code, self.stdout.as_str()), (Some(code), ""), "{}", self.command);
        self.stderr
    }
}

/// Returns the rest of the row that begins with these words, with one space between its columns.
pub fn row(report: &str, heading: &str) -> String {
    report
        .lines()
        .map(|line| line.split_whitespace().collect::<Vec<_>>().join(" "))
        .find_map(|line| Some(line.strip_prefix(heading)?.strip_prefix(' ')?.to_string()))
        .unwrap()
}

/// Returns a day's adults, its honey in kg, and what's in flower.
pub fn on_day(report: &str, day: &str) -> [String; 3] {
    let row = row(report, day);
    let columns: Vec<&str> = row.splitn(4, ' ').collect();
    [columns[0], columns[1], columns[3]].map(String::from)
}

/// Returns the kg that a plan cuts, and the chance that the colony leaves.
pub fn cut_and_risk(report: &str, plan: &str) -> [String; 2] {
    let row = row(report, plan);
    let columns: Vec<&str> = row.split(' ').collect();
    [columns[0], columns[5]].map(String::from)
}

/// Returns the risk of leaving this amount, in each future.
pub fn risks(report: &str, leave_kg: i64) -> Vec<String> {
    let (_, table) = report.split_once("How much to leave").unwrap();
    row(table, &leave_kg.to_string()).split(' ').step_by(2).map(String::from).collect()
}

/// Returns what the recommended visit on this day cuts, leaves and costs in kg, and then its bars.
pub fn visit(report: &str, day: i64) -> String {
    let (_, table) = report.split_once("The recommended harvests").unwrap();
    row(table, &day.to_string())
}

/// Returns the lines after the report's last blank one, and checks that no warning is anywhere else.
pub fn ending(report: &str) -> Vec<&str> {
    let (tables, ending) = report.rsplit_once("\n\n").unwrap();
    assert!(!tables.contains("Warning"));
    ending.lines().collect()
}
