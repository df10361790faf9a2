//! Runs the caller as a beekeeper would.
mod caller;

use caller::{apiary, cut_and_risk, ending, on_day, risks, row, save, visit, SAMPLE_NOTES, SAMPLE_PATH};

#[test]
fn the_sample_notes_give_the_saved_report() {
    assert_eq!(apiary(SAMPLE_PATH, "").report(), include_str!("sample_report.txt"));
}

#[test]
fn a_dwindling_colony_is_shown_before_it_dies() {
    let report = apiary(&save("no-pollen", "Akello,Banana,1,120,365,400,0\n"), "").report();
    for (day, remarks) in [
        ("60", "Banana"),
        ("74", "Banana"),
        ("88", "Banana, [Dwindling]"),
        ("102", "Banana, [Dwindling]"),
        ("116", "Banana, [Dwindling], [NoBees]"),
        ("130", "Banana, [NoBees]"),
    ] {
        assert_eq!(on_day(&report, day)[2], remarks, "day {day}");
    }
}

#[test]
fn a_plant_may_flower_in_both_rainy_seasons() {
    let notes = "Akello,Coffee,75,105,135,900,200\n\
                 Akello,Coffee,265,295,320,900,200\n\
                 Akello,Weeds,1,180,365,150,60\n";
    let report = apiary(&save("two-seasons", notes), "").report();
    assert_eq!(on_day(&report, "102"), ["2482", "2.4", "Coffee, Weeds"]);
    assert_eq!(on_day(&report, "298"), ["8377", "14.3", "Coffee, Weeds"]);
    assert_eq!(on_day(&report, "17")[2], "Weeds");
    assert_eq!(cut_and_risk(&report, "end of flow 5"), ["16.8", "46%"]);
}

#[test]
fn the_sample_notes_need_no_season_in_their_names() {
    let without_seasons = |text: &str| text.replace(" (first rains)", "").replace(" (second rains)", "");
    let plain = apiary(&save("plain-names", &without_seasons(SAMPLE_NOTES)), "").report();
    assert_eq!(cut_and_risk(&plain, "end of flow 10"), ["50.5", "44%"]);
    assert_eq!(plain, without_seasons(&apiary(&save("sample", SAMPLE_NOTES), "").report()));
}

#[test]
fn a_capital_letter_does_not_make_another_plant() {
    let notes = "Akello,Coffee,45,105,135,900,200\nMugisha,coffee,45,105,135,900,200\n";
    let report = apiary(&save("capitals", notes), "").report();
    assert_eq!(on_day(&report, "116"), ["10093", "10.6", "Coffee"]);
}

#[test]
fn the_swarm_brings_no_honey_and_starves_at_once_if_little_is_in_flower() {
    let notes: String = SAMPLE_NOTES.split_inclusive('\n').filter(|line| !line.contains("Albizia")).collect();
    let report = apiary(&save("no-albizia", &notes), "").report();
    assert_eq!(on_day(&report, "60"), ["3696", "0.0", "Banana, Black-jack, [LowStores], [NoOpenBrood]"]);
}

#[test]
fn notes_that_hold_only_a_comment_are_accepted_and_nothing_is_safe() {
    let path = save("only-a-comment", "# Nothing is in flower.\n");
    let report = apiary(&path, "").report();
    assert_eq!(on_day(&report, "60"), ["0", "0.0", "[NoBees]"]);
    for timing in ["mid-flow", "end of flow", "dry season"] {
        for leave_kg in [0, 5, 10, 15, 20] {
            assert_eq!(cut_and_risk(&report, &format!("{timing} {leave_kg}"))[1], "100%");
        }
    }
    assert_eq!(ending(&apiary(&path, "--harvest 165").report()), ["No amount is safe enough."]);
}

#[test]
fn the_table_says_which_days_its_headings_stand_for() {
    let report = apiary(&save("late-flow", "Akello,Coffee,140,170,210,900,200\n"), "").report();
    assert!(report.contains(
        "(mid-flow is days 115 and 290, end of flow is days 165 and 345, dry season is days 205 and 20, \
         whatever the notes say)"
    ));
}

#[test]
fn the_last_line_says_how_much_to_leave() {
    for (options, last_line) in [
        ("--harvest 165,345", "Leave 14 kg."),
        ("--lean 346-110:25 --harvest 165,345", "Leave 17 kg."),
        ("--harvest 115,290 --lean 346-110:25", "Leave 6 kg."),
        ("--harvest 165,345 --lean 233-365:0", "No amount is safe enough."),
        ("--risk 100 --harvest 165,345 --lean 233-365:0", "Leave 0 kg."),
    ] {
        assert_eq!(apiary(SAMPLE_PATH, options).report().lines().last(), Some(last_line), "{options}");
    }
}

#[test]
fn the_recommendation_takes_the_place_of_the_table_of_plans() {
    let [usual, asked] = ["", "--harvest 165,345"].map(|options| apiary(SAMPLE_PATH, options).report());
    let (first_year, _) = usual.split_once("Its second year").unwrap();
    let rest = asked.strip_prefix(first_year).unwrap();
    assert!(!rest.contains("end of flow"));
    assert_eq!(row(rest, "165"), "31.7 14.2 10.1 23 22 21 20 19 18 17 16 15 14 13 12 11 10 9 8");
}

#[test]
fn each_amount_is_shown_in_each_future() {
    let text = apiary(SAMPLE_PATH, "--harvest 165,345 --lean 346-110:25 --lean 233-365:50").report();
    let (_, table) = text.split_once("How much to leave").unwrap();
    assert_eq!(row(table, "ordinary"), "346-110 at 25% 233-365 at 50%");
    assert_eq!(row(table, "17"), "5.9% 47.5 5.9% 47.5 3.8% 29.7");
    assert!(row(table, "14").starts_with("6.1% 45.9 22.0%* 45.9 5.0% "));

    let rows = table.lines().filter(|line| line.contains('%'));
    let amounts: Vec<i64> = rows.filter_map(|row| row.split_whitespace().next()?.parse().ok()).collect();
    assert_eq!(amounts, (0..=48).collect::<Vec<_>>());
}

#[test]
fn the_risk_with_no_harvest_is_shown() {
    let text = apiary(SAMPLE_PATH, "--harvest 165,345 --lean 233-365:0").report();
    assert_eq!(row(&text, "no harvest"), "0.0% 0.0 100.0%* 0.0");
}

#[test]
fn the_risk_is_for_the_honey_that_stays_when_only_ripe_combs_are_cut() {
    let text = apiary(SAMPLE_PATH, "--harvest 353").report();
    assert_eq!(ending(&text), ["Leave 6 kg."]);
    assert_eq!(risks(&text, 6), ["8.7%"]);
    assert_eq!(visit(&text, 353).split(' ').nth(1), Some("7.9"));
}

#[test]
fn a_visit_that_cuts_nothing_is_still_shown() {
    let text = apiary(SAMPLE_PATH, "--harvest 165,166").report();
    assert_eq!(ending(&text), ["Leave 5 kg."]);
    assert_eq!(visit(&text, 166), "0.0 6.2 0.0 none");
}

#[test]
fn a_risk_just_over_the_limit_never_looks_within_it() {
    let text = apiary(SAMPLE_PATH, "--harvest 165 --risk 0").report();
    assert_eq!(ending(&text), ["Leave 44 kg."]);
    assert_eq!(visit(&text, 165), "0.0 45.8 0.0 none");
    // This risk is 416 parts per million.
    assert_eq!(risks(&text, 43), ["0.1%*"]);
}

#[test]
fn a_fatal_spell_is_not_called_safe() {
    let text = apiary(SAMPLE_PATH, "--harvest 60 --lean 331-86:0").report();
    assert_eq!(text.lines().last(), Some("No amount is safe enough."));
    assert!(text.contains("for 756 days"));
    assert_eq!(risks(&text, 13), ["0.9%", "100.0%*"]);
    assert_eq!(row(&text, "no harvest"), "0.0% 0.0 100.0%* 0.0");
}

#[test]
fn the_colony_is_followed_for_a_year_from_the_last_visit_or_the_end_of_a_spell() {
    for (options, day_count, last_line) in [
        ("--harvest 165,345 --lean 346-110:25", 780, "Leave 17 kg."),
        ("--harvest 165", 470, "Leave 5 kg."),
        ("--harvest 165 --lean 100-165:50", 470, "Leave 5 kg."),
        ("--harvest 165 --lean 100-166:50", 471, "Leave 5 kg."),
    ] {
        let text = apiary(SAMPLE_PATH, options).report();
        assert!(text.contains(&format!("for {day_count} days")), "{options}");
        assert_eq!(text.lines().last(), Some(last_line), "{options}");
    }
}

#[test]
fn a_spell_that_outlasts_the_last_visit_has_its_own_risks() {
    let text = apiary(SAMPLE_PATH, "--harvest 165,345 --lean 346-110:25").report();
    assert_eq!([16, 17].map(|kg| risks(&text, kg).remove(1)), ["11.9%*", "5.9%"]);
}

#[test]
fn a_spell_that_is_over_before_the_first_harvest_gets_a_warning() {
    let text = apiary(SAMPLE_PATH, "--harvest 55 --lean 60-110:10").report();
    assert_eq!(risks(&text, 3)[1], "7.7%");
    assert_eq!(
        ending(&text),
        ["Warning: 60-110 at 10% is over before the first harvest, on day 55.", "Leave 3 kg."]
    );

    let text = apiary(SAMPLE_PATH, "--harvest 345,165 --lean 100-164:50 --lean 100-165:50 --lean 200-250:50")
        .report();
    assert_eq!(
        ending(&text).split_last().unwrap().1,
        ["Warning: 100-164 at 50% is over before the first harvest, on day 165."]
    );
}

#[test]
fn a_spell_that_begins_before_day_60_is_next_year_and_gets_no_warning() {
    let text = apiary(SAMPLE_PATH, "--harvest 55 --lean 56-110:10").report();
    assert_eq!(risks(&text, 3)[1], "29.5%*");
    assert_eq!(ending(&text), ["Leave 5 kg."]);
}

#[test]
fn just_the_spells_that_end_before_any_visit_get_warnings_in_the_order_given() {
    // Tries each spell that begins and ends near the caller's today or the new year, where slips are likeliest.
    fn check_warnings(visits: &[i64]) {
        let edges = [59, 60, 61, 365, 1];
        let spells: Vec<(i64, i64)> =
            edges.iter().flat_map(|&first| edges.map(|last| (first, last))).collect();
        let harvest = visits.iter().map(i64::to_string).collect::<Vec<_>>().join(",");

        // Turn the calendar from today, up to the morning of the first visit.
        let year: Vec<i64> = (60..=365).chain(1..60).collect();
        let (before, after) = year.split_at(year.iter().position(|day| visits.contains(day)).unwrap());
        let is_over = format!("is over before the first harvest, on day {}.", after[0]);

        for some in spells.chunks(4) {
            let (mut options, mut warnings) = (format!("--harvest {harvest}"), Vec::new());
            for (first, last) in some {
                options += &format!(" --lean {first}-{last}:0");
                if before.iter().skip_while(|&day| day != first).any(|day| day == last) {
                    warnings.push(format!("Warning: {first}-{last} at 0% {is_over}"));
                }
            }
            let text = apiary(SAMPLE_PATH, &options).report();
            assert_eq!(ending(&text).split_last().unwrap().1, warnings, "{options}");
        }
    }

    std::thread::scope(|scope| {
        for visits in [&[60][..], &[61], &[59], &[1, 365]] {
            scope.spawn(move || check_warnings(visits));
        }
    });
}

#[test]
fn the_order_of_the_notes_does_not_change_the_advice() {
    let bananas = "Okello,Banana,1,300,365,40,25\nAuma,Banana,1,330,365,40,25\n";
    let [first, last] = [[bananas, SAMPLE_NOTES], [SAMPLE_NOTES, bananas]]
        .map(|notes| apiary(&save("bananas", &notes.concat()), "--harvest 345").report());
    assert_eq!(ending(&first), ["Leave 4 kg."]);
    assert_eq!([3, 4].map(|kg| risks(&first, kg)), [["14.4%*"], ["7.2%"]]);
    assert_eq!(first, last);
}

#[test]
fn quotation_marks_do_not_make_another_plant() {
    let [plain, quoted, padded] = ["Eucalyptus", "\"Eucalyptus\"", "\" Eucalyptus \""].map(|name| {
        let notes = format!("{SAMPLE_NOTES}Okello,{name},100,135,170,750,100\n");
        apiary(&save("quoted", &notes), "--harvest 165").report()
    });
    assert_eq!(ending(&quoted), ["Leave 5 kg."]);
    assert_eq!(risks(&quoted, 4), ["11.7%*"]);
    assert_eq!([&quoted, &padded], [&plain; 2]);
}

#[test]
fn a_note_with_no_plant_is_refused() {
    for name in ["", "\"\"", "\" \""] {
        let path = save("no-plant", &SAMPLE_NOTES.replace("Mugisha,Albizia,", &format!("Mugisha,{name},")));
        assert_eq!(
            apiary(&path, "").refusal(1),
            format!("{path}: line 5: the plant has no name\n"),
            "{name}"
        );
    }
}

#[test]
fn a_note_with_no_keeper_is_accepted() {
    let notes = SAMPLE_NOTES.replace("Mugisha,Albizia,", ",Albizia,");
    assert_eq!(apiary(&save("no-keeper", &notes), "").report(), apiary(SAMPLE_PATH, "").report());
}

#[test]
fn twelve_days_and_four_spells_are_accepted() {
    let options = format!("--harvest 1,2,3,4,5,6,7,8,9,10,59,365{}", " --lean 59-58:100".repeat(4));
    assert!(apiary(SAMPLE_PATH, &options).report().contains("for 1093 days"));
}

#[test]
fn a_bad_option_gives_a_message_and_no_output() {
    for options in [
        "--harvest 366",
        "--harvest 0",
        "--harvest",
        "--harvest 165,",
        "--harvest 165 345",
        "--harvest 1,2,3,4,5,6,7,8,9,10,11,12,13",
        "--harvest 165 --harvest 345",
        "--harvest 165 --risk 101",
        "--harvest 165 --risk -1",
        "--harvest 165 --risk 2.5",
        "--harvest 165 --risk 5 --risk 5",
        "--harvest 165 --lean 233-365",
        "--harvest 165 --lean 233:50",
        "--harvest 165 --lean 0-365:50",
        "--harvest 165 --lean 233-366:50",
        "--harvest 165 --lean 233-365:101",
        &format!("--harvest 165{}", " --lean 1-2:50".repeat(5)),
        "--harvest 165 --step 2",
        "--risk 10",
        "--lean 346-110:25",
    ] {
        assert!(!apiary(SAMPLE_PATH, options).refusal(2).is_empty(), "{options}");
    }
}

#[test]
fn a_bad_option_is_explained_above_the_usage_line() {
    let usage =
        "usage: apiary NOTES.csv [--harvest DAY,DAY... [--risk PERCENT] [--lean FIRST-LAST:PERCENT]...]";
    for (options, why) in [
        ("--harvest 366", r#""366" isn't a day of the year"#),
        ("--harvest", "--harvest needs a value"),
        ("--harvest 165 --harvest 345", "--harvest is given twice"),
        ("--harvest 165 --risk 2.5", r#""2.5" isn't a whole percent from 0 to 100"#),
        ("--harvest 165 --lean 233:50", r#""233:50" isn't a spell such as 346-110:25"#),
        ("--risk 10", "--risk and --lean need --harvest"),
    ] {
        assert_eq!(apiary(SAMPLE_PATH, options).refusal(2), format!("{why}\n{usage}\n"));
    }
}

#[test]
fn mistakes_are_reported() {
    assert!(apiary("", "").refusal(2).starts_with("usage: "));
    assert!(apiary("Cargo.toml", "").refusal(1).starts_with("Cargo.toml: line 1: expected"));
}

#[test]
fn a_missing_file_is_reported_unless_an_option_is_bad_too() {
    assert!(apiary("missing.csv", "").refusal(1).starts_with("missing.csv: "));
    assert!(apiary("missing.csv", "--harvest 0")
        .refusal(2)
        .starts_with("\"0\" isn't a day of the year\nusage: "));
}

#[test]
fn a_comma_in_a_name_is_refused_even_in_quotation_marks() {
    let path = save("comma", &SAMPLE_NOTES.replace("Mugisha,Albizia,", "Mugisha,\"Albizia, red\","));
    let message = format!("{path}: line 5: expected keeper,plant,first,peak,last,honey,pollen\n");
    assert_eq!(apiary(&path, "").refusal(1), message);
}
