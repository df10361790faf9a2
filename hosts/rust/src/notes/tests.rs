//! Tests pooling on worked examples, and then on drawn notes.
mod dice;
mod model;

use super::pool;
use dice::Dice;
use model::{days_of, model};
use std::collections::BTreeSet;
use stet_hive::{Bloom, Calendar};

/// A note or a flowering: its first, peak and last days, and its grams of honey and of pollen.
type Figures = [i64; 5];

fn lines(plant: &str, notes: &[Figures]) -> String {
    notes.iter().map(|note| format!("A,{plant},{}\n", note.map(|n| n.to_string()).join(","))).collect()
}

fn bloom(plant: &str, [first_day, peak_day, last_day, honey, pollen]: Figures) -> Bloom {
    let (honey_mg, pollen_mg) = (honey * 1000, pollen * 1000);
    Bloom { plant: plant.into(), first_day, peak_day, last_day, honey_mg, pollen_mg }
}

fn sorted(mut blooms: Vec<Bloom>) -> Vec<Bloom> {
    blooms.sort_by_key(|bloom| (bloom.plant.clone(), bloom.first_day));
    blooms
}

fn pooled(notes: &[Figures]) -> Vec<Bloom> {
    sorted(pool(&lines("Coffee", notes)).unwrap())
}

#[track_caller]
fn assert_pools(notes: &[Figures], flowerings: &[Figures]) {
    let expected: Vec<Bloom> = flowerings.iter().map(|&figures| bloom("Coffee", figures)).collect();
    assert_eq!(pooled(notes), expected);
}

#[test]
fn notes_on_one_plant_are_averaged_over_the_new_year() {
    let blooms = pool("# a comment\nA,Vernonia,350,364,10,100,10\n\nB, Vernonia ,354,3,14,300,30").unwrap();
    let expected = Bloom {
        plant: "Vernonia".into(),
        first_day: 352,
        peak_day: 1,
        last_day: 12,
        honey_mg: 200_000,
        pollen_mg: 20_000,
    };
    assert_eq!(blooms, [expected]);
}

#[test]
fn notes_are_of_one_flowering_only_if_they_share_a_day() {
    assert_pools(&[[10, 15, 20, 100, 10], [20, 25, 30, 300, 30]], &[[15, 20, 25, 200, 20]]);
    let apart = [[10, 15, 20, 100, 10], [21, 25, 30, 300, 30]];
    assert_pools(&apart, &apart);
}

#[track_caller]
fn assert_pools_in_any_order([a, b, c]: [Figures; 3], flowering: Figures) {
    for notes in [[a, b, c], [a, c, b], [b, a, c], [b, c, a], [c, a, b], [c, b, a]] {
        assert_pools(&notes, &[flowering]);
    }
}

#[test]
fn a_note_joins_two_others_in_any_order() {
    let notes = [[10, 20, 30, 100, 0], [50, 60, 70, 200, 0], [30, 40, 50, 600, 0]];
    assert_pools_in_any_order(notes, [30, 40, 50, 300, 0]);
}

#[test]
fn a_flowering_over_the_new_year_is_kept_apart_from_another() {
    assert_pools(
        &[[350, 364, 10, 100, 10], [150, 160, 170, 50, 5], [354, 3, 14, 300, 30]],
        &[[150, 160, 170, 50, 5], [352, 1, 12, 200, 20]],
    );
}

#[test]
fn peaks_are_never_averaged_across_a_gap() {
    assert_pools(&[[1, 10, 150, 100, 0], [150, 250, 260, 300, 0]], &[[76, 130, 205, 200, 0]]);
    // Day 365 is the only gap.
    assert_pools(&[[1, 10, 150, 100, 0], [150, 250, 364, 300, 0]], &[[76, 130, 257, 200, 0]]);
}

#[test]
fn peaks_go_the_short_way_round_where_a_flowering_has_no_gap() {
    // The notes' far ends touch, and then they overlap.
    assert_pools(&[[1, 10, 150, 100, 0], [150, 250, 365, 300, 0]], &[[258, 312, 74, 200, 0]]);
    assert_pools(&[[1, 10, 150, 100, 0], [150, 250, 1, 300, 0]], &[[258, 312, 75, 200, 0]]);
}

#[test]
fn the_peaks_of_a_whole_year_are_averaged_along_the_shortest_stretch() {
    assert_pools_in_any_order([120, 300, 330].map(|peak| [1, peak, 365, 40, 25]), [122, 6, 121, 40, 25]);
}

#[test]
fn of_stretches_that_tie_the_one_that_begins_on_the_lowest_day_is_taken() {
    assert_pools_in_any_order([1, 123, 245].map(|peak| [1, peak, 365, 40, 25]), [122, 244, 121, 40, 25]);
}

/// Pools a note for each name, all on the same days, and returns the names that are shown.
fn shown(names: &[&str]) -> Vec<String> {
    let text: String = names.iter().map(|name| lines(name, &[[1, 2, 3, 4, 5]])).collect();
    pool(&text).unwrap().into_iter().map(|bloom| bloom.plant).collect()
}

#[test]
fn a_plant_is_shown_as_its_first_note_spells_it() {
    assert_eq!(shown(&["coffee", "COFFEE", "Coffee"]), ["coffee"]);
    let (early, late) = ([75, 105, 135, 900, 200], [265, 295, 320, 900, 200]);
    let text = lines("coffee", &[late]) + &lines("Coffee", &[early]);
    assert_eq!(pool(&text).unwrap(), [bloom("coffee", early), bloom("coffee", late)]);
}

#[test]
fn any_other_difference_makes_another_plant_and_plants_are_sorted_as_shown() {
    assert_eq!(
        shown(&["cafe", "café", "Black-jack", "Weeds", "Black jack"]),
        ["Black jack", "Black-jack", "Weeds", "cafe", "café"]
    );
}

#[test]
fn only_one_whole_pair_of_double_quotation_marks_is_taken_off() {
    assert_eq!(shown(&[r#"""Fig"""#]), [r#""Fig""#]);
    for name in [r#"""#, r#""Fig"#, r#"Fig""#, r#"Fig "red""#, "'Fig'"] {
        assert_eq!(shown(&[name]), [name]);
    }
}

#[test]
fn a_bad_note_is_reported_by_its_line() {
    let why = |line| pool(&format!("A,Maize,1,2,3,0,5\n{line}")).unwrap_err();
    assert_eq!(why("B,Maize,1,2,366,0,5"), "line 2: \"366\" isn't a day of the year");
    assert_eq!(why("B,Maize,1,2,3,-1,5"), "line 2: \"-1\" isn't from 0 to 1000000 grams");
    assert_eq!(why("B,Maize,1,4,3,0,5"), "line 2: the peak isn't between the first and last days");
    assert_eq!(why("B,Maize"), "line 2: expected keeper,plant,first,peak,last,honey,pollen");
}

const COFFEE: &str = "A,Coffee,75,105,135,900,200";

#[test]
fn an_indented_comment_is_not_a_note() {
    assert_eq!(pool(&format!("{COFFEE}\n  # B,Coffee,75,105,135,100,20")), pool(COFFEE));
}

#[test]
fn a_comment_may_follow_a_byte_order_mark() {
    assert_eq!(pool(&format!("\u{feff}# Our notes\n{COFFEE}")), pool(COFFEE));
}

#[test]
fn a_comment_ends_at_a_carriage_return() {
    assert_eq!(pool(&format!("# Our notes\r{COFFEE}\r")), pool(COFFEE));
}

/// Not every letter that has a capital is in ASCII.
const PLANTS: [&str; 4] = ["coffee", "coffee 2", "caféier", "ŋŋaano"];

#[test]
fn drawn_notes_pool_as_the_slow_model_says() {
    let mut dice = Dice(1);
    for _ in 0..3000 {
        let notes = dice.notes();
        assert_eq!(pooled(&notes), model("Coffee", &notes), "{notes:?}");
    }
}

#[test]
fn the_order_of_the_notes_never_changes_what_is_on_offer() {
    let offers = |text: &str| {
        let calendar = Calendar::new(&pool(text).unwrap()).unwrap();
        (1..=365).map(|day| calendar.offer_on(day).unwrap()).collect::<Vec<_>>()
    };
    let mut dice = Dice(5);
    for _ in 0..500 {
        let (mut text, mut shuffled) = (String::new(), Vec::new());
        for plant in PLANTS {
            for note in dice.notes() {
                let line = lines(&dice.spelling(plant), &[note]);
                text += &line;
                shuffled.insert(dice.below(shuffled.len() as i64 + 1) as usize, line);
            }
        }
        let shuffled = shuffled.concat();
        assert!(offers(&text) == offers(&shuffled), "these differ:\n{text}\n{shuffled}");
    }
}

#[test]
fn whole_years_with_tied_or_repeated_peaks_pool_as_the_slow_model_says() {
    let mut dice = Dice(6);
    for _ in 0..300 {
        // The peaks are whole fifths of a year apart.
        let (shift, count) = (1 + dice.below(73), 1 + dice.below(8));
        let notes: Vec<Figures> = (0..count).map(|_| [1, shift + 73 * dice.below(5), 365, 40, 25]).collect();
        assert_eq!(pooled(&notes), model("Coffee", &notes), "{notes:?}");
    }
}

#[test]
fn plants_pool_by_themselves_whatever_their_capitals() {
    let mut dice = Dice(3);
    for _ in 0..1000 {
        let mut mixed: Vec<(&str, String, Figures)> = Vec::new();
        for plant in PLANTS {
            for note in dice.notes() {
                let at = dice.below(mixed.len() as i64 + 1) as usize;
                mixed.insert(at, (plant, dice.spelling(plant), note));
            }
        }

        let mut expected = Vec::new();
        for plant in PLANTS {
            let own: Vec<_> = mixed.iter().filter(|line| line.0 == plant).collect();
            let notes: Vec<Figures> = own.iter().map(|line| line.2).collect();
            expected.extend(model(&own[0].1, &notes));
        }

        let text: String = mixed.iter().map(|(_, spelling, note)| lines(spelling, &[*note])).collect();
        assert_eq!(sorted(pool(&text).unwrap()), sorted(expected), "{text}");
    }
}

#[test]
fn the_plants_are_just_those_named_however_a_spreadsheet_writes_them() {
    let mut dice = Dice(7);
    for _ in 0..1000 {
        let (mut plain, mut saved, mut first_blank) = (String::new(), String::new(), None);
        for (index, note) in dice.notes().into_iter().enumerate() {
            let name = if dice.below(10) == 0 { "" } else { PLANTS[dice.below(4) as usize] };
            let name = dice.spelling(name);
            plain += &lines(&name, &[note]);
            saved += &lines(&dice.cell(&name), &[note]);
            first_blank = first_blank.or(name.is_empty().then_some(index + 1));
        }

        let expected = match first_blank {
            Some(line) => Err(format!("line {line}: the plant has no name")),
            None => Ok(pool(&plain).unwrap()),
        };
        assert_eq!(pool(&saved), expected, "{saved}");
    }
}

#[test]
fn notes_mean_the_same_however_they_are_laid_out_and_saved() {
    let mut dice = Dice(4);
    for _ in 0..1000 {
        let notes = dice.notes();
        let mut text = String::from(["", "\u{feff}"][dice.below(2) as usize]);
        let end = ["\n", "\r\n", "\r"][dice.below(3) as usize];
        let mut line_count = 0;
        for note in lines("Coffee", &notes).lines() {
            let aside = ["", "# A remark", "#B,Coffee,1,2,3,4,5"][dice.below(3) as usize];
            for line in [aside, note] {
                let space = ["", " ", "\t"][dice.below(3) as usize];
                text += &format!("{space}{line}{space}{end}");
                line_count += 1;
            }
        }

        assert_eq!(pool(&text).map(sorted), Ok(model("Coffee", &notes)), "{text:?}");
        let why = pool(&(text + "B,Maize")).unwrap_err();
        assert!(why.starts_with(&format!("line {}:", line_count + 1)), "{why}");
    }
}

#[test]
fn a_plant_never_flowers_outside_its_notes_or_offers_more_than_their_largest_peak() {
    let mut dice = Dice(2);
    for _ in 0..1000 {
        let notes = dice.notes();
        let plant = PLANTS[dice.below(PLANTS.len() as i64) as usize];
        let text: String = notes.iter().map(|&note| lines(&dice.spelling(plant), &[note])).collect();
        let calendar = Calendar::new(&pool(&text).unwrap()).unwrap();
        let noted: BTreeSet<i64> = notes.iter().flat_map(days_of).collect();
        let most_mg = |column: usize| notes.iter().map(|note| note[column] * 1000).max().unwrap();
        for day in 1..=365 {
            let in_flower = calendar.plants_on(day).unwrap();
            assert!(in_flower.is_empty() || noted.contains(&day), "in flower on day {day} of\n{text}");
            assert!(in_flower.len() <= 1, "listed twice on day {day} of\n{text}");
            let offer = calendar.offer_on(day).unwrap();
            assert!(offer.honey_mg <= most_mg(3), "too much honey on day {day} of\n{text}");
            assert!(offer.pollen_mg <= most_mg(4), "too much pollen on day {day} of\n{text}");
        }
    }
}
