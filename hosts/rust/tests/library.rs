//! Calls the built library as any Rust program would.
use stet_hive::{stet, Bloom, Calendar};

fn coffee() -> Bloom {
    Bloom {
        plant: "coffee".into(),
        first_day: 1,
        peak_day: 60,
        last_day: 150,
        honey_mg: 2_000_000,
        pollen_mg: 400_000,
    }
}

#[test]
fn a_calendar_says_what_is_in_flower() {
    let calendar = Calendar::new(&[coffee()]).unwrap();
    assert_eq!(calendar.offer_on(60).unwrap().honey_mg, 2_000_000);
    assert_eq!(calendar.plants_on(60).unwrap(), ["coffee"]);
    assert!(calendar.offer_on(366).is_err());
}

#[test]
fn a_bad_bloom_is_named() {
    let Err(stet::Error::Failed(problem)) = Calendar::new(&[Bloom { peak_day: 200, ..coffee() }]) else {
        panic!("the bloom was accepted");
    };
    assert_eq!(problem.to_string(), "the peak of coffee isn't between its first and last days");
}
