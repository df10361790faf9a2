//! Calls the built library as any Rust program would.
use stet_hive::{
    stet, BadCut, BadStart, Bloom, Calendar, Hive, HiveSize, LeanSpell, Question, Rates, Start, Visit,
};

fn coffee() -> Bloom {
    Bloom {
        plant: "coffee".into(),
        first_day: 1,
        peak_day: 60,
        last_day: 150,
        honey_mg: 2_000_000,
        pollen_mg: 400_000,
    }
}

#[test]
fn a_calendar_says_what_is_in_flower() {
    let calendar = Calendar::new(&[coffee()]).unwrap();
    assert_eq!(calendar.offer_on(60).unwrap().honey_mg, 2_000_000);
    assert_eq!(calendar.plants_on(60).unwrap(), ["coffee"]);
    assert!(calendar.offer_on(366).is_err());
}

#[test]
fn a_bad_bloom_is_named() {
    let Err(stet::Error::Failed(problem)) = Calendar::new(&[Bloom { peak_day: 200, ..coffee() }]) else {
        panic!("the bloom was accepted");
    };
    assert_eq!(problem.to_string(), "the peak of coffee isn't between its first and last days");
}

fn hive_with(rates: &Rates) -> Result<Hive, stet::Error<BadStart>> {
    let calendar = Calendar::new(&[coffee()]).unwrap();
    Hive::new(&calendar, &HiveSize::with_defaults(), rates, &Start::with_defaults(20, 8000))
}

fn hive_in_flow() -> Hive {
    let mut hive = hive_with(&Rates::with_defaults()).unwrap();
    for _ in 0..70 {
        hive.live_day().unwrap();
    }
    hive
}

#[test]
fn a_refused_call_leaves_the_hive_usable() {
    let mut hive = hive_in_flow();
    assert!(matches!(hive.harvest(&[0]), Err(stet::Error::Failed(BadCut::HoldsYoung(0)))));
    assert!(hive.advise_harvest(-1).is_err());
    assert!(hive.try_plan(&[], 0).is_err());

    let advice = hive.advise_harvest(5_000_000).unwrap();
    assert!(!advice.bars.is_empty());
    assert_eq!(hive.harvest(&advice.bars).unwrap(), advice);
}

#[test]
fn a_rate_outside_its_range_is_refused() {
    assert!(matches!(
        hive_with(&Rates { larva_days: 0, ..Rates::with_defaults() }),
        Err(stet::Error::Call(_))
    ));
}

/// Starts a colony with these eggs, larvae and pupae, in a hive that has room for 3 million.
fn hive_with_young([eggs, larvae, pupae]: [i64; 3], combs: i64) -> Result<Hive, stet::Error<BadStart>> {
    let calendar = Calendar::new(&[coffee()]).unwrap();
    let size = HiveSize { bars: 30, cells_per_comb: 100_000 };
    let start = Start { combs, eggs, larvae, pupae, ..Start::with_defaults(20, 8000) };
    Hive::new(&calendar, &size, &Rates::with_defaults(), &start)
}

#[test]
fn each_stage_may_start_with_up_to_a_million_and_has_none_by_default() {
    let young = |hive: Hive| hive.population().map(|bees| [bees.eggs, bees.larvae, bees.pupae]).unwrap();
    assert_eq!(young(hive_with(&Rates::with_defaults()).unwrap()), [0; 3]);
    for given in [[0, 1, 2], [1_000_000; 3]] {
        assert_eq!(young(hive_with_young(given, 30).unwrap()), given);
    }
}

#[test]
fn starting_young_outside_their_range_are_refused() {
    for bad in [-1, 1_000_001] {
        for given in [[bad, 0, 0], [0, bad, 0], [0, 0, bad]] {
            let Err(stet::Error::Call(problem)) = hive_with_young(given, 30) else {
                panic!("{given:?} wasn't refused as out of range");
            };
            assert_eq!(problem.kind, stet::ErrorKind::InvalidArgument);
        }
    }
}

#[test]
fn young_with_no_comb_are_named_as_the_problem() {
    let Err(stet::Error::Failed(problem)) = hive_with_young([1, 0, 0], 0) else {
        panic!("the egg was accepted");
    };
    assert_eq!(problem.to_string(), "the starting young don't fit in the starting combs");
}

#[test]
fn a_duplicate_goes_its_own_way() {
    let hive = hive_in_flow();
    let before = hive.stores().unwrap();
    let mut other = hive.duplicate().unwrap();
    other.harvest_leaving(0).unwrap();
    assert!(other.stores().unwrap().honey_mg < before.honey_mg);
    assert_eq!(hive.stores().unwrap(), before);
}

#[test]
fn several_threads_can_try_plans_on_one_hive() {
    let hive = &hive_in_flow();
    let try_leaving = |kg: i64| hive.try_plan(&[Visit { day: 140, leave_mg: kg * 1_000_000 }], 365).unwrap();
    std::thread::scope(|scope| {
        let threads = [0, 5, 10, 20].map(|kg| (kg, scope.spawn(move || try_leaving(kg))));
        for (kg, thread) in threads {
            assert_eq!(thread.join().unwrap(), try_leaving(kg));
        }
    });
}

const KG: i64 = 1_000_000;
const SPELL: LeanSpell = LeanSpell { first_day: 346, last_day: 110, percent: 25 };

fn question() -> Question {
    Question {
        harvest_days: vec![165, 345],
        limit_ppm: 100_000,
        spells: vec![],
        step_mg: KG,
        largest_mg: 30 * KG,
    }
}

#[test]
fn a_question_outside_its_ranges_is_refused() {
    let hive = hive_in_flow();
    for bad in [
        Question { harvest_days: vec![], ..question() },
        Question { harvest_days: (1..=13).collect(), ..question() },
        Question { harvest_days: vec![165; 13], ..question() },
        Question { harvest_days: vec![0], ..question() },
        Question { harvest_days: vec![366], ..question() },
        Question { spells: vec![SPELL; 5], ..question() },
        Question { limit_ppm: -1, ..question() },
        Question { limit_ppm: 1_000_001, ..question() },
        Question { step_mg: 0, ..question() },
        Question { step_mg: -1, largest_mg: i64::MIN, ..question() },
        Question { largest_mg: -1, ..question() },
        Question { largest_mg: 101 * KG, ..question() },
        Question { step_mg: 1, largest_mg: i64::MAX, ..question() },
    ] {
        assert_eq!(hive.recommend(&bad).unwrap_err().kind, stet::ErrorKind::InvalidArgument, "{bad:?}");
    }
}

#[test]
fn a_spell_outside_its_ranges_is_refused() {
    let hive = hive_in_flow();
    for bad in [
        LeanSpell { percent: -1, ..SPELL },
        LeanSpell { percent: 101, ..SPELL },
        LeanSpell { first_day: 0, ..SPELL },
        LeanSpell { last_day: 366, ..SPELL },
    ] {
        assert_eq!(hive.try_plan_in_spell(&[], 1, &bad).unwrap_err().kind, stet::ErrorKind::InvalidArgument);
        let question = Question { spells: vec![bad], ..question() };
        assert_eq!(hive.recommend(&question).unwrap_err().kind, stet::ErrorKind::InvalidArgument);
    }
}

#[test]
fn from_one_to_101_amounts_may_be_tried() {
    let hive = hive_in_flow();
    let tried = |largest_mg| hive.recommend(&Question { largest_mg, ..question() }).unwrap().amounts.len();
    assert_eq!([0, 100 * KG, 101 * KG - 1].map(tried), [1, 101, 101]);
}

#[test]
fn several_threads_can_ask_at_once_and_the_hive_is_not_changed() {
    let hive = &hive_in_flow();
    let ask = |percent| {
        let spells = vec![LeanSpell { first_day: 90, percent, ..SPELL }];
        hive.recommend(&Question { spells, step_mg: 10 * KG, ..question() }).unwrap()
    };
    std::thread::scope(|scope| {
        let threads = [0, 25, 50, 100].map(|percent| (percent, scope.spawn(move || ask(percent))));
        for (percent, thread) in threads {
            assert_eq!(thread.join().unwrap(), ask(percent));
        }
    });
    assert_eq!(hive.try_plan(&[], 365).unwrap(), hive_in_flow().try_plan(&[], 365).unwrap());
}

/// Returns the largest hive, with the hungriest, busiest bees, and this many young of each stage.
fn largest_hive(stage_days: i64, young: i64) -> Hive {
    let bloom = Bloom { last_day: 365, honey_mg: 1_000_000_000, pollen_mg: 1_000_000_000, ..coffee() };
    let calendar = Calendar::new(&vec![bloom; 1000]).unwrap();
    let rates = Rates {
        egg_days: stage_days,
        larva_days: stage_days,
        pupa_days: stage_days,
        adult_days: 365,
        reserve_days: 365,
        eggs_per_day: 10_000,
        larvae_per_nurse: 10_000,
        adult_honey_mg: 1000,
        forager_honey_mg: 10_000,
        forager_pollen_mg: 10_000,
        forager_loss_percent: 0,
        builder_wax_mg: 10_000,
        ..Rates::with_defaults()
    };
    let size = HiveSize { bars: 200, cells_per_comb: 100_000 };
    let start =
        Start { combs: 200, eggs: young, larvae: young, pupae: young, ..Start::with_defaults(1, 1_000_000) };
    Hive::new(&calendar, &size, &rates, &start).unwrap()
}

/// Tries the largest hive with a visit on every day of the year.
fn try_largest(hive: Hive, day_count: i64) {
    let plan: Vec<Visit> = (1..=365).map(|day| Visit { day, leave_mg: 1_000_000_000 }).collect();
    let trial = hive.try_plan(&plan, day_count).unwrap();
    assert_eq!(trial.days.len() as i64, day_count);
    assert!(trial.harvested_mg > 0);
}

#[test]
fn the_largest_hive_runs_for_the_longest_trial() {
    try_largest(largest_hive(5, 0), 36_500);
}

#[test]
fn the_largest_hive_raises_the_slowest_young() {
    try_largest(largest_hive(365, 0), 1200);
}

#[test]
fn the_largest_hive_raises_the_most_starting_young() {
    for stage_days in [1, 365] {
        try_largest(largest_hive(stage_days, 1_000_000), 1200);
    }
}

#[test]
fn the_largest_hive_answers_the_largest_question() {
    // Each spell is a year off, and a year long.
    let question = Question {
        harvest_days: (1..=12).map(|month| month * 30 + 5).collect(),
        spells: [0, 25, 50, 99].map(|percent| LeanSpell { first_day: 365, last_day: 364, percent }).into(),
        step_mg: 60 * KG,
        largest_mg: 6000 * KG,
        ..question()
    };
    let answer = largest_hive(5, 0).recommend(&question).unwrap();
    assert_eq!((answer.amounts.len(), answer.unharvested_ppm.len(), answer.day_count), (101, 5, 1093));
    assert!(answer.amounts[0].outcomes[0].harvested_mg > 0);
}
