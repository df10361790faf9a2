// Raises a bee colony in a top-bar hive, a day at a time, for a program in Rust.

import ./colony/calendar

pub type Calendar = calendar.Calendar
