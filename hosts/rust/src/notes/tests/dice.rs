//! Draws notes, and ways of writing their names.
use super::Figures;

/// Draws the same numbers on every run.
pub struct Dice(pub u64);

impl Dice {
    pub fn below(&mut self, limit: i64) -> i64 {
        self.0 = self.0.wrapping_mul(6364136223846793005).wrapping_add(1442695040888963407);
        (self.0 >> 33) as i64 % limit
    }

    /// Draws notes of any length. Half the time, they all begin and end at a fifth of the year or just
    /// after, so they often share one day, miss each other by one, or barely cover the year.
    pub fn notes(&mut self) -> Vec<Figures> {
        let is_tight = self.below(2) == 0;
        let longest = [20, 120, 240, 365][self.below(4) as usize];
        let count = 1 + self.below(6);
        let note = |_| {
            let (first, length) = if is_tight {
                (73 * self.below(5) + self.below(2), 73 * self.below(longest / 73 + 1) + self.below(2))
            } else {
                (self.below(365), self.below(longest))
            };
            let length = length.min(364);
            let [first, peak, last] = [0, self.below(length + 1), length].map(|n| (first + n) % 365 + 1);
            [first, peak, last, self.below(1000), self.below(1000)]
        };
        (0..count).map(note).collect()
    }

    /// Makes about half of a name's letters capitals.
    pub fn spelling(&mut self, name: &str) -> String {
        name.chars()
            .map(|c| if self.below(2) == 0 { c.to_uppercase().to_string() } else { c.to_string() })
            .collect()
    }

    /// Writes a name as a spreadsheet might, with or without quotation marks, and with spaces beside them.
    pub fn cell(&mut self, name: &str) -> String {
        let mark = ["", "\""][self.below(2) as usize];
        let [a, b, c, d] = [(); 4].map(|_| ["", " ", "  ", "\t"][self.below(4) as usize]);
        format!("{a}{mark}{b}{name}{c}{mark}{d}")
    }
}
