// The game's dates. Bears are awake from April to October, and every month has four weeks.

pub const last_year = 20
pub const last_week = 27

const months = ["April", "May", "June", "July", "August", "September", "October"]

// Year 0 is the one before the warden came. A year begins with its winter.
pub type Year = Int where 0 <= it <= last_year
pub type Week = Int where 0 <= it <= last_week
pub data Date { year: Year, week: Week }

pub fn month(week: Week) -> Str { months[week / 4] }

pub fn Date.text(self) -> Text {
  if @year == 0 { "before you came" } else { "in {month(@week)} of year {@year}" }
}

expect Date { year: 3, week: last_week }.text() == "in October of year 3"
expect Date { year: 0, week: 4 }.text() == "before you came"
