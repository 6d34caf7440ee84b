// The calendar of the survey, and the clock of each morning.

pub const mornings = 5
pub const morning_minutes = 120

const dates = ["2 April", "13 April", "24 April", "5 May", "16 May"]
const dawn_hour = 5

pub type Morning = Int where 1 <= it <= mornings

// The time since dawn.
pub type Minute = Int where 0 <= it <= morning_minutes

// A turn is known by the time at which it starts.
pub data Time { morning: Morning, minute: Minute }

pub fn date(morning: Morning) -> Str { dates[morning - 1] }

pub fn Time.clock(self) -> Text { "{dawn_hour + @minute / 60}:{(@minute % 60).zero_pad(2)}" }

expect Time { morning: 1, minute: 0 }.clock() == "5:00"
expect Time { morning: 1, minute: 65 }.clock() == "6:05"
