// The bakery's time, which is counted in ticks from the start of the first night's shift. A tray
// rides one cell of belt in a tick.

pub const minute = 3
pub const hour = 60 * minute
pub const day = 24 * hour

const first_hour = 21

// Dawn is at six, this long after each shift begins.
pub const night_length = 9 * hour

pub fn since_dusk(time: Int) -> Int { time.floor_mod(day) }

// Nights are counted from 0, and each includes the day that follows it.
pub fn night_of(time: Int) -> Int { time.floor_div(day) }

pub fn dawn_of(time: Int) -> Int { night_of(time) * day + night_length }

pub fn time_of_day(time: Int) -> Text {
  minutes = since_dusk(time + first_hour * hour) / minute
  "{(minutes / 60).zero_pad(2)}:{(minutes % 60).zero_pad(2)}"
}

expect time_of_day(0) == "21:00"
expect time_of_day(3 * hour + 7 * minute + 2) == "00:07"
expect time_of_day(dawn_of(day + 5)) == "06:00"
expect night_of(dawn_of(day + 5)) == 1
