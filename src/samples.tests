// The sample tanks and supplies that the tests share, as lines of a site's file.
import ./real
import ./site { Haul, Site }
import ./site_file

// A tank of 1,000 liters and one of 2,000, both 1 m high.
pub const cube_size = "length 1\nwidth 1\nheight 1\n"
pub const trough_size = "length 2\nwidth 1\nheight 1\n"

// Each of these refills either tank at that many liters an hour, whatever its level.
pub const steady_100 = "supply_level 2\nrefill 0 100\nrefill 2 100\n"
pub const steady_300 = "supply_level 1.5\nrefill 0.5 300\nrefill 1.5 300\n"
pub const steady_600 = "supply_level 2\nrefill 1 600\nrefill 1.3 600\nrefill 2 600\n"

// These refill it at the first rate when it's empty, and slow to the second when it's full.
pub const sloping_300_to_100 = "supply_level 1.5\nrefill 0.5 100\nrefill 1.5 300\n"
pub const sloping_1000_to_500 = "supply_level 2\nrefill 0 0\nrefill 2 1000\n"

// All of examples/weekend.txt but its hours and demand.
pub const weekend_tank = "diameter 2\nheight 1.8\nstart_level 1.5\nsupply_level 3\nstart_hour 12\n"
  + "refill 1 290\nrefill 2 410\nrefill 3 500\n"

pub fn cube(other_lines: Str) -> Site { site_file.parse("{cube_size}{other_lines}") }

pub fn haul(minute: Int, liters: Str) -> Haul { Haul { minute, liters: real.literal(liters) } }

// The minute is counted from the midnight that begins day 1.
pub fn haul_line<T: Shown>(minute: Int, liters: T) -> Text {
  hour = minute / 60
  "haul {hour / 24 + 1} {(hour % 24).zero_pad(2)}:{(minute % 60).zero_pad(2)} {liters}\n"
}
