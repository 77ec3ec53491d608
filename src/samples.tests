// Sites that several modules' tests use.
import ./real
import ./site { Haul, Site }

// A tank of 1,000 liters, 1 m high.
pub const cube_size = "length 1\nwidth 1\nheight 1\n"

pub fn cube(other_lines: Str) -> Site { site.parse("{cube_size}{other_lines}") }

pub fn haul(minute: Int, liters: Str) -> Haul { Haul { minute, liters: real.literal(liters) } }

// The refill is 1,000 liters an hour when the cube is empty, and 500 when it's full.
pub const sloping_supply = "supply_level 2\nrefill 0 0\nrefill 2 1000\n"

// The refill is 600 liters an hour at any level of the cube.
pub const steady_supply = "supply_level 2\nrefill 1 600\nrefill 1.3 600\nrefill 2 600\n"
