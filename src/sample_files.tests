// Van files, and ways to read them, that the tests of several modules share.
import ./plans { Plan }
import ./reader
import ./statics { Load }

pub const example: [u8] = embed "../examples/panel-van.van"
pub const storage_example: [u8] = embed "../examples/storage.van"

// This takes lines 1 to 9 of a file.
pub const van_block = """
  van "Test van" \{
    wheelbase 4 m
    track 2 m
    empty-front 1200 kg
    empty-rear 800 kg
    max-front 1800 kg
    max-rear 2200 kg
    max-total 3500 kg
  }
  """

pub const stock = """
  material "Water" 1 kg/l
  material "Ply" 8 kg/m2
  material "Copper" 100 g/m
  """

pub const bare_trip = "trip \"Bare\" \{\n}"

// The trip opens on a line of its own, so if it begins a file, the first of `lines` is line 2.
pub fn trip_with(lines: [Str]) -> Text { "trip \"A\" \{\n{lines.join("\n")}\n}" }

// The first of `lines` is line 1. The van comes after them.
pub fn plan_of(lines: [Str]) -> Plan { reader.read("{lines.join("\n")}\n{van_block}") }

// Returns a trip's loads, apart from the empty van's.
pub fn loads_of(lines: [Str], trip: Size = 0) -> List<Load> {
  plan = plan_of(lines)
  copy plan.loading(plan.trips[trip]).loads[2..]
}

// Returns the mistake in `lines`, after its line number if it has one.
pub fn refusal(lines: [Str]) -> Text {
  _ = plan_of(lines) catch mistake {
    return if mistake.line is some(line) { "{line}: {mistake.message}" } else { mistake.message }
  }

  panic("it was accepted")
}
