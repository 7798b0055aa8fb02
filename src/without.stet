// Reads the `without` lines, by which a trip leaves fittings behind.
import ./outline { Statement }
import ./plans { Item }

// Returns the names of the fittings that stay behind on `trip`, in the order of its lines.
pub fn read(trip: Statement, fittings: [Item]) -> Set<Text> {
  lines = trip.block.filter(member => member.keyword == "without")
  var names = Set<Text>()
  if lines.is_empty() { return names }

  // One pass over the fittings serves all the lines.
  var counts = Map.of(lines, line => (read_name(line), 0))
  for fitting in fittings {
    if fitting.can_stay_behind() and edit counts.get(fitting.name) is some(count) { count += 1 }
  }

  for line in lines {
    name = read_name(line)
    if counts[name] == 0 { fail line.mistake("there's no fitting named \"{name}\"") }
    if counts[name] > 1 {
      fail line.mistake("there's more than one fitting named \"{name}\"")
    }

    if not names.add(name) { fail line.mistake("\"{name}\" already stays behind") }
  }

  names
}

fn read_name(statement: Statement) -> Text {
  var line = statement.line()
  name = line.expect_name()
  line.expect_end()
  name
}
