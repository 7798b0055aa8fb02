// Writes a layout's file. The trips come before the fittings and the places that they name.
import ./layouts { Layout, Line, Trip, place_name, unit_name }
import ./loads { Setting }
import ./refusals { Request, rulings_for }
import ./sketches { Material, Nook, Spot, track, wheelbase }

pub fn file_of(layout: Layout, limits: Map<Setting, Int>) -> Text {
  var text = van_block(layout, limits)
  for material in Material.all {
    text.add("material \"{material.name}\" {layout.stock.rate(material).text}\n")
  }

  for trip in layout.trips { text.add(trip_block(layout, trip)) }
  text.add(nested_lines(layout.fittings) + namesake_lines(layout))
  for place, nook in layout.places {
    text.add(place_lines(place, nook, limits.get(:rating(place))))
  }

  text
}

table keyword(setting: Setting) -> Str? {
  :max_front           => "max-front"
  :max_rear            => "max-rear"
  :max_total           => "max-total"
  :min_front           => "min-front"
  :max_side_difference => "max-side-difference"
  :rating(_)           => none
}

fn van_block(layout: Layout, limits: Map<Setting, Int>) -> Text {
  var text = "van \"Model\" \{\nwheelbase {wheelbase} mm\ntrack {track} mm\n"
  for axle in layout.axles {
    text.add("{axle.keyword} {axle.weight.text} {sideways(axle.right)}\n")
  }

  for setting, grams in limits {
    if keyword(setting) is some(word) { text.add("{word} {grams} g\n") }
  }

  text + "}\n"
}

pub fn trip_heading(trip: Trip) -> Text { "trip \"Trip {trip.index}\" \{\n" }

fn trip_block(layout: Layout, trip: Trip) -> Text {
  rulings = rulings_for(layout, trip)
  var text = trip_heading(trip)
  for name in rulings.left_behind { text.add(request_line(:without(name))) }
  for line in layout.fittings {
    if line.body is :tank(_, fills) {
      text.add("fill \"{line.name}\" {fills[trip.index].level.text}\n")
    }

    if rulings.passengers.get(line.name) is some(weight) {
      text.add(request_line(:passenger(line.name, weight)))
    }
  }

  text + nested_lines(trip.cargo) + "}\n"
}

pub fn request_line(request: Request) -> Text {
  match request {
    :without(name) => "without \"{name}\"\n"
    :passenger(seat, weight) => "passenger \"{seat}\" {weight.text} in \"{seat}\"\n"
  }
}

// Closes each assembly after the last line that's in it.
fn nested_lines(lines: [Line]) -> Text {
  var text = "", depth = 0
  for line in lines {
    text.add("}\n".repeat(depth - line.assemblies.size) + item_line(line))
    depth = line.assemblies.size + if line.body is :assembly { 1 } else { 0 }
  }

  text + "}\n".repeat(depth)
}

fn item_line(line: Line) -> Text {
  name = "\"{line.name}\""
  var ending = if line.has_offsets() { placement(line.spot) } else { "qty {line.spot.copies}" }
  if line.assemblies.is_empty() and line.place is some(place) {
    ending.add(" in \"{place_name(place)}\"")
  }

  match line.body {
    :assembly => "assembly {name} {ending} \{\n"
    :part(weight) => "part {name} {weight.text} {ending}\n"
    :sheet(sides, material) => {
      size = sides.map(side => side.text).join(" x ")
      "sheet {name} {size} of \"{material.name}\" {ending}\n"
    }
    :cable(length) => "cable {name} {length.text} of \"wire\" {ending}\n"
    :tank(capacity, _) => "tank {name} {capacity.text} of \"fuel\" {ending}\n"
    :seat(_) => "seat {name} {ending}\n"
  }
}

fn namesake_lines(layout: Layout) -> Text {
  names = layout.fittings.filter(line => line.namesake_kind() is not none).map(line => line.name)
    + List.filled_by(layout.places.size, place => place_name(place))
  names.map(name => "part \"{name}\" 0 g back 0 m\n").join("")
}

// `rating` is for all the copies together.
fn place_lines(place: Size, nook: Nook, rating: Int?) -> Text {
  max_each = rating.map(grams => "max {grams / max(nook.copies(), 1)} g") else ""
  line = "place \"{place_name(place)}\" {max_each} {placement(nook.spot)}\n"
  outer = nook.assembly else return line
  "assembly \"{unit_name(place)}\" {placement(outer)} \{\n{line}}\n"
}

fn placement(spot: Spot) -> Text {
  along = if spot.back < 0 { "forward" } else { "back" }
  "{along} {spot.back.abs()} mm {sideways(spot.right)} qty {spot.copies}"
}

fn sideways(right: Int) -> Text {
  if right < 0 { "left {-right} mm" } else { "right {right} mm" }
}
