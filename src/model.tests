// Checks the whole path from a file's text to the printed report against a slow model, which calls
// none of the program's code. Each of its jobs has a file in model/:
// - sketches draws a van, and layouts turns that into lines.
// - refusals predicts which of a trip's lines are refused.
// - files writes the file.
// - masses, loads and reports work out the report, by trying every end of every estimate.
import ./contributors { Detail }
import ./model/files { file_of, request_line, trip_heading }
import ./model/layouts { Layout, lay_out }
import ./model/loads { Slacks, is_safe, rows_of, van_settings }
import ./model/masses { laden_for }
import ./model/refusals { rulings_for }
import ./model/reports { expected_report }
import ./model/sketches { Few, Sketch, max_trips }
import ./outline { Mistake }
import ./reader
import ./report

// Returns the lines of each paragraph. They keep their indents, but not the padding of columns.
fn paragraphs_of(output: Str) -> List<List<Text>> {
  output.split_text("\n\n").map(paragraph => paragraph.lines().map(line => {
    " ".repeat(line.size - line.trim_start().size) + line.words().list().join(" ")
  }))
}

test "the report agrees with trying every end of every estimate" (
  sketch: Sketch,
  slacks: Slacks,
  top: Few,
  depth: Few,
) {
  layout = lay_out(sketch)
  trips = layout.trips.map(trip => laden_for(layout, trip))
  tables = trips.map(rows_of)
  limits = slacks.limits_near(tables.flat_map(rows => rows), layout.places, each(1, 997))
  plan = reader.read(file_of(layout, limits))
  expect plan.is_within_limits() == tables.all(rows => is_safe(rows, limits))

  printed = paragraphs_of(report.render(plan, Detail { top, depth }))
  expected = expected_report(trips, limits, top, depth)
  expect printed.size == expected.size
  for at, paragraph in expected { expect printed[at] == paragraph }
}

// This is for a test that doesn't depend on the limits.
fn file_with_any_limits(layout: Layout) -> Text {
  file_of(layout, Map.of(van_settings, setting => (setting, 1)))
}

test "a trip is refused just when it uses what isn't on board, or keeps a namesake" (
  sketch: Sketch,
) {
  layout = lay_out(sketch)
  file = file_with_any_limits(layout)
  expect reader.read(file) succeeds

  for trip in layout.trips {
    heading = trip_heading(trip)
    line = file.cut_text(heading).0.count("\n") + 2
    for refusal in rulings_for(layout, trip).refusals {
      spoiled = file.replace(heading, heading + request_line(refusal.request))
      expect reader.read(spoiled) fails Mistake { line: line, message: refusal.message }
    }
  }
}

test "a trip's `without` lines change no other trip" (sketch: Sketch) {
  kept = each(0..sketch.trips.size)
  var alone = Sketch { ..sketch, has_without: [false; max_trips] }
  alone.has_without[kept] = sketch.has_without[kept]

  sections = [sketch, alone].map(version => {
    plan = reader.read(file_with_any_limits(lay_out(version)))
    report.render(plan, Detail { top: 9, depth: 9 }).split_text("\n== ").list()[1 + kept] + ""
  })

  expect sections[0] == sections[1]
}
