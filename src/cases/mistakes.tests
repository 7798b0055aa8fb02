// Which mistake is reported when a file has several.
import server/scenarios
import ../main { refused, run_file }
import ./small_vans { van_1900_kg }

test "a misspelled `place` is reported before an `in` that can't find it" with scenarios {
  lines = """
    part "Solar panel" 12 kg in "Roof"
    assembly "Bars" back 1500 mm \{
      plaec "Roof" max 100 kg
    }
    trip "Bare" \{
    }
    """
  expect run_file(van_1900_kg.file(lines)) == refused(
    "plan.van:12: `plaec` can't be used here: expected one of assembly, part, sheet, cable, tank, seat, place"
  )
}

test "with no `in`, a misspelled `place` comes after a mistake above it" with scenarios {
  lines = """
    part "Solar panel" 12 kg
    assembly "Bars" back 1500 mm \{
      plaec "Roof" max 100 kg
    }
    trip "Bare" \{
    }
    """
  expect run_file(van_1900_kg.file(lines)) == refused(
    "plan.van:10: this has no position: give it, or an assembly that it's in, a `back` or a `forward`"
  )
}
