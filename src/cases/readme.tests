// README.md's examples run as they're shown.
import server/scenarios
import ../main { run_file }
import ../sample_files { storage_example }

const readme: [u8] = embed "../../README.md"
const first_example: [u8] = embed "../../examples/small-van.van"

fn is_shown(text: [u8]) -> Bool { readme.contains(concat(["```\n", text, "```\n"])) }

test "README.md shows its first example, and that file's whole report" with scenarios {
  ran = run_file(first_example)
  expect is_shown(first_example)
  expect ran.exit_code == 0 and is_shown(ran.stdout)
}

test "README.md's tables of places are the storage example's first two" with scenarios {
  tables = run_file(storage_example).stdout
    .split_text("\n\n")
    .filter(paragraph => paragraph.starts_with("Any one place"))
  expect is_shown("{tables[0]}\n") and is_shown("{tables[1]}\n")
}
