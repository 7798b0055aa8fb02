// These tests run the real main on a simulated machine. The ones here are about the command line,
// the exit codes and damaged input. cases/ has whole files and their reports, by subject.
import tasks
import server/scenarios { CommandResult, run_command, start_command, write_file }
import ./sample_files { example, storage_example, van_block }

// Runs the command on a machine where `file` is saved as plan.van.
pub fn run_file(file: [u8], options: Str = "") -> CommandResult {
  var ran: CommandResult? = none
  scenarios.run(main, autostart: false, files: [("plan.van", file)], () => {
    ran = run_command("plan.van {options}")
  })

  ran else panic("the scene didn't run")
}

pub fn refused(message: Str) -> CommandResult {
  CommandResult { exit_code: 2, stderr: "camper-weight: {message}\n" }
}

// Runs a test's commands on a machine where the file `van` has the sample van, and then `lines`.
fn with_van(lines: [Str], scene: fn()) {
  text = "{van_block}\n{lines.join("\n")}"
  scenarios.run(main, autostart: false, files: [("van", text)], scene)
}

test "a van that's within limits exits with 0" with scenarios {
  with_van([`trip "Bare" {`, `}`], () => {
    ran = run_command("van")
    expect ran.exit_code == 0 and ran.stderr == ""
    expect ran.stdout.starts_with(
      "Test van: 1 of 1 trip within limits\n\n== Bare: within limits ==\n"
    )
    expect run_command("-", input: "{van_block}\ntrip \"Bare\" \{\n}") == ran
  })
}

test "one trip that's over at the end of an estimate exits with 1" with scenarios {
  with_van(
    [`trip "Heavy" {`, `part "Box" 1100 kg +- 5% back 5 m`, `}`, `trip "Bare" {`, `}`],
    () => {
      ran = run_command("van")
      expect ran.exit_code == 1 and ran.stdout.contains("== Bare: within limits ==")
      expect ran.stdout.starts_with("""
        Test van: 1 of 2 trips within limits

        == Heavy: OUTSIDE LIMITS ==

        Loads (kg)   Expected  Worst case      Limit   Margin
        Front axle    925.000     938.750  1,800.000  861.250
        Rear axle   2,175.000   2,243.750  2,200.000  -43.750  OVER
        Total       3,100.000   3,155.000  3,500.000  345.000

        """)
    },
  )
}

test "the report shows an axle that would leave the ground" with scenarios {
  with_van([`trip "Crane" {`, `part "Hook" 500 kg back 14 m`, `}`], () => {
    expect run_command("van").stdout
      .contains("Front axle, minimum    -50.000     -50.000      0.000    -50.000  UNDER\n")
  })
}

test "--top and --depth choose the contributors that are listed" with scenarios {
  lines = [
    `assembly "Rack" back 5 m right 500 mm {`,
    `  part "Frame" 10 kg`,
    `  part "Bike" 15 kg qty 2`,
    `}`,
    `part "Mat" 2 kg back 1 m`,
    `trip "Bare" {`,
    `}`,
  ]
  with_van(lines, () => {
    expect run_command("van --top 1 --depth 2").stdout.ends_with("""
      Heaviest (kg)  Weight    Front    Rear    Left   Right
      Rack           40.000  -10.000  50.000  10.000  30.000
        Bike         30.000   -7.500  37.500   7.500  22.500
        (1 more)     10.000   -2.500  12.500   2.500   7.500
      (1 more)        2.000    1.500   0.500   1.000   1.000

      """)
    expect run_command("van --top 0").exit_code == 2
  })
}

test "a bad file exits with 2, and prints no report" with scenarios {
  with_van([`trip "Bare" {`, `}`, `part "Sink" 3 back 1 m`], () => {
    expect run_command("van") == refused("van:12: expected g or kg after 3, but found `back`")
    expect run_command("missing") == refused("\"missing\": no such file or folder")
    expect run_command("-", input: "") == refused("-: there's no `van`")

    write_file("binary", [0xff])
    expect run_command("binary") == refused("binary:1: this isn't UTF-8 text")
    expect run_command("").exit_code == 2
    expect run_command("--help").stdout.contains("usage")
  })
}

test "a ± that was saved as Latin-1 is refused with its line" with scenarios {
  expect run_file(concat([van_block, "\npart \"Sink\" 3 kg ", [0xb1], " 5% back 1 m"]))
    == refused("plan.van:10: this isn't UTF-8 text")
}

test "a reader that goes away ends the tool with 141" with scenarios {
  with_van([`trip "Bare" {`, `}`], () => {
    process = start_command("van")
    process.close_output()
    expect process.wait_for_exit(1m) == 141
  })
}

test "a damaged file is refused or reported, with no panic or hang" (position: u16, new_byte: u8?) {
  var input = copy each(example, storage_example)
  index = Int(position) % input.size
  if new_byte is some(byte) { input[index] = byte } else { input.truncate(index) }
  _ = tasks.isolated(limits: tasks.Limits { cpu: :total(5s), memory: 1 << 28 }, () => {
    plan = reader.read(input.utf8_lossy()) catch _ { return 0 }
    report.render(plan, Detail { top: 3, depth: 3 }).size
  })
}

test "a refusal for a stray byte always names a line" (position: u16, stray: u8) with scenarios {
  index = Int(position) % example.size
  line = example[..index].count(byte => byte == '\n') + 1
  ending = each("\n", "\r\n", "\r")
  ran = run_file(concat([
    example[..index].replace("\n", ending),
    [stray],
    example[index..].replace("\n", ending),
  ]))
  if stray >= 0x80 {
    expect ran == refused("plan.van:{line}: this isn't UTF-8 text")
  } else if ran.exit_code > 1 {
    // A changed name or an extra brace may only show as a mistake on another line.
    expect ran.exit_code == 2
    expect ran.stderr.strip_prefix("camper-weight: plan.van:") is some(rest) and rest[0].is_digit()
  }
}
