test "blocks nest, and comments and blank lines are skipped" {
  [outer] = parse("\u{feff}# Top\r\na \"#1\" \{  # Why\r\n\r\n  b\{\n    c\n  }\n  d\n}")
    else panic("one statement")
  expect outer.line_number == 2 and outer.tokens == [:name("#1"), :word("\{")]
  expect outer.block.map(inner => inner.keyword) == ["b", "d"]
  expect outer.block[0].block[0].line_number == 5
}

test "a comment ends at any plain line break" {
  statements = parse("# Note{each("\n", "\r\n", "\r")}part")
  expect statements.map(statement => statement.line_number) == [2]
}

test "a page break that's beside a plain line break is only a space" {
  statements = parse("\u{c}\n\u{c}a # Note\u{2029}\nb")
  expect statements.map(statement => statement.line_number) == [2, 3]
}

test "a byte order mark is only ignored at the very start of a line" {
  statements = parse("a \"\u{feff}b\"\n \u{feff}c\n\u{feff}\u{c}d\u{feff}")
  expect statements.map(statement => statement.keyword) == ["a", "\u{feff}c", "d\u{feff}"]
  expect statements[0].tokens == [:name("\u{feff}b")]
}

test "units and tolerances need no spaces" {
  spaced = tokenize("8.2 kg/m2 +- 5 %", 1)
  expect spaced == [:number("8.2"), :word("kg/m2"), :word("+-"), :number("5"), :word("%")]
  expect tokenize(each("8.2kg/m2+-5%", "8.2\u{a0}kg/m2±5%"), 1) == spaced
}

test "broken syntax is refused with its line" {
  expect parse("a\nb \{\nc") fails Mistake { line: 2, message: "this block is never closed" }
  expect parse("a\n}") fails Mistake { line: 2, message: "this } has no block to close" }
  expect parse("a \{\n} b") fails Mistake {
    line: 2,
    message: "expected the end of the line, but found `b`",
  }

  expect parse("a \"b") fails Mistake { line: 1, message: "a name has no closing quote" }
  expect parse("12 kg") fails Mistake { line: 1, message: "a line has to begin with a keyword" }
  expect parse(each("a \" \"", "a \"\u{1b}[2J\"")) fails Mistake {
    line: 1,
    message: "a name can't be blank or have control characters",
  }

  expect parse("a \{\n".repeat(5000)) fails Mistake {
    line: 1000,
    message: "blocks are nested too deeply",
  }
}

test "a line is read from left to right" {
  statements = parse("part \"Fridge\" 21 kg \{\n}")
  var line = statements[0].line()
  expect line.eat_number() is none
  expect line.expect_name() == "Fridge"
  expect line.expect_name() fails Mistake {
    line: 1,
    message: "expected a name in quotes, but found `21`",
  }

  expect line.eat_number() == "21"
  expect not line.eat("g") and line.eat("kg")
  expect line.expect_end() fails Mistake {
    line: 1,
    message: "expected the end of the line, but found `\{`",
  }

  line.expect_block()
}
