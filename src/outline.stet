// The syntax of a van file: a statement on each line, and blocks of statements in braces.
import scan
import unicode

// A mistake in the file. It has no line if it's about the file as a whole.
pub data Mistake { line: Int?, message: Text }

// A name is in quotes. A word is a keyword, a unit or a sign.
pub type Token = name(Text) | number(Text) | word(Text)

// The part of a line that hasn't been read yet.
pub type Line { pub readonly number: Int, pub readonly rest: [Token] }

// A block's opening brace stays among the tokens, so that a reader can't overlook the block.
pub type Statement {
  pub readonly line_number: Int,
  pub readonly keyword: Text,
  tokens: List<Token>,
  pub readonly block: List<Statement>,
}

// A comma and a minus sign are here so that "1,200" and "-5" are refused as a whole.
const number_chars = ascii_set("0123456789.,-")

fn is_word_char(c: Char) -> Bool {
  not c.is_space() and c is not '"' | '#' | '{' | '}' | '+' | '±'
}

// Some editors begin a new line at these, and others don't.
fn is_unclear_break(c: Char) -> Bool { c is '\u{b}' | '\u{c}' | '\u{85}' | '\u{2028}' | '\u{2029}' }

// Each of the files that were joined to make this one may have begun with a mark.
fn trim_byte_order_marks(line: Str) -> Str {
  var rest = line
  while rest.strip_prefix("\u{feff}") is some(after) { rest = after }
  rest
}

fn tokenize(text: Str, line: Int) -> List<Token> {
  // Either guess could be wrong: one hides a part in a comment, and the other brings one out of it.
  if unicode.trim(text).chars.any(is_unclear_break) {
    fail Mistake { line, message: "this line has a break that only some editors show: retype it" }
  }

  var input = scan.new(text), tokens = List<Token>()
  loop {
    _ = input.eat_chars_while(c => c.is_space())
    first = input.peek_byte() else break
    if first == '#' { break }

    if input.eat("\"") {
      name: Text = input.eat_until('"')
      if not input.eat("\"") {
        fail Mistake { line, message: "a name has no closing quote" }
      }

      if name.is_blank() or name.chars.any(c => c.is_unsafe_to_print()) {
        fail Mistake { line, message: "a name can't be blank or have control characters" }
      }

      tokens.push(:name(name))
    } else if input.eat("+-") or input.eat("±") {
      tokens.push(:word("+-"))
    } else if number_chars.has(first) {
      tokens.push(:number(input.eat_while(number_chars)))
    } else {
      start = input.offset()
      _ = input.next()
      _ = input.eat_chars_while(is_word_char)
      tokens.push(:word(input.text_since(start)))
    }
  }

  tokens
}

// Parses from `lines[next]` to the brace that closes the block opened on line `opened`, or to the
// end of the file if that's none.
fn parse_block(lines: [Str], edit next: Size, opened: Int?) -> List<Statement> {
  max_depth 1000

  var statements = List<Statement>()
  while next < lines.size {
    line = next + 1
    var tokens = tokenize(trim_byte_order_marks(lines[next]), line)
    next += 1
    if tokens.is_empty() { continue }

    :word(keyword) = tokens.remove(0)
      else fail Mistake { line, message: "a line has to begin with a keyword" }
    if keyword == "}" {
      if opened is none {
        fail Mistake { line, message: "this } has no block to close" }
      }

      Line { number: line, rest: tokens }.expect_end()
      return statements
    }

    opens_block = tokens.last() is some(:word("\{"))
    block = if opens_block { parse_block(lines, edit next, line) } else { List<Statement>() }
    statements.push(Statement { line_number: line, keyword, tokens, block })
  }

  if opened is not none {
    fail Mistake { line: opened, message: "this block is never closed" }
  }

  statements
}

// Returns the file's text, with an LF for each line ending.
fn decode(file: [u8]) -> Text {
  // Editors show a lone CR as a line break, so a comment mustn't hide what comes after one.
  bytes = file.replace("\r\n", "\n").replace("\r", "\n")
  if bytes.find_invalid_utf8() is some(at) {
    line = bytes[..at].count(byte => byte == '\n') + 1
    fail Mistake { line, message: "this isn't UTF-8 text" }
  }

  bytes.into_text() else never
}

pub fn parse(file: [u8]) -> List<Statement> {
  text = decode(file)
  var next: Size = 0
  parse_block(text.lines(), edit next, none) catch TooDeep(_) {
    fail Mistake { line: next, message: "blocks are nested too deeply" }
  }
}

// Returns what follows the keyword.
pub fn Statement.line(self) -> Line { Line { number: @line_number, rest: @tokens } }

pub fn Statement.mistake(self, message: Str) -> Mistake { Mistake { line: @line_number, message } }

// The mistake of a statement that begins with none of the `allowed` keywords.
pub fn Statement.unknown(self, allowed: [Str]) -> Mistake {
  @mistake("`{@keyword}` can't be used here: expected one of {allowed.join(", ")}")
}

pub fn Statement.defined_twice(self, name: Str) -> Mistake {
  @mistake("there's already a {@keyword} named \"{name}\"")
}

pub fn Line.mistake(self, message: Str) -> Mistake { Mistake { line: @number, message } }

pub fn Line.expected(self, wanted: Str) -> Mistake {
  found = match @rest.first() {
    some(:name(name)) => "\"{name}\""
    some(:number(text)) | some(:word(text)) => "`{text}`"
    none => "the end of the line"
  }

  @mistake("expected {wanted}, but found {found}")
}

// Consumes the word if it comes next.
pub fn Line.eat(edit self, word: Str) -> Bool {
  [:word(next), ..] = @rest else return false
  if next != word { return false }
  @rest = @rest[1..]
  true
}

pub fn Line.expect_word(edit self, word: Str) {
  if not @eat(word) { fail @expected("`{word}`") }
}

pub fn Line.expect_name(edit self) -> Text {
  [:name(name), ..] = @rest else fail @expected("a name in quotes")
  @rest = @rest[1..]
  name
}

pub fn Line.eat_number(edit self) -> Text? {
  [:number(digits), ..] = @rest else return none
  @rest = @rest[1..]
  digits
}

pub fn Line.expect_end(self) {
  if not @rest.is_empty() { fail @expected("the end of the line") }
}

pub fn Line.expect_block(edit self) {
  @expect_word("\{")
  @expect_end()
}
