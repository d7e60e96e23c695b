// Splits OBJ text into statements.

const line_end = ascii_set("\r\n")
const byte_order_mark: [u8; 3] = [0xef, 0xbb, 0xbf]

// `first_line` is as it was written, without the blanks at either end. `text` is all of the
// statement's lines, with a space for each backslash that continued one.
pub type Statement {
  pub readonly line_number: Int,
  pub readonly first_line: [u8],
  pub readonly text: List<u8>,
}
  // Only a final backslash brings in another line.
  claim @first_line.ends_with("\\") or @text == @first_line

pub fn for_each<E>(text: [u8], handle: fn(Statement) fails E) {
  var lines = Lines { rest: text.strip_prefix(byte_order_mark) else text }
  while lines.next() is some(line) {
    if not is_blank(line) { handle(statement_from(line, edit lines)) }
  }
}

// A lone backslash has nothing to continue, so the statement below it starts on its own line.
fn is_blank(line: [u8]) -> Bool { line.is_empty() or line.starts_with("#") or line == "\\" }

// `first_line` is the one that was just read.
fn statement_from(first_line: [u8], edit lines: Lines) -> Statement {
  line_number = lines.read_so_far
  var text = List<u8>(), line = first_line
  while continued_part(line) is some(start) {
    text.extend(start)
    text.push(' ')
    line = lines.next() else return Statement { line_number, first_line, text }
  }

  text.extend(line)
  Statement { line_number, first_line, text }
}

// Returns what's before the line's final backslash, if that continues it. It doesn't if the line
// has a # anywhere, since a comment may end in a Windows path.
fn continued_part(line: [u8]) -> [u8]? {
  start = try line.strip_suffix("\\")
  if line.has('#') { none } else { start.trim() }
}

data Lines { rest: [u8], read_so_far: Int = 0 }

// Returns the line without the blanks at either end.
fn Lines.next(edit self) -> [u8]? {
  if @rest.is_empty() { return none }
  end = @rest.find_in_or_end(line_end)
  line = @rest[..end].trim()
  @rest = after_line_end(@rest[end..])
  @read_so_far += 1
  line
}

// `text` is empty, or begins with LF, CR LF or a lone CR.
fn after_line_end(text: [u8]) -> [u8] {
  if text.is_empty() { text } else { text.strip_prefix("\r\n") else text[1..] }
}
