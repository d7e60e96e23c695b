// Splits OBJ text into statements.

const line_end = ascii_set("\r\n")
const backslash_or_blank = ascii_set_where(c => c == '\\' or c.is_space())
const byte_order_mark: [u8; 3] = [0xef, 0xbb, 0xbf]

// Calls `handle` with each statement and the number of its first line. A line that ends in a
// backslash goes on in the next one, unless it's a comment, which may end in a Windows path.
pub fn for_each<E>(text: [u8], handle: fn([u8], Int) fails E) {
  var rest = text.strip_prefix(byte_order_mark) else text
  var statement = List<u8>(), line_number = 0, first_line_number = 0
  while not rest.is_empty() {
    end = rest.find_in_or_end(line_end)
    line = rest[..end].trim()
    rest = after_line_end(rest[end..])
    line_number += 1
    if statement.is_empty() { first_line_number = line_number }

    if line.ends_with("\\") and not line.has('#') {
      statement.extend(line.trim_chars(backslash_or_blank))
      statement.push(' ')
      if not rest.is_empty() { continue }
    } else {
      statement.extend(line)
    }

    whole = statement.trim()
    if not whole.is_empty() and not whole.starts_with("#") { handle(whole, first_line_number) }
    statement.clear()
  }
}

// `text` is empty, or begins with LF, CR LF or a lone CR.
fn after_line_end(text: [u8]) -> [u8] {
  if text.is_empty() { text } else { text.strip_prefix("\r\n") else text[1..] }
}
