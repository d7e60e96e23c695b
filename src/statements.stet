// Splits OBJ text into statements.

const line_end = ascii_set("\r\n")
const byte_order_mark: [u8; 3] = [0xef, 0xbb, 0xbf]

// Calls `handle` with each statement's lines and the number of the first. A line that ends in a
// backslash loses it and goes on in the next one, unless it's a comment, which may end in a Windows
// path. At the end of the text, the next line is empty.
pub fn for_each<E>(text: [u8], handle: fn([[u8]], Int) fails E) {
  var rest = text.strip_prefix(byte_order_mark) else text
  var lines = List<[u8]>(), line_number = 0, first_line_number = 0
  while not rest.is_empty() {
    end = rest.find_in_or_end(line_end)
    line = rest[..end].trim()
    rest = after_line_end(rest[end..])
    line_number += 1
    if lines.is_empty() { first_line_number = line_number }

    if line.strip_suffix("\\") is some(start) and not line.has('#') {
      if not start.is_empty() { lines.push(start.trim()) }
      if not rest.is_empty() { continue }
      lines.push([])
    } else {
      lines.push(line)
    }

    if not lines[0].is_empty() and not lines[0].starts_with("#") {
      handle(lines, first_line_number)
    }

    lines.clear()
  }
}

// `text` is empty, or begins with LF, CR LF or a lone CR.
fn after_line_end(text: [u8]) -> [u8] {
  if text.is_empty() { text } else { text.strip_prefix("\r\n") else text[1..] }
}
