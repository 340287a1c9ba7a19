// Knows the terminal codes that a log may hold, and takes them out of its lines.

const escape: u8 = 0x1b
const bell: u8 = 0x07
const delete: u8 = 0x7f

// The parts of the sequences that begin with ESC [ and move the cursor.
const number_chars = ascii_set("0123456789;")
const moving_finals = ascii_set("ABCDEFGHILMSTYZ`adefjkru")
const moving_modes: [Str] = ["6h", "6l", "1048l", "1049h", "1049l"]

// These move the cursor to the first column, and so are taken as carriage returns.
const return_codes: [Str] = ["\u{1b}[G", "\u{1b}[0G", "\u{1b}[1G"]

// Returns the line as text, without its escape sequences. Each control character is a space, and
// so is each movement of the cursor that has text on both sides.
pub fn plain_text(line: [u8]) -> Text {
  var pieces = List<Text>(), visible = List<u8>(), rest = line
  while rest.find(escape) is some(start) {
    visible.extend(rest[..start])
    code = rest[start + 1..]
    rest = after_escape(code)
    if moves_cursor(code[..code.size - rest.size]) {
      pieces.push(safe_text(replace(edit visible, [])))
    }
  }

  visible.extend(rest)
  if pieces.is_empty() { safe_text(visible) } else { spaced(pieces + [safe_text(visible)]) }
}

fn safe_text(bytes: [u8]) -> Text {
  text = bytes.utf8_lossy()
  if text.bytes.all(byte => byte is ' '..='~') { return text }

  var safe = ""
  for char in text.chars {
    safe.push_char(if char.is_unsafe_to_print() { ' ' } else { char })
  }

  safe
}

// Puts a space between the pieces, but not before the first that has text, or after the last.
fn spaced(pieces: [Text]) -> Text {
  first = pieces.find_where(piece => not piece.is_blank()) else return pieces.join("")
  last = pieces.find_last_where(piece => not piece.is_blank()) else panic("one has text")
  pieces[..first].join("") + pieces[first..=last].join(" ") + pieces[last + 1..].join("")
}

// Takes a whole sequence, without its escape character. README.md lists these.
fn moves_cursor(code: [u8]) -> Bool {
  match code {
    ['6' | '8' | '9' | 'D' | 'E' | 'M' | 'c'] => true
    ['[', '?', ..] => moving_modes.any(mode => code[2..] == mode.bytes)
    ['[', .., final] => moving_finals.has(final) and code.skip(1, number_chars) == code.size - 1
    else => false
  }
}

// Whether the line begins with a space or a tab, colors aside.
pub fn is_indented(line: [u8]) -> Bool {
  var rest = line
  while rest.first() == escape { rest = after_escape(rest[1..]) }
  rest is [' ' | '\t', ..]
}

// Whether the bytes are only spaces, tabs and terminal codes.
pub fn shows_nothing(bytes: [u8]) -> Bool {
  var rest = bytes
  while rest.first() is some(first) {
    if first > ' ' and first != delete { return false }
    rest = if first == escape { after_escape(rest[1..]) } else { rest[1..] }
  }

  true
}

// Replaces each return code with a carriage return. If the bytes end in what may be the start of
// one, that's returned apart, to be tried again with the bytes that follow.
pub fn with_returns(take bytes: List<u8>) -> (List<u8>, List<u8>) {
  last_escape = bytes.find_last(escape) else return (bytes, [])
  is_unfinished =
    return_codes.any(code => code.bytes[..code.size - 1].starts_with(bytes[last_escape..]))
  unfinished = bytes.split_off(if is_unfinished { last_escape } else { bytes.size })
  for code in return_codes { bytes = bytes.replace(code, "\r") }
  (bytes, unfinished)
}

// Given what follows an escape character, returns what follows its whole sequence.
fn after_escape(bytes: [u8]) -> [u8] {
  match bytes {
    ['[', ..] => after_parameters(bytes[1..], byte => byte < '@' and byte != escape)
    [']' | 'P' | 'X' | '^' | '_' | 'k', ..] => after_string(bytes[0], bytes[1..])
    else => after_parameters(bytes, byte => byte is ' '..='/')
  }
}

// Skips a sequence's parameters, and the byte that ends them unless it was broken off.
fn after_parameters(bytes: [u8], is_parameter: fn(u8) -> Bool) -> [u8] {
  end = bytes.find_where(byte => not is_parameter(byte)) else bytes.size
  if bytes.get(end) is some(' '..='~') { bytes[end + 1..] } else { bytes[end..] }
}

// Skips a title, a link or the like. If it never ends, it's left as text, which may be urgent.
fn after_string(opener: u8, bytes: [u8]) -> [u8] {
  end = bytes.find_where(byte => byte == escape or (byte == bell and opener == ']'))
    else return bytes
  if bytes[end] == bell { return bytes[end + 1..] }

  // Only screen and tmux take ESC k to begin a title, so it has to end like one.
  if opener == 'k' and bytes.get(end + 1) != '\\' { bytes } else { bytes[end..] }
}
