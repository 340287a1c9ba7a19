// Makes a word quicker to listen to, by cutting its paths, URLs and runs of signs.
import unicode
import ./wording { has_letter }

const amount_signs = ascii_set("+-~")

// Returns the word with each path cut to its file name, and each rule such as ===== to one sign.
pub fn shorten(word: Str) -> Text {
  without_rules(if word.has('/') { with_short_urls_and_paths(word) } else { word })
}

fn with_short_urls_and_paths(word: Str) -> Text {
  var short = "", rest = word
  while rest.cut_text("://") is (before, some(address)) {
    (label, scheme) = unicode.split_suffix_where(before, is_path_char)
    (url, after) =
      unicode.split_prefix_where(address, char => is_path_char(char) or char is ':' | '%')
    short.add(with_short_paths(label))
    short.add(match url.cut('/') {
      (host, some(path)) => "{host}/{file_name(path)}"
      (host, none) => "{scheme}://{host}"
    })

    rest = after
  }

  short + with_short_paths(rest)
}

fn with_short_paths(word: Str) -> Text {
  var short = "", rest = word
  while not rest.is_empty() {
    (run, after_run) = unicode.split_prefix_where(rest, is_path_char)
    (between, after) = unicode.split_prefix_where(after_run, char => not is_path_char(char))
    short.add(if is_path(run) { file_name(run) } else { run })
    short.add(between)
    rest = after
  }

  short
}

fn is_path_char(char: Char) -> Bool {
  char is 'a'..='z' | 'A'..='Z' | '0'..='9' | '/' | '.' | '_' | '-' | '~' | '+' | '@'
    or (Int(char) > 127 and unicode.is_letter(char))
}

// Tells src/main.c from 3/10, 1.5MB/2.5MB, MB/s, HTTP/1.1 and passed/failed/skipped.
fn is_path(run: Str) -> Bool {
  (folders, some(name)) = run.cut_last('/') else return false
  has_extension = name.cut_last('.') is (_, some(extension))
    and has_letter(extension)
    and not is_amount(extension)
  is_rooted = ["/", "./", "../", "~/"].any(root => run.starts_with(root))
  has_letter(folders)
    and (is_rooted or has_extension or (run.count("/") >= 3 and not is_amount(run)))
}

fn is_amount(text: Str) -> Bool {
  text.trim_chars(amount_signs).get(0) is some(first) and first.is_digit()
}

// Returns the last name in the path, or more if that says little, as in users/17.
fn file_name(path: Str) -> Str {
  last_letter = path.bytes.find_last_where(is_letter) else return path
  slash = path.bytes[..last_letter].find_last('/') else return path
  path[slash + 1..]
}

fn is_letter(byte: u8) -> Bool { byte.is_letter() or byte > 127 }

// Replaces each run of four or more of the same sign with one.
fn without_rules(word: Str) -> Text {
  var short = "", rest = word
  while rest.bytes.decode_char(0) is some((first, size)) {
    (run, after) = unicode.split_prefix_where(rest, char => char == first)
    is_rule = run.size >= 4 * size and not first.is_digit() and not unicode.is_letter(first)
    short.add(if is_rule { run[..size] } else { run })
    rest = after
  }

  short
}
