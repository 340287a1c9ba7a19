expect shorten("/home/ann/app/src/main.c:12:3:") == "main.c:12:3:"
expect shorten("‘src/naïve.c’") == "‘naïve.c’"
expect shorten("(from=/a/b.txt,to=../c/d)") == "(from=b.txt,to=d)"
expect shorten("/api/v1/users/17") == "users/17"
expect shorten("/var/cache/apt/") == "apt/"
expect shorten("https://a.example:8080/pool/main/x.deb") == "a.example:8080/x.deb"
expect shorten("url=http://a.example/b/c") == "url=a.example/c"
expect shorten("http://a.example") == "http://a.example" and shorten("://") == "://"
expect shorten("[======>") == "[=>"
expect shorten("3.5MB/10.0MB") == "3.5MB/10.0MB"
expect shorten("http://a.example/api/login?next=/home") == "a.example/login?next=/home"
expect shorten("█████") == "█"

test "what only looks like a path or a rule is left alone" {
  word = each("3/10", "01/09/2027", "1.2MB/s", "HTTP/1.1", "pass/fail/skip", "/", "100000", "a...")
  expect shorten(word) == word
}

type Amounts = List<(u8, u8)> where 2 <= it.size <= 5

test "amounts with slashes between them are all kept" (amounts: Amounts) {
  unit = each("", "s", "ms", "MB", "GiB")
  parts = amounts.map(((whole, part)) => "{whole}{if part == 0 { "" } else { ".{part}" }}{unit}")
  word = "{each("", "~", "used=")}{parts.join("/")}"
  expect shorten(word) == word
}

table Piece | written: Str                         | short: Str {
  path      | "/src/app/a.c"                       | "a.c"
  url       | "https://a.example:80/api/my%20page" | "a.example:80/my%20page"
  host      | "http://b.example"                   | "http://b.example"
  pair      | "disk/full"                          | "disk/full"
}

test "each path or URL in a word is shortened by itself" (pieces: List<Piece>) {
  sign = each(",", "|", "?next=", "\":\"")
  expect shorten(pieces.map(piece => piece.written).join(sign))
    == pieces.map(piece => piece.short).join(sign)
}

test "shortening never lengthens a word or removes it" (word: Text) {
  expect shorten(word).size <= word.size and shorten(word).is_empty() == word.is_empty()
}
