import unicode

expect spoken_names(["/tmp/build.log", "./syslog", "app.err"]) == ["build", "syslog", "app.err"]
expect spoken_names(["/srv/api/out.log", "web/out.log", "db.log"]) == ["api out", "web out", "db"]
expect spoken_names(["a.log", "a.txt"]) == ["a 1", "a 2"]
expect spoken_names([".log"]) == ["log"]

test "no two logs have the same name" (paths: List<Text>) {
  expect Set.of(spoken_names(paths)).size == paths.size
}

table Stem | text: Str {
  lower    | "app"
  upper    | "App"
  spaced   | "app "
  with_tab | "app\t"
  colored  | "\u{1b}[1mapp"
  accented | "Écho"
  other    | "écho"
}

test "names are safe to print, and no two sound the same" (files: List<(Stem, Stem)>) {
  names = spoken_names(files.map(((folder, stem)) => "{folder.text}/{stem.text}.log"))
  expect not names.any(name => name.chars.any(char => char.is_unsafe_to_print()))
  expect Set.of(names.map(name => unicode.lower(name.words().list().join(" ")))).size == files.size
}
