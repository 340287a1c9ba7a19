// Chooses what to call each log.
import unicode
import ./codes

// Returns a name for each path that sounds like no other. That's its file name, without .log or
// .txt, after as many of its folders as it takes.
pub fn spoken_names(paths: [Text]) -> List<Text> {
  claim result.size == paths.size

  short = paths.map(path => shortest_name(path, paths))
  if Set.of(short.map(name => sound_of(name))).size == short.size { return short }
  List.filled_by(short.size, index => "{short[index]} {index + 1}")
}

fn shortest_name(path: Str, paths: [Text]) -> Text {
  for depth in 1..=path.count("/") + 1 {
    name = name_at(path, depth)
    if paths.count(other => sound_of(name_at(other, depth)) == sound_of(name)) == 1 { return name }
  }

  name_at(path, 1)
}

fn name_at(path: Str, depth: Int) -> Text {
  parts = path.split('/').filter(part => part is not "" | "." | "..")
  name = codes.plain_text(parts.last_items(depth).join(" "))
  stem = name.trim_suffix(".log").trim_suffix(".txt").trim()
  if stem.is_blank() { "log" } else { stem }
}

// Names are compared by this, since she can't hear their case or their spacing.
pub fn sound_of(name: Str) -> Text { unicode.name_key(name.words().list().join(" ")) }
