// Chooses what to call each log.

// Returns a different name for each path. That's its file name, without .log or .txt, after as
// many of its folders as it takes.
pub fn spoken_names(paths: [Text]) -> List<Text> {
  claim result.size == paths.size

  short = paths.map(path => shortest_name(path, paths))
  if Set.of(short).size == short.size { return short }
  List.filled_by(short.size, index => "{short[index]} {index + 1}")
}

fn shortest_name(path: Str, paths: [Text]) -> Text {
  for depth in 1..=path.count("/") + 1 {
    name = name_at(path, depth)
    if paths.count(other => name_at(other, depth) == name) == 1 { return name }
  }

  name_at(path, 1)
}

fn name_at(path: Str, depth: Int) -> Text {
  parts = path.split('/').filter(part => part is not "" | "." | "..")
  name = parts.last_items(depth).join(" ")
  stem = name.trim_suffix(".log").trim_suffix(".txt")
  if stem.is_blank() { "log" } else { stem }
}
