expect spoken_names(["/tmp/build.log", "./syslog", "app.err"]) == ["build", "syslog", "app.err"]
expect spoken_names(["/srv/api/out.log", "web/out.log", "db.log"]) == ["api out", "web out", "db"]
expect spoken_names(["a.log", "a.txt"]) == ["a 1", "a 2"]
expect spoken_names([".log"]) == ["log"]

test "no two logs have the same name" (paths: List<Text>) {
  expect Set.of(spoken_names(paths)).size == paths.size
}
