expect words_of(`{"level":"info","n":1,000}`) == [`{"level":"info",`, `"n":1,000}`]

expect begins_with_words("Server: up", "server") and begins_with_words("api out", "api out")
expect not begins_with_words("servers up", "server") and not begins_with_words("api", "api out")
