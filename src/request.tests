expect parse("") == :original(:said(1)) and parse(" Last 3 ") == :original(:said(3))
expect parse("s") == :original(:summarized(1))
expect parse("line api out 17") == :original(:numbered("api out", 17))
expect parse("li 17") == :original(:numbered("", 17))
expect parse("n") == :original(:beside(:next, false))
expect parse("p u") == :original(:beside(:previous, true))
expect parse("m") == :original(:message(1)) and parse("message 2") == :original(:message(2))
expect parse(each("message here", "m H")) == :original(:message_here)
expect parse(each("message 0", "message there", "message here 2")) is none
expect help.contains("message")
expect parse("mu") == :mute(none) and parse("Mute api  out") == :mute("api out")
expect parse("u") == :unmute(none) and parse("unmute api 2") == :unmute("api 2")
expect help.contains(each(" mute", " unmute"))
expect parse("h") == :hush and parse("help") == :help and parse("st") == :status

test "anything else isn't understood" {
  expect parse(each("x", "last 0", "last 99999999999999999999", "line", "next 2", "quit now"))
    is none
}
