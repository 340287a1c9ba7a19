fn supersedes(newer: Str, older: Str) -> Bool { topic(newer) is some(it) and topic(older) == it }

expect supersedes("Downloading a.tar 46% 2.1MB/s", "Downloading a.tar 45% 1.9MB/s")
expect supersedes("[100%] Building C object b.o", "[  9%] Building C object src/a.o")
expect supersedes("[4/10] Compiling b.c", "[3/10] Compiling a.c")
expect supersedes("07:00:02 [===>  ] 60%", "07:00:01 [=>    ] 20%")
expect supersedes("50%|██▌ ██ | 50/100 [00:05<00:05]", "10%|█      | 10/100 [00:01<00:09]")

expect not supersedes("Downloading b.tar 10%", "Downloading a.tar 45%")
expect not supersedes("worker 2 at 10%", "worker 1 at 45%")
expect not supersedes("test 4/10 ok", "test 3/10 FAILED")
expect not supersedes("[1/5] Compiling a.c", "[3/10] Compiling a.c")
expect not supersedes("[4/10] ✓ cart.spec.js", "[3/10] ✗ login.spec.js")
expect not supersedes("[4/10] case4...ok", "[3/10] case3...FAILED")
expect not supersedes("mem=3%", "cpu=99%")
expect not supersedes("01/09 07:04:02 GET /home 200", "01/09 07:04:01 GET /pay 500")

test "other numbers aren't progress" {
  expect topic(each("port 8080", "on 01/09/2027", "GET /page2%20b", "HTTP/1.1", "open 24/7", ""))
    is none
}
