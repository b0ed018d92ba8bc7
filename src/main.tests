// The list of required tests, which `--tests` gives.
import server/scenarios
import ./scenes { Stop, restart, send, with_server }

with scenarios

expect parse_plan("memory,disk,memory") is some(plan) and plan == ["memory", "disk"]

test "a list of tests with a blank or a space in it is refused" {
  expect parse_plan(each("", "memory,", "memory,,disk", "memory, disk")) is none
}

test "after a restart with another list of tests, a failure stays and the rest are judged anew" {
  stop = each(Stop.all)
  with_server(() => {
    results = """
      RESULT BAD memory PASS a
      RESULT BAD disk FAIL a
      RESULT BAD thermal PASS a
      RESULT TWO memory PASS a
      RESULT TWO disk PASS a
      RESULT ONE memory PASS a
      RESULT ALL memory PASS a
      RESULT ALL disk PASS a
      RESULT ALL thermal PASS a
      """
    expect send("node", "{results}\n").ends_with("OK 9\n")

    failed = "VERDICT BAD\nREWORK\n"
    others = "VERDICT ONE\nVERDICT TWO\nVERDICT ALL\n"
    expect send("first", others) == "PENDING disk\nPASSED 5 disk a\nPASSED 8 disk a\n"

    restart(stop, "memory,disk,thermal")
    expect send("longer", failed) == "FAILED 2 disk a\nBAD\nEND 1\n"
    expect send("longer", others) == "PENDING disk thermal\nPENDING thermal\nPASSED 9 thermal a\n"

    // BAD has passed all that this list requires, and the test that it failed isn't on it.
    restart(stop, "memory")
    expect send("shorter", failed) == "FAILED 2 disk a\nBAD\nEND 1\n"
    expect send("shorter", others) == "PASSED 6 memory a\nPASSED 4 memory a\nPASSED 7 memory a\n"

    restart(stop, "memory,disk")
    expect send("again", failed) == "FAILED 2 disk a\nBAD\nEND 1\n"
    expect send("again", others) == "PENDING disk\nPASSED 5 disk a\nPASSED 8 disk a\n"
  })
}

test "missing tests are named once each, in the list's order" {
  with_server(() => {
    expect send("node", "RESULT T memory PASS r\n") == "OK 1\n"
    restart(:clean, "fan,Disk,fan,memory")
    expect send("desk", "STATUS NEW\n") == "BURNIN 1 PENDING fan Disk memory\n"
    expect send("desk", "STATUS T\n") == "BURNIN 1 PENDING fan Disk\n"
  })
}
