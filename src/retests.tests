// A server's numbered burn-ins, through the real main.
import server/scenarios { write_bytes }
import ./scenes { Stop, restart, send, with_server }

with scenarios

test "burn-in 1 is always open, and is the one that a pass or a VERDICT means without a number" {
  with_server(() => {
    expect send("a", "VERDICT S1 1\nVERDICT S1 2\n") == "PENDING memory disk\nREFUSED 1\n"
    expect send("a", "RESULT S1 disk PASS a 1\nRESULT S1 memory PASS a\n") == "OK 1\nOK 2\n"
    expect send("a", "VERDICT S1\nVERDICT S1 1\n") == "PASSED 2 memory a\n".repeat(2)
  })
}

test "a burn-in opens only after the one before it has failed, and starts with no results" {
  with_server(() => {
    expect send("a", "RETEST S1 2 ann\n") == "REFUSED 1\n"
    expect send("a", "RESULT S1 disk PASS a\nRESULT S1 memory PASS a\n") == "OK 1\nOK 2\n"
    expect send("a", "RETEST S1 2 ann\n") == "REFUSED 1\n"
    expect write_bytes("early", "RESULT S1 disk PASS a 2\n", 1s).bytes() == "ERR unopened\n"

    expect send("a", "RESULT S1 fan FAIL a\nRETEST S1 2 FAIL\n") == "OK 3\nOPENED 2 FAIL\n"
    expect send("a", "VERDICT S1 2\nVERDICT S1\n") == "PENDING memory disk\nFAILED 3 fan a\n"
    expect send("a", "VERDICT S2 2\nREWORK\n") == "REFUSED 1\nS1\nEND 1\n"
  })
}

test "STATUS gives the current burn-in's verdict, which an earlier one's results don't touch" {
  with_server(() => {
    expect send("desk", "STATUS s1\n") == "BURNIN 1 PENDING memory disk\n"
    expect send("a", "RESULT S1 disk FAIL a\n") == "OK 1\n"
    expect send("desk", "STATUS s1\n") == "BURNIN 1 FAILED 1 disk a\n"

    expect send("a", "RETEST S1 2 ann\nRESULT S1 disk PASS a\n") == "OPENED 2 ann\nOK 2\n"
    expect send("desk", "STATUS s1\n") == "BURNIN 2 PENDING memory disk\n"

    expect send("b", "RESULT S1 disk PASS b 2\nRESULT S1 memory PASS b 2\n") == "OK 3\nOK 4\n"
    expect send("a", "RESULT S1 memory FAIL a 1\n") == "OK 5\n"
    expect send("desk", "STATUS s1\n") == "BURNIN 2 PASSED 4 memory b\n"

    restart(each(Stop.all), "memory,disk,fan")
    expect send("after", "STATUS s1\n") == "BURNIN 2 PENDING fan\n"
  })
}

test "a server can have 999 burn-ins, and each keeps its verdict and its technician" {
  stop = each(Stop.all)
  with_server(() => {
    var lines = "", replies = "", questions = "", answers = ""
    for number in 2..=999 {
      lines.add("RESULT S1 disk FAIL a {number - 1}\nRETEST S1 {number} t{number}\n")
      replies.add("OK {number - 1}\nOPENED {number} t{number}\n")
      questions.add("VERDICT S1 {number - 1}\nRETEST S1 {number} late\n")
      answers.add("FAILED {number - 1} disk a\nOPENED {number} t{number}\n")
    }

    expect send("a", lines) == replies
    expect send("a", "RESULT S1 disk FAIL a 999\nRETEST S1 1000 ann\n") == "OK 999\nERR bad\n"

    restart(stop)
    expect send("b", questions) == answers
    expect send("b", "VERDICT S1 999\nREWORK\n") == "FAILED 999 disk a\nS1\nEND 1\n"
    expect send("b", "QUEUE\n") == "DUE S1 999 999 disk a\nEND 999\n"
  })
}
