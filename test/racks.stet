// How the scripts stream a rack's results, and work out the verdicts that have to follow.
import net
import ./collector { Expected, Session }

// Each server passes its memory test, and passes or fails its disk test. It then gets a late pass
// of `late_test` from `late_node`, which mustn't change its verdict.
pub data Rack {
  serials: List<Text>,
  node: Text,
  fails_one_in: Int,
  late_test: Text,
  late_node: Text,
}

// Adds each server whose results were all acknowledged. Returns false if one got `ERR down`.
pub fn Rack.stream(self, port: net.Port, edit servers: List<Expected>) -> Bool {
  var session = Session(port), results = ""
  for index, serial in @serials {
    outcome = if @is_failing(index) { "FAIL" } else { "PASS" }
    results.add("RESULT {serial} memory PASS {@node}\n")
    results.add("RESULT {serial} disk {outcome} {@node}\n")
    results.add("RESULT {serial} {@late_test} PASS {@late_node}\n")
  }

  session.socket.add(results)
  for index, serial in @serials {
    var numbers = List<Int>()
    for _ in 0..3 {
      reply = session.read_line()
      if reply == "ERR down" { return false }
      numbers.push(reply.strip_prefix("OK ")?.to_int() else panic("a result got a wrong reply"))
    }

    word = if @is_failing(index) { "FAILED" } else { "PASSED" }
    servers.push(Expected { serial, verdict: "{word} {numbers[1]} disk {@node}" })
  }

  true
}

fn Rack.is_failing(self, index: Int) -> Bool { index % @fails_one_in == 0 }
