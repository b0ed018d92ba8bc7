// The exit code is 2 for a bad option, 3 if the data is in use, 4 if it's damaged, and 1 for any
// other failure.
import cli
import net
import serving
import sockets
import system
import tasks
import server/state_machine
import ./clients
import ./engine { Engine }
import ./results { Name }
import ./verdicts { Plan }

// Verdicts are judged by the tests on the command line.
claim before engine.run(_, plan, _) {
  any cli.read<Options>(_, _, _, _, _) returned options { parse_plan(options.tests) == plan }
}

// Collects burn-in results from test nodes, and gives each server's verdict.
data Options is cli.Cli {
  listen: net.Address,  // where nodes and technicians connect
  data: cli.File,       // the folder that holds the results
  tests: Text,          // the tests that every server has to pass, such as memory,disk,thermal
}

fn parse_plan(text: Str) -> Plan? {
  // No test that the operator named is left out, and no other is required.
  claim (result is not none) == every word in text.split(',') { Name.of(word) is not none }
  claim if result is some(plan) {
    every name: Name {
      plan.has(name) == any word in text.split(',') { word == name }
    }
  }

  var names = List<Name>()
  for word in text.split(',') { names.push_unique(try Name.of(word)) }
  Plan.of(names)
}

fn serve(address: net.Address) {
  _serving = serving.begin()  // so that a stalled or closed log pipe can't stop the collector
  socket = net.listen(address.host, address.port)
  port = Sockets.local_address(socket)?.endpoint()?.port else panic("a TCP listener has a port")
  Console.line("listening on {address.line_with_port(port)}")
  tasks.cancel_when(() => clients.serve(socket), () => _ = Signal.wait_for_term())
}

fn main() {
  system.private_file_modes()  // so that this machine's other users can't read what it saves

  // Otherwise a second --tests would replace the first, and servers would pass with tests missing.
  options = cli.read<Options>("burnin", reject_repeats: true)
  plan = parse_plan(options.tests)
    else fail cli.invalid("burnin", "--tests takes names with commas between them, and no spaces")
  with Engine = state_machine.new() {
    engine.run(options.data.path(), plan, () => serve(options.listen))
  }
}
