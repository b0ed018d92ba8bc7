// How the scripts check that work doesn't slow down as the collector fills. They time it on a large
// collector and a small one by turns, so that whatever else the machine is doing slows both.
import io
import net
import tasks
import ./collector

// How many servers the small collector is given.
pub const few = 5_000

pub const attempts = 40

// The best times differ by far less than this. The large collector has at least 20 times as many
// servers, so work that grew with them would be well over it.
const max_slowdown = 5

const blank_file_size = 64

// Runs a second collector, which starts empty, and passes its port to `use`.
pub fn with_small_collector<E>(use: fn(net.Port) fails E) {
  port = net.Port(collector.first_port() + 1)
  server = collector.start(port, folder: "small")
  use(port)
  collector.kill(server)
}

// Both functions are given the number of the attempt, from 0.
pub fn expect_about_as_quick<E>(what: Str, on_small: fn(Int) fails E, on_large: fn(Int) fails E) {
  wait_for_snapshot()
  var with_few = forever, with_many = forever
  for attempt in 0..attempts {
    with_few = min(with_few, time(() => on_small(attempt)))
    with_many = min(with_many, time(() => on_large(attempt)))
  }

  Console.print("{what}: {with_few} with few servers, and {with_many} with many")
  if with_many > with_few * max_slowdown { panic("the work is slower with many servers") }
}

// A collector that has just been filled may be writing a snapshot. That adds a millisecond or more
// to every request, and can outlast all the attempts. Once it's done, one of its two files is
// blank.
fn wait_for_snapshot() {
  began = Clock.monotonic()
  while min(data_file_size(0), data_file_size(1)) > blank_file_size {
    if Clock.monotonic() - began > 2m { panic("the large collector's snapshot never finished") }
    _ = tasks.sleep(50ms)
  }
}

fn data_file_size(number: Int) -> Int {
  io.stat("data/state_machine.{number}")?.size else panic("a data file is missing")
}

fn time<E>(work: fn() fails E) -> Duration {
  began = Clock.monotonic()
  work()
  Clock.monotonic() - began
}
