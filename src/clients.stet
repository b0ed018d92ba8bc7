// Serves all connections in one event loop. Each round takes the requests that have arrived, runs
// them together so that they share one wait for the disk, and sends the replies.
import addr { Addr }
import conns { Conns }
import net
import sockets
import streams
import tasks
import ./connection_errors { ConnectionError }
import ./engine { Batch, BatchOutcome, Request }
import ./protocol

const limits: conns.Limits = conns.Limits {
  max_unsent_bytes: 64 << 10,
  max_connections: 4_000,
  idle_timeout: 10m,
  write_timeout: 60s,
}

// This bounds how long one client's backlog can delay the others, and how much it can be owed.
const max_requests_per_turn = 64

// A flood of new connections mustn't keep a round from starting.
const max_accepts_per_round = 256

const shutdown_timeout = 4s  // how long clients have to read their last replies

// How long a client has to read up to its error. It's promised five minutes, and its connection has
// to end within ten, even if a round is waiting for the disk when this runs out.
const drain_timeout = 8m

type ClientId = Int

type Client {
  address: Addr?,
  lines: streams.LineReader = streams.LineReader.new_fail_fast(protocol.max_line_size),
  unread: List<u8> = [],
  has_finished_sending: Bool = false,
  wants_turn: Bool = false,
  // Replies that its connection had no room for. It gets no turn until they've been sent.
  held_output: Text = "",
}

// Why a client's turn ended. A bad line's bytes are none if it was too long to keep.
type TurnEnd = needs_input | used_up | end_of_input | bad_line(List<u8>?)

// A turn's lines as they were sent, so that one that gets `ERR unopened` can be logged. They share
// a buffer, since storing each by itself took 5% more instructions. To save time and memory, a
// request that can't get that error leaves just a line ending, which keeps the positions in step.
type KeptLines { bytes: List<u8> = [] }

fn KeptLines.add(edit self, request: Request, line: [u8]) {
  if request.can_get_unopened() { @bytes.extend(line) }
  @bytes.push('\n')
}

fn KeptLines.at(self, position: Int) -> [u8] {
  @bytes.split('\n').get(position) else panic("each request has a line")
}

// One client's part of a round. It has a place among the round's batches if it made any requests.
data Turn { id: ClientId, batch_index: Size?, end: TurnEnd, kept_lines: KeptLines }

fn Client.is_ready(self) -> Bool { @wants_turn and @held_output.is_empty() }

// Adds one turn's worth of the client's requests to `requests`.
fn Client.read_requests(
  edit self,
  edit requests: List<Request>,
  edit kept_lines: KeptLines,
) -> TurnEnd {
  for _ in 0..max_requests_per_turn {
    has_line = @lines.next_from_buffer(edit @unread, ended: @has_finished_sending) catch _ {
      return :bad_line(none)
    }

    if not has_line {
      return if @has_finished_sending { :end_of_input } else { :needs_input }
    }

    // A line with no ending is never run, since a broken connection may have cut it short.
    if not @lines.line_with_ending().ends_with("\n") { return :bad_line(@lines.line_with_ending()) }

    request = protocol.parse(@lines.line()) else return :bad_line(@lines.line())
    kept_lines.add(request, @lines.line())
    requests.push(request)

    // A page is large, so a turn has one at most.
    if request is :query(:rework(_) | :queue(_)) { break }
  }

  :used_up
}

type Clients {
  connections: Conns<ClientId> = Conns<ClientId>.new(limits),
  // A client leaves this as soon as its connection begins to close.
  active: Map<ClientId, Client> = Map(),
  // The connections that have had an error, and when each is to be dropped.
  draining: Map<ClientId, MonotonicTime> = Map(),
  last_id: ClientId = 0,
}

// Serves the clients of a listening socket until this task is canceled.
pub fn serve(socket: net.Conn) {
  var clients = Clients {}
  while not tasks.is_canceled() {
    clients.gather(socket)

    // A shutdown lets the round finish, so that the results that it saves are acknowledged.
    tasks.uncanceled(forever, () => clients.run_round())
  }

  Net.close(socket)
  tasks.uncanceled(shutdown_timeout, () => clients.close_all())
}

// Waits until there's something to do. One wait accepts only one connection, so this goes on while
// there are more. Otherwise, when racks reconnect together, each node would wait a round longer
// than the one before it.
fn Clients.gather(edit self, socket: net.Conn) {
  for _ in 0..max_accepts_per_round {
    newest_id = @last_id
    until_next_drop = @drop_overdue()
    timeout = if @active.any((_, client) => client.is_ready()) { 0s } else { until_next_drop }
    tasks.limit_waits(timeout, () => @connections.wait_and_accept([socket.id()]))
    @handle_events()
    if @last_id == newest_id { return }
  }
}

// Drops the draining connections whose time is up, and returns how long the next one has left.
fn Clients.drop_overdue(edit self) -> Duration {
  now = Clock.monotonic()
  var until_next = forever
  for id, deadline in @draining {
    if deadline <= now {
      @connections.abort(id)
    } else {
      until_next = min(until_next, deadline - now)
    }
  }

  until_next
}

fn Clients.handle_events(edit self) {
  while @connections.next() is some(event) {
    match take event {
      :accepted(connection, _) => {
        @last_id += 1
        address = Sockets.peer_address(connection)?.endpoint()?.address
        if @connections.add(@last_id, take connection) { @active[@last_id] = Client { address } }
      }
      :data(id, bytes) => if edit @active.get(id) is some(client) {
        client.unread.append(bytes)
        client.wants_turn = true
        @connections.pause(id, true)  // until it has had its turn
      }
      :read_closed(id) => if edit @active.get(id) is some(client) {
        client.has_finished_sending = true
        client.wants_turn = true
      }
      :writable(id) => @send_held_output(id)
      :closed(id, _) => {
        _ = @active.swap_remove(id)
        _ = @draining.swap_remove(id)
      }
    }
  }
}

fn Clients.run_round(edit self) {
  var batches = List<Batch>(), turns = List<Turn>()
  for id, edit client in @active {
    if not client.is_ready() { continue }
    var requests = List<Request>(), kept_lines = KeptLines {}
    end = client.read_requests(edit requests, edit kept_lines)
    if requests.is_empty() {
      turns.push(Turn { id, batch_index: none, end, kept_lines })
    } else {
      turns.push(Turn { id, batch_index: batches.size, end, kept_lines })
      batches.push(Batch { requests })
    }
  }

  outcomes = engine.call_all(batches)
  for turn in turns {
    match turn.batch_index {
      some(index) => @finish_turn(turn, outcomes[index])
      none => @finish_turn(turn, :replies([]))
    }
  }
}

fn Clients.finish_turn(edit self, turn: Turn, outcome: BatchOutcome) {
  edit client = @active[turn.id]
  client.wants_turn = turn.end is :used_up
  match client.hold_replies(turn, outcome) {
    some(error) => @drain_after_error(turn.id, error)
    none if turn.end is :end_of_input => @close_normally(turn.id)
    none => @send_held_output(turn.id)
  }
}

// Adds a turn's replies to `held_output`, up to its first error. Returns that, if there is one.
fn Client.hold_replies(edit self, turn: Turn, outcome: BatchOutcome) -> ConnectionError? {
  match outcome {
    :down(cause) => return :down(cause)
    :replies(replies) => for position, reply in replies {
      if reply is :unopened { return :unopened(turn.kept_lines.at(position)) }
      @held_output.add(protocol.format(reply))
    }
  }

  if turn.end is :bad_line(line) { :bad(line) } else { none }
}

// Nothing more is read from a client that has requests or replies waiting, so neither can pile up.
fn Clients.send_held_output(edit self, id: ClientId) {
  edit client = @active.get(id) else return
  if @connections.send(id, client.held_output) is not :full { client.held_output = "" }
  @connections.pause(id, client.wants_turn or not client.held_output.is_empty())
}

// Closes a connection once its replies have been handed to the system. If the client sends more
// after that, the system resets the connection, and discards those that it still has.
fn Clients.close_normally(edit self, id: ClientId) {
  @queue_last_output(id)
  @connections.close(id)
}

// A client goes on sending until it sees its error. So this ends only the sending side, and the
// connection stays until the client ends its own, or `drain_timeout` has passed.
fn Clients.drain_after_error(edit self, id: ClientId, error: ConnectionError) {
  edit client = @active[id]
  error.log(client.address)
  client.held_output.add(error.reply())
  @queue_last_output(id)
  @connections.shutdown(id)
  @draining[id] = Clock.monotonic() + drain_timeout
}

// The client stops being active, so whatever it sends from now on is read and discarded.
fn Clients.queue_last_output(edit self, id: ClientId) {
  client = @active.swap_remove(id) else panic("only an active client has output")
  @connections.set_max_unsent(id, Size.largest())  // There's no later chance to send it.
  _ = @connections.send(id, client.held_output)
  @connections.pause(id, false)
}

fn Clients.close_all(edit self) {
  for id in @active.keys() { @close_normally(id) }
  for id, _ in @draining { @connections.close(id) }
  while not @connections.is_empty() and not tasks.is_canceled() {
    @connections.wait()
    @handle_events()
  }
}
