// Serves all connections in one event loop. Each round takes the requests that have arrived, runs
// them together so that they share one wait for the disk, and sends the replies.
import conns { Conns }
import net
import streams
import tasks
import ./engine { Reply, Request }
import ./protocol

const limits: conns.Limits = conns.Limits {
  max_unsent_bytes: 64 << 10,
  max_connections: 4_000,
  idle_timeout: 10m,
  write_timeout: 60s,
}

type ClientId = Int

type Client {
  lines: streams.LineReader = streams.LineReader.new(protocol.max_line_size),
  unread: List<u8> = [],
  has_finished_sending: Bool = false,
}

// Why a client's turn ended.
type TurnEnd = needs_input | end_of_input | bad_line

// One client's part of a round.
data Turn { id: ClientId, request_count: Size, end: TurnEnd }

// Adds the client's waiting requests to `requests`.
fn Client.read_requests(edit self, edit requests: List<Request>) -> TurnEnd {
  loop {
    // A line with no ending is never run, since a broken connection may have cut it short.
    has_line = @lines.next_from_buffer(edit @unread, ended: false) catch _ { return :bad_line }
    if not has_line {
      return if @has_finished_sending { :end_of_input } else { :needs_input }
    }

    requests.push(protocol.parse(@lines.line()) else return :bad_line)
  }
}

type Clients {
  connections: Conns<ClientId> = Conns<ClientId>.new(limits),
  // A client leaves this as soon as its connection begins to close.
  active: Map<ClientId, Client> = Map(),
  last_id: ClientId = 0,
}

// Serves the clients of a listening socket until this task is canceled.
pub fn serve(socket: net.Conn) {
  var clients = Clients {}
  while not tasks.is_canceled() {
    clients.connections.wait_and_accept([socket.id()])
    clients.handle_events()
    clients.run_round()
  }
}

fn Clients.handle_events(edit self) {
  while @connections.next() is some(event) {
    match take event {
      :accepted(connection, _) => {
        @last_id += 1
        if @connections.add(@last_id, take connection) { @active[@last_id] = Client {} }
      }
      :data(id, bytes) => if edit @active.get(id) is some(client) { client.unread.append(bytes) }
      :read_closed(id) => if edit @active.get(id) is some(client) {
        client.has_finished_sending = true
      }
      :writable(_) => {}
      :closed(id, _) => _ = @active.swap_remove(id)
    }
  }
}

fn Clients.run_round(edit self) {
  var requests = List<Request>(), turns = List<Turn>()
  for id, edit client in @active {
    earlier_count = requests.size
    end = client.read_requests(edit requests)
    turns.push(Turn { id, request_count: requests.size - earlier_count, end })
  }

  replies = engine.call_all(requests)
  var start = 0
  for turn in turns {
    @finish_turn(turn, replies[start..start + turn.request_count])
    start += turn.request_count
  }
}

fn Clients.finish_turn(edit self, turn: Turn, replies: [Reply]) {
  var output = ""
  for reply in replies { output.add(protocol.format(reply)) }
  if turn.end is :bad_line { output.add(protocol.bad_request) }

  if @connections.send(turn.id, output) is :full { @connections.abort(turn.id) }
  if turn.end is not :needs_input { @close(turn.id) }
}

fn Clients.close(edit self, id: ClientId) {
  @connections.close(id)
  _ = @active.swap_remove(id)
}
