// How the event loop shares its rounds among the clients, and that it forgets those that are gone.
import server/scenarios { checkpoint, set_disk_fault, wait }
import ./scenes { send, with_server }

with scenarios

test "a node's long backlog is acknowledged in order" {
  with_server(() => {
    expect send("a", "RESULT S1 disk PASS a\n".repeat(500))
      == List.filled_by(500, i => "OK {i + 1}\n").join("")
  })
}

test "nodes that reconnect together don't each wait a round longer than the last" {
  with_server(() => {
    set_disk_fault(:slow(100ms))
    busy = net.connect("127.0.0.1", 8090)

    // This keeps every round waiting for the disk.
    busy.add("RESULT S disk PASS a\n".repeat(2_000))
    wait(200ms)

    since = checkpoint()
    replies = tasks.map_index(50, i => send("node-{i}", "RESULT S{i} disk PASS a\n"))
    expect replies.all(reply => reply.starts_with("OK "))
    expect checkpoint().at - since.at < 1_000
  })
}

// No reply shows this, but an entry that was left behind would cost memory and time in every round.
test "a client is forgotten once its connection is reset or times out" {
  scenarios.run(() => 0, autostart: false, () => {
    listener = net.listen("127.0.0.1", 8090)
    peer = net.connect("127.0.0.1", 8090)
    var clients = Clients {}
    tasks.limit_waits(1s, () => clients.gather(listener))
    expect clients.active.size == 1

    if each(true, false) { net.reset(take peer) }
    tasks.limit_waits(11m, () => clients.gather(listener))
    expect clients.active.is_empty() and clients.connections.is_empty()
  })
}

test "a client that had an error is forgotten once it closes, is reset or runs out of time" {
  scenarios.run(() => 0, autostart: false, () => {
    listener = net.listen("127.0.0.1", 8090)
    peer = net.connect("127.0.0.1", 8090)
    var clients = Clients {}
    tasks.limit_waits(1s, () => clients.gather(listener))
    clients.drain_after_error(clients.last_id, :bad(none))

    ending = each("closes", "is reset", "stays")
    if ending == "closes" { Net.shutdown(peer) }
    if ending == "is reset" { net.reset(take peer) }
    tasks.limit_waits(if ending == "stays" { 10m } else { 1s }, () => {
      for _ in 0..2 { clients.gather(listener) }
    })

    expect clients.draining.is_empty() and clients.connections.is_empty()
  })
}
