import server/scenarios

with scenarios

// No reply shows this, but an entry that was left behind would cost memory and time in every round.
test "a client is forgotten once its connection is reset or times out" {
  scenarios.run(() => 0, autostart: false, () => {
    listener = net.listen("127.0.0.1", 8090)
    peer = net.connect("127.0.0.1", 8090)
    var clients = Clients {}
    tasks.limit_waits(1s, () => clients.gather(listener))
    expect clients.active.size == 1

    if each(true, false) { net.reset(take peer) }
    tasks.limit_waits(11m, () => clients.gather(listener))
    expect clients.active.is_empty() and clients.connections.is_empty()
  })
}

test "a client that had an error is forgotten once it closes, is reset or runs out of time" {
  scenarios.run(() => 0, autostart: false, () => {
    listener = net.listen("127.0.0.1", 8090)
    peer = net.connect("127.0.0.1", 8090)
    var clients = Clients {}
    tasks.limit_waits(1s, () => clients.gather(listener))
    clients.drain_after_error(clients.last_id, :bad(none))

    ending = each("closes", "is reset", "stays")
    if ending == "closes" { Net.shutdown(peer) }
    if ending == "is reset" { net.reset(take peer) }
    tasks.limit_waits(if ending == "stays" { 10m } else { 1s }, () => {
      for _ in 0..2 { clients.gather(listener) }
    })

    expect clients.draining.is_empty() and clients.connections.is_empty()
  })
}
