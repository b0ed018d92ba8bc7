# Burn-in verdict collector

A TCP server that collects burn-in results from many test nodes at once. It tells technicians whether a server has passed, has failed or is pending, and lists the failed ones for rework. A failure is final, and every pass or failure cites the result that decided it.

    stet build
    tmp/main --listen 127.0.0.1:7070 --data data --tests memory,disk,thermal

`--tests` names the tests that every server has to pass, and `--data` is the folder for the results. An option that's given twice is refused. There's no sign-in or encryption, so listen only on a network that you trust.

With the collector running, try this in bash:

    exec 3<>/dev/tcp/127.0.0.1/7070
    printf '%s\n' 'RESULT SN1 memory PASS rack4' 'VERDICT SN1' 'RESULT SN1 disk FAIL rack4' \
      'RESULT SN1 disk PASS rack4' 'VERDICT SN1' 'REWORK' >&3
    head -n 7 <&3

It prints:

    OK 1
    PENDING disk thermal
    OK 2
    OK 3
    FAILED 2 disk rack4
    SN1
    END 1

## The protocol
A request is one line of words, which ends in LF or CR LF. A client may send many without waiting, as long as it reads the replies, which come in the same order.

| Request | Reply |
|-|-|
| `RESULT serial test PASS node`, or with `FAIL` | `OK number`, once it's on disk. Results are numbered in the order received |
| `VERDICT serial` | `FAILED number test node` or `PASSED number test node`, which cite the deciding result, or `PENDING` and the missing tests |
| `REWORK` | Up to 1,000 failed serial numbers, one to a line, in the order in which they failed. The last line is `END total`, or `MORE n` if the list goes on |
| `REWORK n` | The same, after the first n |

A serial number, a test or a node is 1 to 64 printable ASCII characters, with no spaces. Serial numbers ignore case.

`ERR bad` answers a line that isn't a request, and `ERR down` means that the collector can't save, as when its disk is full. Either closes the connection. **A node must reconnect and resend, in order, every result that didn't get `OK`.** Sending one twice is harmless. But a line that got `ERR bad` will get it again, so it has to be corrected first.

## Running it
- It serves 4,000 connections at once, and further ones wait. Allow it a few more open files than that.
- Nothing is ever deleted. A million servers with three tests each took 570 MB of memory at the peak, 160 MB of disk, and 2 s each to load and to stop. A stop needs room on the disk for a second copy.
- At about three quarters of its memory, every result gets `ERR down`. That memory is the container's or the machine's, unless you set a limit such as `STET_MEMORY=2G`.
- SIGTERM stops it cleanly. Do that before an upgrade, since after a crash only the same build will load the data. The same goes for a stop that logs `couldn't save a last snapshot`, as on a full disk, even though it exits with 0. Then mend the disk, and start and stop the same build again.
- Copy the data only after a clean stop. A copy from a running or crashed collector that's cut short may load without its last results, and without an error.
- Once it has data, set `DATA_THERE=1`, so that a mistyped `--data` can't start it with no failures on record.

## What's proved, and what's tested
These are proved of the functions that the storage engine is given (src/engine.stet), for every sequence of results and questions, and every list of required tests:
- Each result gets the next number, and each answer reflects just the results before it.
- A server is failed exactly when it has a failure. No later result changes that verdict, or what it cites.
- It's passed exactly when it has no failure and every required test has passed. Otherwise it's pending, and the verdict names just the missing tests.
- A failed verdict cites the server's first failure, and a passed one cites the result that left no required test missing.
- The rework list has each failed server once, in the order in which they failed, and no other. It only grows at its end, and each page is the part of it that was asked for.
- The required tests are just those in the value of `--tests`. That a second `--tests` is refused is only tested.
- A snapshot's rows rebuild all that was on record, and the bytes of each row and each logged batch read back as what was written.

These are proved of reading one line and writing one reply (src/protocol.stet):
- A line is accepted exactly when it's one of the requests above, and is read as that request. One whose outcome is `FAIL` is never read as a pass.
- Two requests name the same server exactly when their serial numbers match, ignoring case.
- Each reply in the table is written as shown there. Only a pass begins with `PASSED` and a space, and only an acknowledgment with `OK` and a space.

The proofs stop at the event loop (src/clients.stet), at the call that hands its requests to the engine, and at the engine itself, which is Stet's server/state_machine. So these are only tested:
- That the input is cut into the right lines, and that each client gets its own replies in order.
- That acknowledged results survive crashes, power failures and a failing disk, and that no result is saved without those before it on its connection.
- That concurrent clients' answers fit a one-at-a-time order, whether they send single requests or batches, and while the disk fails and recovers.
- That a failure outlasts a restart with another list of tests.
- That a clean stop saves a snapshot, even with full memory or a slow disk, and that an earlier build's data loads.
- That the collector won't start on data that's been altered or is in use, or with `DATA_THERE=1` on none. It can't always tell that a log has lost its end.
- The limits on lines, slow clients and connections, the `ERR` replies, and shutdown.

A few things that only a bug could break are checked at run time, such as that the engine answers every batch. If one fails, the collector stops.
