# Burn-in verdict collector

Before a server leaves the factory, it runs a *burn-in*, which is hours of tests that each pass or fail. The collector is a TCP service that takes those results from many test nodes at once, and keeps them on disk. Technicians ask it whether a server has passed, has failed or is still pending, and which servers need rework. Every pass or failure cites the result that decided it.

A failure is final for its burn-in, but a reworked server can be given another, which is a *retest*. A burn-in that was run on the wrong hardware can be *cleared* and started over, unless it has failed.

## Trying it
Build the collector with `stet build`, which writes tmp/main. It takes three options, and won't start if one is given twice. `--listen` is the address where nodes and technicians connect, `--data` is the folder for the results, and `--tests` names the tests that every server has to pass.

There's no sign-in or encryption, and anyone who can connect can pass, fail, retest or clear a server under any name. So listen only on a network that you trust.

Run this in bash, from the project's folder. It starts a collector on a temporary folder, fails a server, retests it, and stops the collector.

    stet build
    tmp/main --listen 127.0.0.1:7070 --data "$(mktemp -d)" --tests memory,disk,thermal &
    until exec 3<>/dev/tcp/127.0.0.1/7070; do sleep 0.1; done 2>/dev/null
    printf '%s\n' 'RESULT SN1 memory PASS rack4' 'VERDICT SN1' 'RESULT SN1 disk FAIL rack4' \
      'RESULT SN1 disk PASS rack4' 'VERDICT SN1' 'QUEUE' 'RETEST SN1 2 ann' \
      'RESULT SN1 disk PASS rack4 2' 'STATUS SN1' 'REWORK' >&3
    head -n 12 <&3
    exec 3>&-
    kill $!

The build and the collector each print a few lines as they start, and then these replies follow.

    OK 1
    PENDING disk thermal
    OK 2
    OK 3
    FAILED 2 disk rack4
    DUE SN1 1 2 disk rack4
    END 2
    OPENED 2 ann
    OK 4
    BURNIN 2 PENDING memory thermal
    SN1
    END 1

## The protocol
A request is one line of words, which ends in LF or CR LF. A client may send many without waiting, as long as it reads the replies, which come in the same order.

A server's burn-ins are numbered from 1 to 999. Burn-in 1 is always open, and the highest that's open is the *current* one. Each has its own results and verdict. **To decide whether a server can ship, ask `STATUS`.**

| Request | Reply |
|-|-|
| `RESULT serial test PASS node n`, or with `FAIL` | The reply is `OK number`, once the result is on disk. All results are numbered in the order received. The result belongs to burn-in n alone. If n is left out, a `PASS` belongs to burn-in 1, and a `FAIL` to the burn-in that's current when it's received. |
| `RETEST serial n technician` | This opens burn-in n if n-1 is current and has failed. The reply is `OPENED n technician`, once that's on disk. If an earlier `RETEST` opened it, the reply is that one's. Otherwise it's `REFUSED c`, where c is the current burn-in. |
| `CLEAR serial n` | This starts burn-in n over. The reply is `CLEARED n`, once that's on disk. Its results so far stop counting, even for tests that aren't required yet. It keeps its number and its opener. If it isn't open, or **has failed**, nothing changes and the reply is `REFUSED c`. |
| `VERDICT serial n` | The reply is burn-in n's verdict, or burn-in 1's if n is left out. A verdict is `FAILED number test node` or `PASSED number test node`, which cite the deciding result, or `PENDING` and the missing tests. The reply is `REFUSED c` if that burn-in isn't open. |
| `STATUS serial` | The reply is `BURNIN c`, a space, and the current burn-in's verdict. |
| `QUEUE` | The reply lists up to 1,000 servers whose current burn-in has failed, in the order of those failures, each as `DUE serial c number test node`. The last line is `END m`, or `MORE m` if the queue goes on, where m is the last number listed, or 0. |
| `QUEUE k` | This does the same for the failures that are numbered above k. If there are none, m is k. |
| `REWORK` | The reply lists up to 1,000 serial numbers of servers that have ever failed, one to a line, in the order in which they first failed. The last line is `END total`, or `MORE n` if the list goes on. |
| `REWORK n` | This does the same, but skips the first n. |

A serial number, a test, a node or a technician is 1 to 64 printable ASCII characters, with no spaces. Serial numbers ignore case.

### Errors and slow clients
`ERR bad` answers a line that isn't a request, or any bytes that are left after the last line ending when a client finishes sending. `ERR unopened` answers a result for a burn-in that isn't open. `ERR down` means that the collector can't save, as when its disk is full. Each ends the connection. **A node must reconnect and resend, in order, every result that didn't get `OK`.** Sending a `RETEST` twice is harmless, and so is a numbered result unless a `CLEAR` came in between. But a line that got `ERR bad` will get it again, so it has to be corrected first. A result that got `ERR unopened` will count if it's sent again once that burn-in is open, so check its burn-in number first.

After an error, a client that keeps reading gets every earlier reply, the error and then the end of the connection. Whatever else it sends is discarded. It should then close its side, and the collector drops the connection eight minutes after the error if it hasn't. A stop, or the limit on clients that don't read, can end it sooner.

**A node must read all of its replies before it closes.** Closing with replies unread resets the connection. When a connection is reset or times out, whatever it sent that hasn't been run is dropped, with no error and no log line. So such a node can lose the end of its backlog, though it seems to work while its backlogs are short. A `FAIL` was lost that way behind 10,000 results.

A client that reads nothing, and is owed more replies than the system will buffer, is closed after one to two minutes. The limit is a minute without progress, but the system's own buffering can count as progress for the first minute. TCP only reports reading in steps of about 100 KB, so a client that's megabytes behind and reads only a few KB a second may be closed too. Any connection is closed after 10 minutes of silence.

### Results that arrive late
**Nodes should send the burn-in number.** An old `FAIL` with no number that arrives after a `RETEST`, late or resent, fails the new burn-in, and the server then needs another `RETEST`.

**Each `CLEAR` acts afresh, so one that's sent again also clears what has arrived in between.** It goes by when a result arrives, and not by when the test ran. A late or resent result from the wrong hardware counts if it arrives afterward, so stop or correct that node first. A burn-in that has failed takes a `RETEST`, even if the failure was another server's.

## Running it
- It serves 4,000 connections at once, and further ones wait. Allow it a few more open files than that.
- Each `ERR bad` and `ERR unopened` writes one line to the log, which is standard error. Watch for them. That node may be stuck with a `FAIL` that doesn't count, as when its own name is too long or isn't ASCII, and meanwhile the burn-in can still pass. A byte that isn't printable ASCII is written as `%` and two hex digits, and so are `%`, `"` and `\`. A line over 1,024 bytes is just called too long.

      refused a line error="ERR bad" client="10.0.4.7" line="RESULT SN1 disk FAIL r%C3%A4ck"

- Nothing is ever deleted, and a `CLEAR` frees no room. A million servers with three tests each took 590 MB of memory at the peak, 160 MB of disk, and 2 s each to load and to stop. A stop needs room on the disk for a second copy.
- At about three quarters of its memory, every result, `RETEST` and `CLEAR` gets `ERR down`. That memory is the container's or the machine's, unless you set a limit such as `STET_MEMORY=2G`.
- SIGTERM stops it cleanly. Do that before an upgrade, since after a crash only the same build will load the data. The same goes for a stop that logs `couldn't save a last snapshot`, as on a full disk, even though it exits with 0. Then mend the disk, and start and stop the same build again.
- Copy the data only after a clean stop. A copy from a running or crashed collector that's cut short may load without its last results, and without an error.
- Once it has data, set `DATA_THERE=1`, so that a mistyped `--data` can't start it with no failures on record.

## Damaged data after a crash
A crash by itself loses nothing that was acknowledged, and damaged data usually stops the start with exit code 4. But after a kill, a crash or a power failure, two kinds of damage look like an interrupted write. The collector then starts without some acknowledged results, openings and clearings, even with `DATA_THERE=1`. **Servers that had failed or been cleared can be passed again.**

- **One changed byte can lose everything in the last sync to disk.** Requests that arrive together share a sync, which can hold up to 64 from each of the 4,000 connections. The damaged request is dropped, with up to 63 that its client sent just before it, and all later ones from any client. This takes a crash right after that sync, before the collector has marked it as complete.
- **A data file that's cut short loses everything after the cut,** however many syncs that is.

To tell, read the log of the first start after a crash. If it dropped any bytes, it has a line like this, and the first 256 KB of them are in `state_machine.torn` in the data folder, where the serial numbers can be read.

    journal: state_machine has 1269 valid bytes. The 696 bytes after them weren't complete lines, so they're being removed. They were saved in state_machine.torn

A write that really was interrupted gives the same line, and a file that's cut just between two records gives none. So compare with the nodes too: if the first `OK` after the start has a number that was given before the crash, results were lost. Then ship nothing until the nodes have resent their results from that number on, with their burn-in numbers, and the technicians have repeated their last `RETEST`s and `CLEAR`s, all in the original order. Those two take no number, so if they're all that was lost, the numbers won't show it.

## Earlier builds
This build loads the data that any earlier one left at a clean stop. Data from before there were retests loads as burn-in 1. Earlier builds also gave every `FAIL` with no number to burn-in 1, and those that they recorded stay there.

Going back takes a clean stop too, and isn't always possible. An earlier build exits with 4 on data that it can't read.
- A build from before snapshots were saved in rows can't load this build's data at all.
- A later one from before retests can load it only until a `RETEST` has opened a burn-in, or a burn-in has been cleared.
- One that has retests but no `CLEAR` can load it only until a burn-in has been cleared.

## What's proved, and what's tested
`stet prove --thorough` checks the proofs, and `stet test --thorough --scripts` runs all the tests. AGENTS.md says where each is.

The proofs are about the results on record. A `FAIL` that got an `ERR` or no reply may not be on record, and until it is, its burn-in can still pass. A *batch* below is up to 64 requests that arrived together on one connection.

These are proved of the code that decides the replies (src/engine.stet), for every sequence of results, retests, clearings and questions, and every list of required tests:
- Each result for an open burn-in gets the next number, and each answer reflects just the results, openings and clearings before it.
- A `FAIL` with no number always gets the next number, as a result of the burn-in that's current at that point.
- A result for a burn-in that isn't open changes nothing, and nothing after it in its batch is run.
- A `RETEST` opens a burn-in exactly when the one before it is current and has failed. The new one starts with every test missing. The reply names the first technician to open it, or else gives the current burn-in.
- A `CLEAR` is done exactly when its burn-in is open and hasn't failed, and then every test is missing. Otherwise it changes nothing. It takes no result number, and leaves other burn-ins' verdicts, the technicians' names, the rework list and the queue as they were.
- A burn-in that was cleared passes only on results received since, and its verdict cites one of those.
- A result changes no verdict but its own burn-in's, and `STATUS` gives the current burn-in's.
- A burn-in is failed exactly when it has a failure. No later result, retest or `CLEAR` changes that verdict, or what it cites.
- It's passed exactly when it has no failure and every required test has passed, since its last `CLEAR` if it had one. Otherwise it's pending, and the verdict names just the missing tests.
- A failed verdict cites the burn-in's first failure, and a passed one cites the result that left no required test missing.
- The rework list has each server that ever failed once, in the order in which they first failed, and no other. It only grows at its end, and each page is the part of it that was asked for.
- The queue has just the servers whose current burn-in has failed, in the order of those failures. Someone who reads it page by page misses no server that stays in it.
- The required tests are just those in the value of `--tests`. It's only tested that a second `--tests` stops the start.
- A snapshot holds all that was on record, including the queue and the clearings. If its bytes are intact, it reads back as it was written, and so does each batch in the log.

These are proved of reading one line and writing one reply (src/protocol.stet):
- A line is accepted exactly when it's one of the requests above, and is read as that request. One whose outcome is `FAIL` is never read as a pass.
- Two requests name the same server exactly when their serial numbers match, ignoring case.
- Right after a `FAIL` line is recorded, its server's current burn-in is failed, unless the line named an earlier one. A `PASS` with no number adds no result to any burn-in but the first.
- Each reply in the table is written as shown there. Only a pass begins with `PASSED` and a space, and only a result's acknowledgment with `OK` and a space.

The proofs don't cover the connections (src/clients.stet), the storage engine (Stet's server/state_machine), or the call between them. So these are only tested:
- The input is cut into the right lines, and a last one with no ending gets `ERR bad`. Each client gets its own replies in order, and `ERR unopened` stops its later batches too.
- The whole collector gives the same answers as a plain model, through restarts.
- Acknowledged results, openings and clearings survive crashes, power failures and a failing disk. No result is saved without those before it on its connection.
- Concurrent clients' answers fit a one-at-a-time order, whether they send single requests or batches, and while the disk fails and recovers.
- A page of the queue and a `RETEST` are about as quick with 100,000 servers in the queue as with a few thousand, and so is a `CLEAR` with a million on record.
- A failure outlasts a restart with another list of tests.
- A clean stop saves a snapshot, even with full memory or a slow disk, and earlier builds' data loads.
- The collector won't start on data that's damaged or in use, or with `DATA_THERE=1` on none. After a crash there are exceptions, which are under "Damaged data after a crash".
- Each `ERR bad` and `ERR unopened` is logged once, in printable ASCII, and a log that nobody reads holds up no client.
- A client that's behind in reading gets every reply up to its error, whatever it sends meanwhile.
- The limits on lines, slow clients and connections are kept, each error ends its connection, and a stop acknowledges the results that it's saving.

A few things that only a bug could break are checked at run time, such as that the engine answers every batch. If one fails, the collector stops.
