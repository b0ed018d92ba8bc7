# Reviews

## 2027-01-07, of 394b14f
**No bug was found.**

### What was tried, on the built server
- 393,000 random requests of every kind, against a model that was written for this review. They ran across 100 kills and stops, with another list of tests each time.
- Odd lines and names, 1,024 and 1,025 bytes in pieces, burn-in 999, the largest page numbers, `ERR unopened` around a batch's end, and bad options.
- 40 clients racing results, clearings and questions through 14 kills and stops. In 2 million results no number was used twice, and no acknowledged failure was lost or overturned.
- 4,001 connections, too few open files, resets, half-closed and late readers, and the real timeouts.
- Restarts with full memory, under five limits, and a data file that couldn't grow until its limit was lifted. A real power failure wasn't tried.
- Small data files cut short or altered at each byte, and a data folder that was removed, moved or replaced while in use, or shared through a link.
- Data from four earlier builds, and rolling back to them.
- A million servers: clearings and pages were about as quick as with 5,000, and a kill during a stop left data that loaded.

### For the owner to decide
README.md or NOTES.md names each of these, apart from the changed byte in 2. All were seen, with `memory,disk` required. The first five can ship a server that shouldn't ship.

1. **A `FAIL` that's refused leaves the server passed.** After both passes, `RESULT SN1 disk FAIL räck` gets `ERR bad`, nothing is logged, and `STATUS` says `PASSED`. It also says that while a full disk refuses the `FAIL`. A `FAIL` that got `ERR unopened` is forgotten too, so that burn-in can be opened and pass. Should such a line be logged, or hold the server back?
2. **After a crash, damage to the end of the log can turn `FAILED` into `PASSED`.** Send both passes and `RESULT SN1 disk FAIL BROKEN`, which gets `OK 3`. Kill the collector, and change `BROKEN` to `BROKEM` in the data. It starts, even with `DATA_THERE=1`, and logs that it has set 69 bytes aside. SN1 is then `PASSED 2 disk r`, and number 3 is used again. A file that's cut short does the same, and undoes a `CLEAR` too, with no log line if the cut falls between records. A changed byte in an earlier record, or after a clean stop, stopped the start. Should a start that drops bytes wait for an operator?
3. **A `FAIL` with no burn-in number misses a retested server.** With burn-in 2 passed, `RESULT SN1 disk FAIL r` gets `OK` and goes to burn-in 1. `STATUS` stays `BURNIN 2 PASSED`, and the queue stays empty. The ticket asked for this, but one node that hasn't been updated can hide a failure.
4. **A resend undoes a `CLEAR`.** If the wrong node sends its two passes again after `CLEARED 1`, the server is `PASSED` again. A resent `CLEAR` likewise wipes a good rerun. Anyone can send one, and nothing records who did.
5. **A shorter `--tests` passes pending servers without a warning.** After a restart with just `memory`, a server that never ran `disk` is `PASSED`. Should a changed list be logged, or need confirming?
6. **A server that was failed by another's result can't be cleared.** It gets `REFUSED 1`, and stays on the rework list even after a `RETEST`. This is the open question in NOTES.md. Refusing agrees with SPEC.md.
7. **Clients that don't read can hold up results.** With `STET_MEMORY=1G`, 3,900 that each asked for 40 pages of the queue took 1.7 GB, which a container of that size wouldn't allow. Results got `ERR down` until about 40 s after they had all gone.

### Smaller things
- A client that reads nothing was closed after two minutes, where NOTES.md says one.
- README.md says that a build from before retests can still load the data. The last such build can, but those from before snapshots were saved in rows exit with 4.

## 2027-01-07, of d133c28
This looked where the review above didn't. **It found one minor bug, which loses replies but no data.** All of it was on the built server, with `memory,disk` required unless it says otherwise.

### Bug: a node that's behind in reading loses its `OK`s and its `ERR`
- **Input:** On one connection to a fresh collector, send `RESULT S0 disk PASS r` to `RESULT S29999 disk PASS r`, and then `RESULT X disk PASS r 2`, whose burn-in isn't open. Then send `RESULT Y disk PASS r` once a second for 5 s, as a node does that hasn't seen the error yet. From the start, read 20 replies every 20 ms.
- **Right answer:** `OK 1` to `OK 30000`, and then `ERR unopened`. README.md lets a client send many requests without waiting as long as it reads, and gives those replies. The ticket for retests says that the requests before such a result "are run and answered". This client never stops reading, and is under 300 KB behind, so NOTES.md's rule for closing slow readers doesn't cover it.
- **What it did:** All 30,000 were saved, but in three runs of three the replies ended after 14,000 to 16,000, partway through a line. No `ERR` came, and nothing was logged. So the node isn't told why it was cut off, and has to resend results that were saved.
- **How far it goes:** It also happened with a bad line in place of X's, with 20,000 results, and when reading 5,000 replies a second. Every reply came with 15,000 results, with a quick reader, without X's line, or without Y's.

### What else was tried
- 1,559 imitated power failures, made by replaying a trace of the collector's writes and dropping some or all of the unsynced sectors. They covered starts, snapshots and stops. Each time it started with every acknowledged result, opening and clearing, and in order. A real power failure still wasn't tried.
- About 400 runs with an error or a kill injected into a disk or socket call, while a node resent. Nothing that was acknowledged was lost, and no number was used twice. Nor did a 70 s sync or a 70 s freeze lose anything.
- A million servers with 20 tests each and 64-character names, through kills and a stop. That took 7.7 GB of memory and 5.6 GB of disk, about 20 s to load and up to 64 s to stop. While it was filled, a question waited 2.3 s at most.
- 3,990 nodes sending backlogs at the same moment, and one busy node among 3,990 idle ones. With `STET_MEMORY=256M` and 64-character names, every one of those backlogs got `ERR down`, and the next result was accepted.
- Filling ten memory limits, and restarting with half the limit. Refusals began at 74% to 82%.
- 5,000 required tests, 200 servers with 999 burn-ins and the longest names, and a queue of a million with all but 2,500 retested at random.
- Each data file removed, emptied, zeroed or swapped with the other, a large snapshot cut between its records, one data folder inside another, other signals, and a rebuilt collector on a crashed one's data.

### For the owner to decide
These add to the list above. In each, `STATUS` said `PASSED` for a server whose node had sent a `FAIL`.

8. **A `FAIL` with no line ending is dropped without an `ERR`.** Send both passes and `RESULT N disk FAIL r` with no LF, and finish sending. There are two `OK`s, the connection closes, and nothing is logged. NOTES.md names this. Should it get `ERR bad`?
9. **A node that closes without reading can lose the end of its backlog.** With both passes, 10,000 other results and then a `FAIL`, the passes counted and the `FAIL` didn't. With 5,000, all counted. README.md has nodes wait for `OK`, but one that doesn't will seem to work until it has a backlog.
10. **One result for an unopened burn-in holds up a node's other servers.** A node that resends in order, as README.md says, gets `ERR unopened` each time, so its `FAIL` for another server never arrives. Nothing is logged. Should it be?
11. **A `FAIL` with an empty node name goes to burn-in 1.** With burn-in 2 passed, `RESULT Q disk FAIL  2` gets `OK`, since `2` is read as the node. This is another way into 3.

Point 2 above is both wider and rarer than it says. One changed byte dropped all 20 `FAIL`s that had shared the last sync, and not just the last record. But that needed a kill right after their `OK`s. With 0.2 s of quiet before the kill, the same damage stopped the start.
