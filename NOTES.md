# Notes

## Open questions
- Should a client get five minutes, and not one, to show that it's reading? Rule 14 and the limit on clients that don't read clash for a client that reads very slowly, since TCP only reports reading in steps of about 100 KB. The limit is to stay unchanged, so it wins. A client that was 2 MB behind and read 1 KB a second was closed after a minute, though it meant to catch up later. At 3 KB a second, or 300 KB behind, it got everything.

## Rules that must always hold
1. A burn-in with a failure is failed, and stays failed whatever arrives later, even a `CLEAR`.
2. A burn-in that is missing any required test is never passed. With no failure, it's pending until the last of them passes.
3. A failed verdict cites the burn-in's first failure received, and a passed one cites its last required test to pass.
4. A burn-in opens only after the one before it has failed, and is judged only by its own results, received since it opened.
5. The rework list has every server that ever failed once, and no other.
6. The queue has just the servers whose current burn-in has failed. Someone who reads it page by page, while others retest, misses no server that stays in it.
7. A result, an opening or a clearing that was acknowledged is never lost, even if the power fails.
8. The answers given to concurrent askers fit some one-at-a-time order of the results, openings and clearings.
9. A result is recorded only if every earlier one on its connection is, so a pass never overtakes a failure that was sent before it.
10. After a burn-in is cleared, it passes only on results received since, and its verdict cites one of those. That holds for any list of required tests.
11. A `CLEAR` changes no other burn-in's verdict.
12. Right after a `FAIL` is recorded, its server's current burn-in is failed, unless that `FAIL` named an earlier burn-in.
13. A `PASS` with no number never counts toward a retest.
14. A client that keeps reading, and catches up within five minutes, gets every reply up to and including its error. The exceptions are a stop, and the open question above.

## Other rules
- A failure that arrives after a pass fails the burn-in, so "passed" means "passed on what has arrived so far".
- One list of required tests covers all servers and burn-ins. After a restart with another list, every burn-in that hasn't failed is judged by the new one. So a longer list can take a passed one back to pending, and a shorter one can pass a pending one.
- The failure of a test that isn't required counts, so that a misspelled test name can't hide one.
- A serial number that has no results is in burn-in 1 and pending, with every required test missing.
- Serial numbers are listed in capitals. The names of tests, nodes and technicians keep their case, so a pass of `Disk` doesn't count for `disk`.
- The pass of a test that isn't required is acknowledged and kept, and counts if that test is later required, unless its burn-in has been cleared since.
- A repeated result gets a new number, but a verdict goes on citing the earlier one, unless that was cleared.
- Nothing records who sent a `CLEAR`, and no reply shows that a burn-in was cleared.
- A server that was failed by another's result stays on the rework list, even after a `RETEST`.
- A burn-in number may have leading zeros, which replies leave out.
- A server that fails burn-in 999 can't be retested, and stays in the queue.
- A result that didn't get `OK`, or a `RETEST` or `CLEAR` that got `ERR down` or no reply, may still have been saved, and then it counts. One that got `ERR unopened` never does.
- Questions are answered while the disk is full. But one that's sent together with a result, a `RETEST` or a `CLEAR` that can't be saved may share its `ERR down`, and any may get it while the disk is giving errors.
- While nothing can be saved, every result, `RETEST` and `CLEAR` gets `ERR down`, even one that would have changed nothing.
- While a full disk or memory refuses a `FAIL`, technicians are still told `PASSED` for that burn-in, until the node gets through.
- Words may be separated by any run of spaces, tabs or CRs.
- A blank line, or one over 1,024 bytes with its ending, is a bad line. A long one is refused without waiting for its end. The lines after a bad one aren't run.
- A `FAIL` in a bad line, as with a node name that's too long or isn't ASCII, is logged but doesn't count, so the burn-in can still pass.
- A connection that's reset or times out hasn't finished sending. Whatever it sent that wasn't run is dropped, with no error and no log line. Closing a connection with replies unread resets it.
- Everyone on the network is trusted. Anyone who can connect can pass, fail, retest or clear a server, under any name. Clients can also use up memory, so that results get `ERR down`: 3,900 that each asked for many rework pages without reading them took 600 MB, and with pages of the queue, 1.9 GB.
- A connection is closed after 10 minutes of silence, or once it has left replies waiting for a minute without reading any. The system only reports reading in large steps, so a client that's megabytes behind and reads a few KB a second may be closed too.
- A connection that has had an error counts toward the 4,000 until its client closes it, or its eight minutes are up. It's then reset.
- Once the collector is listening, it drops any output or log lines that aren't read in time, and goes on serving. That includes the lines about refusals. A stop gives the log's reader up to 5 s to take what's left.
