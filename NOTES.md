# Notes

## Rules that must always hold
1. A burn-in with a failure is failed, and stays failed whatever arrives later, even a `CLEAR`.
2. A burn-in that is missing any required test is never passed. With no failure, it's pending until the last of them passes.
3. A failed verdict cites the burn-in's first failure received, and a passed one cites its last required test to pass.
4. A burn-in opens only after the one before it has failed, and is judged only by its own results, received since it opened. A `PASS` with no number never counts toward a retest.
5. Right after a `FAIL` is recorded, its server's current burn-in is failed, unless that `FAIL` named an earlier burn-in.
6. After a burn-in is cleared, it passes only on results received since, and its verdict cites one of those. That holds for any list of required tests, and no other burn-in's verdict changes.
7. The rework list has every server that ever failed, once, and no other. A `RETEST` takes no server off it, even one that was failed by another's result.
8. The queue has just the servers whose current burn-in has failed. Someone who reads it page by page, while others retest, misses no server that stays in it.
9. A result, an opening or a clearing that was acknowledged is never lost, even if the power fails.
10. A result is recorded only if every earlier one on its connection is, so a pass never overtakes a failure that was sent before it.
11. The answers given to concurrent askers fit some one-at-a-time order of the results, openings and clearings.
12. A client that keeps reading, and catches up within five minutes, gets every reply up to and including its error. The exceptions are a stop, and a client that reads so slowly that TCP shows no progress. Like one that doesn't read, that client is closed after one to two minutes.

## Other rules
- Every failure counts. One that arrives after a pass fails the burn-in, so "passed" means "passed on what has arrived so far". So does one of a test that isn't required, so that a misspelled test name can't hide it.
- One list of required tests covers all servers and burn-ins. After a restart with another list, every burn-in that hasn't failed is judged by the new one. So a longer list can take a passed one back to pending, and a shorter one can pass a pending one. The pass of a test that isn't required is acknowledged and kept, and counts if that test is later required.
- A serial number that has no results is in burn-in 1 and pending. A pending verdict names each missing test once, in the order of `--tests`.
- A repeated result gets a new number, but a verdict goes on citing the earlier one, unless that was cleared.
- Nothing records who sent a `CLEAR`, and no later reply shows that a burn-in was cleared.
- A server that fails burn-in 999 can't be retested, and stays in the queue.
- Replies give serial numbers in capitals. Every other word keeps its case, so a pass of `Disk` doesn't count for `disk`.
- Any number in a request may have leading zeros, which replies leave out. Words may be separated by any run of spaces, tabs or CRs.
- A blank line, or one over 1,024 bytes with its ending, gets `ERR bad`. A long one gets it without waiting for its end.
- A result, a `RETEST` or a `CLEAR` that got `ERR down` or no reply may still have been saved, and then it counts. A line that got `ERR bad` or `ERR unopened` never does, and the lines after it aren't run.
- While nothing can be saved, every result, `RETEST` and `CLEAR` gets `ERR down`, even one that would have changed nothing. Questions are still answered while the disk is full, from what's on record. But one that's sent together with a request that can't be saved may share its `ERR down`, and any may get it while the disk is giving errors.
- Clients can use up memory, so that results get `ERR down`: 3,900 that each asked for many rework pages without reading them took 600 MB, and with pages of the queue, 1.9 GB.
- A connection that has had an error counts toward the 4,000 until its client closes it, or its eight minutes are up. It's then reset.
- Once the collector is listening, it drops any output or log lines that aren't read in time, even those about errors, and goes on serving. A stop gives the log's reader up to 5 s to take what's left.
