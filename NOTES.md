# Notes

## Open questions
- **Can a passed server still fail?** SPEC.md makes only "failed" final, and says that a single failure fails a server. So a failure that arrives after a pass fails it, and "passed" means "passed on what has arrived so far".
- **Who says which tests are required?** The operator does, when starting the collector, and one list covers all servers. After a restart with another list, every server that hasn't failed is judged by the new one. So a longer list can take a passed server back to pending, and a shorter one can pass a pending server.
- **Does the failure of a test that isn't required count?** Yes, since "a single failure fails it", and a misspelled test name mustn't hide one.
- **How does a reworked server get a second burn-in?** It can't under the same serial number, since nothing clears a failure.
- **Should a pass be reported while a failure is being refused?** It is. When the disk or memory is full, a node's `FAIL` gets `ERR down`, and technicians are still told `PASSED` for that server until the node gets through. The alternative is to withhold every pass while results can't be saved.
- **Should a `FAIL` in a bad line count?** It doesn't. With a node name that's too long or isn't ASCII, the line gets `ERR bad`, nothing is logged, and the server can still pass. The alternative is to fail the server whenever the serial number can be read.
- **Must a log that has lost its end be noticed?** After a crash, a data file that was cut short, as by an unfinished copy, looks like an interrupted write. The collector starts without the last results, so a failed server can be passed again. Noticing would take a second record of the count, kept somewhere else.
- **Is everyone on the network trusted?** They are. Anyone who can connect can pass a server, or fail it for good. Clients can also use up memory, so that results get `ERR down`: 3,900 that each asked for many rework pages without reading them took 600 MB. The alternative is sign-in and quotas.

## Rules that must always hold
1. A server with a failure is failed, and stays failed whatever arrives later.
2. A server that is missing any required test is never passed. With no failure, it's pending until the last of them passes.
3. A failed verdict cites the first failure received, and a passed one cites the last required test to pass.
4. The rework list has every failed server once, and no other.
5. A result that was acknowledged is never lost, even if the power fails.
6. The answers given to concurrent askers fit some one-at-a-time order of the results.
7. A result counts only if every earlier one on its connection does, so a pass never overtakes a failure that was sent before it.

## Other rules
- A serial number that has no results is pending, with every required test missing.
- Serial numbers are listed in capitals. The names of tests and nodes keep their case, so a pass of `Disk` doesn't count for `disk`.
- The pass of a test that isn't required is acknowledged and kept, and counts if that test is later required.
- A repeated result gets a new number, but a verdict goes on citing the earlier one.
- A result that didn't get `OK` may still have been saved, and then it counts.
- Questions are answered while the disk is full. But one that's sent together with a result that can't be saved may share that result's `ERR down`, and any may get it while the disk is giving errors.
- Words may be separated by any run of spaces, tabs or CRs.
- A blank line, or one over 1,024 bytes with its ending, is a bad line. A long one is refused without waiting for its end. The lines after a bad one aren't run, and nor is a last line with no ending.
- A connection is closed after 10 minutes of silence, or once it has left replies waiting for a minute without reading any. The system only reports reading in large steps, so a client that's megabytes behind and reads a few KB a second may be closed too.
- Once the collector is listening, it drops any output or log lines that aren't read in time, and goes on serving.
