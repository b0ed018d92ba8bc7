# Reviews

## 2027-01-07, of 394b14f
**No bug was found.**

### What was tried, on the built server
- 393,000 random requests of every kind, against a model that was written for this review. They ran across 100 kills and stops, with another list of tests each time.
- Odd lines and names, 1,024 and 1,025 bytes in pieces, burn-in 999, the largest page numbers, `ERR unopened` around a batch's end, and bad options.
- 40 clients racing results, clearings and questions through 14 kills and stops. In 2 million results no number was used twice, and no acknowledged failure was lost or overturned.
- 4,001 connections, too few open files, resets, half-closed and late readers, and the real timeouts.
- Restarts with full memory, under five limits, and a data file that couldn't grow until its limit was lifted. A real power failure wasn't tried.
- Small data files cut short or altered at each byte, and a data folder that was removed, moved or replaced while in use, or shared through a link.
- Data from four earlier builds, and rolling back to them.
- A million servers: clearings and pages were about as quick as with 5,000, and a kill during a stop left data that loaded.

### For the owner to decide
README.md or NOTES.md names each of these, apart from the changed byte in 2. All were seen, with `memory,disk` required. The first five can ship a server that shouldn't ship.

1. **A `FAIL` that's refused leaves the server passed.** After both passes, `RESULT SN1 disk FAIL räck` gets `ERR bad`, nothing is logged, and `STATUS` says `PASSED`. It also says that while a full disk refuses the `FAIL`. A `FAIL` that got `ERR unopened` is forgotten too, so that burn-in can be opened and pass. Should such a line be logged, or hold the server back?
2. **After a crash, damage to the end of the log can turn `FAILED` into `PASSED`.** Send both passes and `RESULT SN1 disk FAIL BROKEN`, which gets `OK 3`. Kill the collector, and change `BROKEN` to `BROKEM` in the data. It starts, even with `DATA_THERE=1`, and logs that it has set 69 bytes aside. SN1 is then `PASSED 2 disk r`, and number 3 is used again. A file that's cut short does the same, and undoes a `CLEAR` too, with no log line if the cut falls between records. A changed byte in an earlier record, or after a clean stop, stopped the start. Should a start that drops bytes wait for an operator?
3. **A `FAIL` with no burn-in number misses a retested server.** With burn-in 2 passed, `RESULT SN1 disk FAIL r` gets `OK` and goes to burn-in 1. `STATUS` stays `BURNIN 2 PASSED`, and the queue stays empty. The ticket asked for this, but one node that hasn't been updated can hide a failure.
4. **A resend undoes a `CLEAR`.** If the wrong node sends its two passes again after `CLEARED 1`, the server is `PASSED` again. A resent `CLEAR` likewise wipes a good rerun. Anyone can send one, and nothing records who did.
5. **A shorter `--tests` passes pending servers without a warning.** After a restart with just `memory`, a server that never ran `disk` is `PASSED`. Should a changed list be logged, or need confirming?
6. **A server that was failed by another's result can't be cleared.** It gets `REFUSED 1`, and stays on the rework list even after a `RETEST`. This is the open question in NOTES.md. Refusing agrees with SPEC.md.
7. **Clients that don't read can hold up results.** With `STET_MEMORY=1G`, 3,900 that each asked for 40 pages of the queue took 1.7 GB, which a container of that size wouldn't allow. Results got `ERR down` until about 40 s after they had all gone.

### Smaller things
- A client that reads nothing was closed after two minutes, where NOTES.md says one.
- README.md says that a build from before retests can still load the data. The last such build can, but those from before snapshots were saved in rows exit with 4.
