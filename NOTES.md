# Notes

## Rules that must always hold
1. A record's full count agrees with its 16-bit number modulo 65536, and lies within 32768 of the
   last full count, above or below.
2. Sequence numbers in the archive strictly increase, and no record appears twice.
3. Every record that the device served is in the archive with all its fields and control bytes, and
   nothing else is. The only change is that damaged text becomes U+FFFD. A page that a resumed read
   gets before it has found FILE's last record doesn't count, since its records can't be placed.
4. Every gap between adjacent archived records is reported as an overwritten range, whose size is
   exactly the number of missing sequence numbers. No archived record is reported as overwritten.
5. The device is never asked faster than it allows, nor again before the wait that it asked for is
   over, up to a day, even by a run's next read. If it sends its `Date`, that holds whatever its
   clock says.
6. A run never leaves a connection to the device idle for more than two seconds.
7. The desk never gets part of a log as if it were the whole. A run whose last read fails uploads
   nothing, and an unfinished read only reaches the desk marked as partial.
8. A receipt is always true. `Uploaded` is only printed if the desk said that the upload worked, and
   `Saved` only if FILE then holds every record that the receipt counts.
9. However a run is stopped, even in the middle of a write, FILE keeps every page accepted before
   that run's last request, and can be resumed. A stop between two reads leaves FILE as the earlier
   one left it.
10. What's uploaded from FILE is exactly what its reads accepted, with true counts and gaps, however
    many runs and reads it took, and whichever of them failed.
11. An unchanged FILE always goes to the same case with the same key and parts. Another case,
    summary or archive has another key.
12. An upload never changes FILE, and nor does a run that refuses it, or that can't find its last
    record in the log. Nothing more is written to a FILE that something else has changed between
    reads.
13. No other run can use FILE from a run's first read to the end of its last, even between them.
14. FILE never holds the token.

## Other rules
These are the ones that neither SPEC.md nor README.md gives.

### Counts and gaps
- A number that's exactly 32768 from the last full count is taken to be ahead of it. If the next
  record is further ahead than that, the read fails rather than guess.
- The read also fails if a newer record has taken the cursor's number by the time of a request, or
  the number of one of the page's records by the time of its `newest`. So a log of a whole lap that
  overtakes the cursor is refused, where a shorter one would get a gap.
- Paging stops with the first page that reaches or passes the record that was newest at the first
  request, though a log that seems short always gets its checks first. Events written after that
  page are left for the next read.
- Full counts start afresh in each read that doesn't go on from a FILE's records, so two archives
  only agree modulo 65536.
- Records that were overwritten before the first page aren't a gap, since nothing comes before them.
- An empty log is uploaded as an empty archive. If it gets its first record during the request, so
  that the page has a `newest` but no records, the read fails, and the next one gets it.

### Records
- A repeat of a record, even of one in FILE, fails the read if its event or its fields differ.
  Spacing, order and escapes aren't differences. Numbers are compared as they're written, so 1 and
  1.0 differ.
- Fields are sorted by name. If a name comes twice, as when two damaged ones are mended alike, both
  are kept, in the device's order, which a repeat has to keep. A second `seq` or `event` fails the
  read.
- A part of a page that's nested over 10,000 levels deep is passed on unsorted, with its escapes as
  they came.

### Requests and uploads
- A page or an upload is tried up to five times, after a lost connection, a timeout, or a 429, 500,
  502, 503 or 504. A page may be up to 16 MiB, and the desk may be silent for a minute.
- A page that has no length and isn't whole JSON counts as a lost connection. So does an early 201
  or 204, from a desk that then stops taking the form.
- A 2xx other than 201 or 204 from the desk, whose headers are over 256 KiB, may be a web page, so
  it ends the run with 4.
- Redirects aren't followed. One from the device fails the read, and one from the desk leaves the
  upload unconfirmed.
- Each run keeps its own pace. It's for the device to slow two technicians, by answering 429.
- The interval follows any wait that the device asks for. A wait of over 10 s is announced, and a
  429 gets at least a second.
- A desk that asks for minutes of waiting ends the run.
- A FILE's key comes from the case, the summary and the archive alone. So two files that hold the
  same are filed once in a case.

### FILE
- A FILE with no records is read into from the log's oldest record, whichever device it came from.
- An empty file, or one that's cut short before its first page, is an unfinished FILE with no
  records, since a run that's stopped as it creates FILE leaves one.
- A FILE that can't be started or synced as it's opened, as on a full disk, exits with 2. A new one
  may be left empty.
- Bytes that are changed or lost in FILE's last page count as a cut, since a power cut can leave
  them so. The next read that has something to save replaces that page.
- An upload doesn't keep a read out of FILE. It sends what FILE held when it began.
- A FILE that's moved, or replaced even by an exact copy, counts as removed. Reads go on if it's
  moved back, or if its bytes are put back in place.
- A FILE that's changed after a read has begun to add to it may get the rest of that read's pages.
- A write that fails, as on a full disk, only fails one read. But if the disk fails again while that
  write is being undone, each later read may fail as if FILE had been changed. A new run can then
  resume it.

### Runs
- The log is held in memory. Without `--file` it's never saved, so after a failure the next run
  reads it again, and files a new upload.
- `--interval` is ignored without `--device`.
- A read begins when it's due, even if its first request then has to wait for the device. Setting
  the machine's clock doesn't change when that is.
- If a receipt can't be printed, the run goes on, and the exit code is 101 even if the desk has the
  upload. But a closed pipe ends the run at the next receipt, with 141.
