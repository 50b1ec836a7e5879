# Notes

## Open questions
- **Does the device put `Retry-After` on a reply that's itself broken?** It's assumed not to. The
  HTTP library gives no headers for a 200 that stops short of its length, or for a 200, 500, 502 or
  504 whose gzip is damaged. Those are tried again at the usual pace, so rule 5 wouldn't hold for
  them. The alternative is to fail the run, as a 429 or a 503 with damaged gzip does.

## Rules that must always hold
1. A record's full count agrees with its 16-bit number modulo 65536, and lies within 32768 of the
   last full count, above or below.
2. Sequence numbers in the archive strictly increase, and no record appears twice.
3. Every record that the device served is in the archive with all its fields, and nothing else is.
   The only change is that damaged text becomes U+FFFD.
4. Every gap between adjacent archived records is reported as an overwritten range, whose size is
   exactly the number of missing sequence numbers. No archived record is reported as overwritten.
5. The device is never asked faster than it allows, nor again before the wait that it asked for is
   over, up to a day. If it sends its `Date`, that holds whatever its clock says.
6. The desk never gets part of a log as if it were the whole, and the technician is told that an
   upload worked only if the desk said so.

## Other rules
- A number that's exactly 32768 from the last full count is taken to be ahead of it.
- Paging stops with the first page that reaches or passes the record that was newest at the first
  request, though a log that seems short always gets its checks first. Events written after that
  page are left for the next run.
- Full counts start afresh in each run, so two archives only agree modulo 65536.
- Records that were overwritten before the first page aren't a gap, since nothing comes before them.
- If the next record is over 32768 ahead of the last one read, the run fails rather than guess.
- The run also fails if a newer record has taken the cursor's number by the time of a request, or
  the number of one of the page's records by the time of its `newest`. So a log of a whole lap that
  overtakes the cursor is refused, where a shorter one would get a gap.
- A repeat of a record fails the run if its event or its fields differ. Spacing, order and escapes
  aren't differences. Numbers are archived and compared as they're written, so 1 and 1.0 differ.
- Fields are sorted by name. If a name comes twice, as when two damaged ones are mended alike, both
  are kept, in the device's order, which a repeat has to keep. A second `seq` or `event` fails the
  run.
- A part of a page that's nested over 10,000 levels deep is passed on unsorted, with its escapes as
  they came.
- An empty log is uploaded as an empty archive. If it gets its first record during the request, so
  that the page has a `newest` but no records, the run fails, and the next one reads it.
- The desk confirms an upload with a 2xx, or with a 409 that has `x-already-done: 1`. A redirect
  isn't followed, and leaves the upload unconfirmed.
- A page or an upload is tried up to five times, after a lost connection, a timeout, or a 429, 500,
  502, 503 or 504. A page that has no length and isn't whole JSON counts as a lost connection. A
  page has 10 s and may be up to 16 MiB, and the desk may be silent for a minute.
- A redirect from the device isn't followed, and fails the run.
- Each run keeps its own pace. It's for the device to slow two technicians, by answering 429.
- The device's `Retry-After` is obeyed whatever the status, even with a good page, and the interval
  follows it. A wait of over 10 s is announced. A 429 gets at least a second.
- A desk that asks for minutes of waiting ends the run.
- If the receipt can't be printed, the exit code is 101, though the desk has the upload.
- The log is held in memory and never saved, so after a failure the next run reads it again, and
  files a new upload.
