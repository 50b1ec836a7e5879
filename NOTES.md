# Notes

## Open questions
SPEC.md gives neither the device's HTTP interface nor the support desk's. The ones in README.md were
chosen here, and have to be checked against the real services. In particular:

- **Does the device keep its numbering through a reboot or a cleared log?** It's assumed to. A
  restart from 0 in the middle of a run can look like a rollover. After record 40007, it's reported
  as 25,528 records overwritten. A boot id in each page would show it.
- **Can the device write 65,536 records or more between two requests, or hold more than 65,536?**
  It's assumed not to. Sixteen bits can't show a whole extra lap, so a gap would be reported short
  by a multiple of 65,536, or not at all.
- **Can the device write between reading a page's records and reading `newest`?** It's assumed that
  it can. That matters only for a log of nearly 65,536 records, or a huge burst. If the writes use a
  number again while it's in the page, the run fails. But if over 32,768 are written during the
  first page, a lap can be missed, and records from two laps are uploaded with no gap between them.
  A device that read both under one lock, or sent its log's size, would rule this out.
- **Does the log hold a whole lap, or nearly?** If so, a record's number is used again as soon as
  it's overwritten, and `after` then names the wrong record. A device that overtakes the cursor
  makes the run fail, where a shorter log would get a gap. The alternative is to drop that page
  and ask for the oldest again, which rule 3 forbids.
- **Does a record have more than a number and an event, such as a time?** It's assumed not to. Any
  other field is left out of the archive with no warning. The alternative is to pass it on.
- **Can an event be damaged text?** Half a surrogate pair becomes U+FFFD. But one byte that isn't
  UTF-8 fails every run until its record is overwritten. The alternative is to replace that too.
- **How fast may the diagnostics endpoint be asked?** The default is a wait of 500 ms before each
  request, counted from the end of the one before.
- **May two technicians read one device at once?** Each run keeps its own pace, so together they
  ask twice as often. Only the device can prevent that, by answering 429.
- **Does the device send `Retry-After` as a date?** It's assumed to send seconds. A date is read by
  the technician's clock, so a device whose clock is slow is asked too soon, and one whose clock is
  fast is left waiting. The alternative is to measure from the reply's `Date`.
- **Does the desk honor `Idempotency-Key`?** If it doesn't, an upload that's sent again after a lost
  reply is filed twice.

## Rules that must always hold
1. A record's full count agrees with its 16-bit number modulo 65536, and lies within 32768 of the
   last full count, above or below.
2. Sequence numbers in the archive strictly increase, and no record appears twice.
3. Every record that the device served is in the archive, unchanged, and nothing else is.
4. Every gap between adjacent archived records is reported as an overwritten range, whose size is
   exactly the number of missing sequence numbers. No archived record is reported as overwritten.
5. The device is never asked faster than it allows.
6. The desk never gets part of a log as if it were the whole, and the technician is told that an
   upload worked only if the desk said so.

## Other rules
- A number that's exactly 32768 from the last full count is taken to be ahead of it.
- Paging stops with the first page that reaches or passes the record that was newest at the first
  request, though a log that seems short always gets its checks first. Events written after that
  page are left for the next run.
- Full counts start afresh in each run, so two archives only agree modulo 65536.
- Records that were overwritten before the first page aren't a gap, since nothing comes before them.
- If the next record is over 32768 ahead of the last one read, the run fails rather than guess.
- The run also fails if a newer record has taken the cursor's number by the time of a request, or
  the number of one of the page's records by the time of its `newest`.
- An empty log is uploaded as an empty archive. If it gets its first record during the request, so
  that the page has a `newest` but no records, the run fails, and the next one reads it.
- The desk confirms an upload with a 2xx, or with a 409 that has `x-already-done: 1`. A redirect
  isn't followed, and leaves the upload unconfirmed.
- A page or an upload is tried up to five times, after a lost connection, a timeout, or a 429, 500,
  502, 503 or 504. A page that has no length and isn't whole JSON counts as a lost connection. A
  page has 10 s and may be up to 16 MiB, and the desk may be silent for a minute.
- The device's `Retry-After` is obeyed, for up to a day. A desk that asks for minutes of waiting ends
  the run instead.
- If the receipt can't be printed, the exit code is 101, though the desk has the upload.
- The log is held in memory and never saved, so after a failure the next run reads it again, and
  files a new upload.
