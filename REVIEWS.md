# Reviews

## 2027-01-07, at d92eb2f
Three small bugs, all of which need something else to change FILE during a run. I found no wrong
count, wrong gap or lost record while FILE was left alone and the device kept to its limits.

### What I tried
I ran the built program against a device and a desk of my own.
- 800 drawn histories of resumed and repeated reads, compared with the true counts. The logs held
  from 0 to 65,536 records, with overlaps, 404s, and writes between pages and during them.
- 150 kills at random moments, signals during a wait, a write that fails and later works, closed and
  full outputs, and FILE as a link, a pipe or the run's own output.
- The ticket's cases 5 and 7, the edges of `--reads` and `--every`, a wait that outlasts two reads,
  and an idle connection that's closed, goes silent or gets a 408.
- Odd and damaged text, deep fields, pages of nearly 16 MiB, and ten ways for the desk to fail.
- A FILE of 2.3 GiB, which took 11 s to upload, and uploads at 20 to 100 kB/s that took up to 223 s.

### Bugs
In each, the log holds 12 records, 65530 to 5, in pages of 4. Record n has the event `e` and then n.

**1. A run goes on saying `Saved`, and exits with 0, after FILE has been written over in place.**
- Input: run `--device URL --file F --reads 3 --every 500ms`. After the first receipt, run `cp G F`,
  where G is a saved read of the same size from another device (its events begin with `x`). The
  device then writes 10 records. Changing the byte at offset 60 of F, in place of the `cp`, ends the
  same way.
- Right answer: the later reads fail, and the exit code is 1. NOTES.md says so of a FILE that's
  "replaced between reads", and README.md's exit code 0 means that the read was saved whole.
- It printed `Saved 22 records, with no gaps.` twice, gave no warning, and exited with 0. Then
  `--file F --partial C-1` exited with 2 and "it's damaged", so none of the 22 can be uploaded. A
  change to F's size, or renaming another file over it, is noticed.

**2. A read that finds nothing new says `Saved`, and exits with 0, though FILE has gone.**
- Input: read the log into F. Run `--device URL --file F` again, at the default interval, and 0.3 s
  later run `rm F` or `: > F`. It's the same with `--reads 1 --every 1s`.
- Right answer: exit code 1 and no receipt, as when the read has new records, since nothing is saved.
- It printed `Saved 12 records, with no gaps.` and exited with 0, with F missing or empty.

**3. When FILE has gone between reads, the message says that it still holds its records.**
- Input: run `--device URL --file F --reads 3 --every 400ms C-1`. After the first receipt, run
  `rm F` or `: > F`, and have the device write 5 records.
- Right answer: README.md says that the message gives how many records FILE holds, which is none. It
  should also be in a technician's words, as an earlier ticket asked of two others.
- The reads rightly failed, but each said `"F": it has changed since it was read. "F" holds 12
  records`. After the `rm`, it also printed "If that's intended, remove it with Disk.unlink" and "To
  handle that, call Disk.close".

### For the owner to decide
These aren't bugs, and most are stated limits, but each could hurt a technician. I saw each happen,
except where it says otherwise.
1. **One turnover loses the rest of the night.** Once FILE's last record was overwritten, every later
   read failed, though the device was answering. That's as the ticket asks, but a device that's busiest
   during its fault loses just those records. `--file F C-1` then uploads the old ones as finished,
   with no gaps. Should the run go on into a second file?
2. **A record that only looks like FILE's last is trusted.** With every event `heartbeat`, and 65,541
   writes between two reads, the desk got 17 records and "no gaps", with 65,536 missing. Two devices
   whose record 2 was `idle` were joined into one archive. Records that have a time field are safer.
3. **A log that's empty at the first read hides a later loss.** A log with room for 12 got 40 records
   before the second read. The desk got the last 12 and "no gaps", though 28 were overwritten during
   the run.
4. **A waiting run keeps its connection to the device.** With a device that serves one connection at
   a time, another technician's run timed out after 57 s, and did so again two minutes later. Neither
   README.md nor NOTES.md mentions this.
5. **A FILE that's cut just where an earlier read ended looks finished.** One of 22 records, cut back
   to its size at 12, was uploaded as 12 records with no `partial`. With zeros in place of the rest,
   it was unfinished, and wasn't called damaged.
6. **A device that resets its numbering gets a false gap.** A reset from 40011 to 0 during a read was
   uploaded as "25,532 records overwritten", with exit code 0.
7. **One bad record can keep all the later ones from the desk.** Raw NUL bytes in the sixth record's
   event, as a power cut might leave, failed the read at 4 records, since that page isn't JSON.
8. **A full log of 65,536 records that's written to during each first page is never read.** With one
   write in each page, all three reads were refused, and FILE held nothing.
9. **Memory grows to about twice FILE's size.** A run held 4.7 GiB once FILE was 2.3 GiB.
10. **A `Retry-After` on a broken reply is missed.** After a 200 that asked for 5 s and stopped short,
    the device was asked again in 0.3 s.
11. **A laptop that sleeps makes no reads, and `--every` doesn't count that time.** Only NOTES.md says
    so, where a technician won't look. I couldn't try this one.

## 2027-01-07, a second review, at 1124aac
Four more bugs: a wrong gap, a confirmed upload that's called unconfirmed, and two messages. I looked
where the review above didn't, and didn't try its bugs again. No code has changed since.

### What I tried
I ran the built program against a device and a desk of my own.
- 30 odd pages, each with a length, in chunks and with no length, and each with and without gzip.
- About 60 odd replies from the device: cut or stalled at each stage, 1xx, and forms of `Retry-After`.
- 45 sequences of replies from the desk, and replies that come before a large form has all been sent.
- https to the desk and the device, with good and bad certificates, and odd URLs, tokens and cases.
- 600 drawn histories of four runs each, with erased sectors, cleared logs, skipped numbers, and
  page sizes and overlaps that keep changing. Every archive and gap matched the true counts.
- Writes during a page's retries, and two technicians on a device that answers 429.
- FILE touched, linked, copied, or moved away and back between reads.
- `--reads 10000`, which leaked no descriptors, and 65,536 pages of one record, which didn't slow down.

### Bugs
Record n has the event `e` and then n. Unless it says otherwise, the log is full, and holds 12
records, 65530 to 5, in pages of 4.

**1. A lap that's written while a page is tried again is missed, with no warning.**
- Input: run `--device URL --file F C-1`. The device answers requests 3 to 6 with a 503 and
  `Retry-After: 1`, and serves the seventh. It writes 14,000 records before each of requests 3 to 7.
- Right answer: a gap of 69,996, from 65534 to 135529, or else a refusal. SPEC.md says that a gap's
  size is exact. The device kept within README.md's limits, since it wrote far fewer than 65,536
  records "between two requests". It takes a very busy device or long waits, which may be a day each.
- It printed `Uploaded 8 records, with 4,460 records overwritten in 1 gap.` and exited with 0. The
  desk got `e135530` as sequence 69994. With just one 503, and 32,768 writes on each side of it, it
  printed `Uploaded 12 records, with no gaps.`, with 65,536 missing. A log of 4,096 records got a
  wrong gap too, but one of 65,536 was refused.

**2. A large upload is never confirmed by a desk that says at once that it already has it.**
- Input: the log holds 20,000 records, which make a form of 720 kB. The desk files the first try, and
  its reply is lost. It answers any repeat of that key as soon as it has the headers, with a 409 and
  `x-already-done: 1`, and then reads the body. Run `--device URL --file F C-1`, and then
  `--file F C-1`, as README.md advises after exit code 4.
- Right answer: `Uploaded 20,000 records, with no gaps.` and exit code 0. NOTES.md says that such a
  409 confirms an upload. That's what happens if the same reply comes after the body.
- Both runs exited with 4, and "the desk didn't confirm the upload". The same went for ten repeats in
  a row of an upload that had worked, with "the peer refused it, but says that some or all of it may
  have been done: 409". It's so over https too. Forms of up to 180 kB were confirmed.

**3. A log that's cleared during a read is blamed on a malformed page.**
- Input: run `--device URL C-1`. After the first page, the log is cleared, so the device answers
  `{"newest":null,"records":[]}`.
- Right answer: if the read fails, the message says that the log is now empty. README.md allows a
  cleared log, and that's just the page that it asks for.
- It exited with 1, and "a page doesn't say which record is the newest". That's the message for a
  device that leaves out `newest`, so the technician can't tell that the history has been wiped.

**4. More messages give a technician advice that only a programmer can follow.**
- Input: run `--device URL C-1` with a desk whose certificate isn't trusted, as behind a company's
  proxy. Or have the device serve an empty log as `{"newest":null,"records":null}`.
- Right answer: the same exit codes, with messages in a technician's words, as an earlier ticket
  asked of two others.
- The first printed "Set Network.trust for other roots" and "Network.add_roots" before its last line.
  What does work, `SSL_CERT_FILE`, isn't mentioned there or in README.md. The second's message ended
  with "to read that as empty, give the field an empty default, such as `= []`".

### For the owner to decide
These aren't bugs, but each could hurt a technician. I saw each happen.
1. **A second technician can end the first one's read.** The device answered 429 to any request
   within 500 ms of the last that it served. In five trials of five, the run that began first used up
   a page's five tries within 11 s, and exited with 1. Devices that allow a burst of two slowed both
   runs, as meant. Should a 429 count as a try?
2. **Any 2xx counts as the desk's confirmation.** A 200 with a sign-in page, as a gateway in front of
   the desk might send, gave `Uploaded 12 records` and exit code 0. Without `--file`, nothing is kept.
3. **One changed bit can keep all of FILE from the desk.** With a bit changed in the first page of six
   reads, even `--partial` exited with 2, though the later pages were whole and the device had
   overwritten most of their records.
4. **A slow line can make a log unreadable.** A page of 13 kB at 9,600 baud arrived steadily, but took
   over 10 s, so all five tries failed. No option gives it longer.
5. **A device that always serves its whole log can't be resumed once that's over half a lap.** With
   40,000 records saved and 10 new, the read failed with "the log was reset, or moved too far".
   README.md's "The device" sets no limit on how much a page repeats.
6. **Renaming FILE's folder loses the rest of the night,** as does pointing a link to FILE elsewhere.
   Every later read failed, though FILE itself was whole.
7. **`http_proxy` is ignored.** With it set, the program still looked up the device's name itself, and
   failed. Neither README.md nor NOTES.md says that proxies aren't used.
8. **tmp/main doesn't run if it's copied by itself,** as to a technician's laptop. It exits with 101,
   and asks for the `stet-tls` file that was beside it. README.md doesn't mention that file.
