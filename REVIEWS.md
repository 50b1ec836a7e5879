# Reviews

## 2027-01-07, at d92eb2f
Three small bugs, all of which need something else to change FILE during a run. I found no wrong
count, wrong gap or lost record while FILE was left alone and the device kept to its limits.

### What I tried
I ran the built program against a device and a desk of my own.
- 800 drawn histories of resumed and repeated reads, compared with the true counts. The logs held
  from 0 to 65,536 records, with overlaps, 404s, and writes between pages and during them.
- 150 kills at random moments, signals during a wait, a write that fails and later works, closed and
  full outputs, and FILE as a link, a pipe or the run's own output.
- The ticket's cases 5 and 7, the edges of `--reads` and `--every`, a wait that outlasts two reads,
  and an idle connection that's closed, goes silent or gets a 408.
- Odd and damaged text, deep fields, pages of nearly 16 MiB, and ten ways for the desk to fail.
- A FILE of 2.3 GiB, which took 11 s to upload, and uploads at 20 to 100 kB/s that took up to 223 s.

### Bugs
In each, the log holds 12 records, 65530 to 5, in pages of 4. Record n has the event `e` and then n.

**1. A run goes on saying `Saved`, and exits with 0, after FILE has been written over in place.**
- Input: run `--device URL --file F --reads 3 --every 500ms`. After the first receipt, run `cp G F`,
  where G is a saved read of the same size from another device (its events begin with `x`). The
  device then writes 10 records. Changing the byte at offset 60 of F, in place of the `cp`, ends the
  same way.
- Right answer: the later reads fail, and the exit code is 1. NOTES.md says so of a FILE that's
  "replaced between reads", and README.md's exit code 0 means that the read was saved whole.
- It printed `Saved 22 records, with no gaps.` twice, gave no warning, and exited with 0. Then
  `--file F --partial C-1` exited with 2 and "it's damaged", so none of the 22 can be uploaded. A
  change to F's size, or renaming another file over it, is noticed.

**2. A read that finds nothing new says `Saved`, and exits with 0, though FILE has gone.**
- Input: read the log into F. Run `--device URL --file F` again, at the default interval, and 0.3 s
  later run `rm F` or `: > F`. It's the same with `--reads 1 --every 1s`.
- Right answer: exit code 1 and no receipt, as when the read has new records, since nothing is saved.
- It printed `Saved 12 records, with no gaps.` and exited with 0, with F missing or empty.

**3. When FILE has gone between reads, the message says that it still holds its records.**
- Input: run `--device URL --file F --reads 3 --every 400ms C-1`. After the first receipt, run
  `rm F` or `: > F`, and have the device write 5 records.
- Right answer: README.md says that the message gives how many records FILE holds, which is none. It
  should also be in a technician's words, as an earlier ticket asked of two others.
- The reads rightly failed, but each said `"F": it has changed since it was read. "F" holds 12
  records`. After the `rm`, it also printed "If that's intended, remove it with Disk.unlink" and "To
  handle that, call Disk.close".

### For the owner to decide
These aren't bugs, and most are stated limits, but each could hurt a technician. I saw each happen,
except where it says otherwise.
1. **One turnover loses the rest of the night.** Once FILE's last record was overwritten, every later
   read failed, though the device was answering. That's as the ticket asks, but a device that's busiest
   during its fault loses just those records. `--file F C-1` then uploads the old ones as finished,
   with no gaps. Should the run go on into a second file?
2. **A record that only looks like FILE's last is trusted.** With every event `heartbeat`, and 65,541
   writes between two reads, the desk got 17 records and "no gaps", with 65,536 missing. Two devices
   whose record 2 was `idle` were joined into one archive. Records that have a time field are safer.
3. **A log that's empty at the first read hides a later loss.** A log with room for 12 got 40 records
   before the second read. The desk got the last 12 and "no gaps", though 28 were overwritten during
   the run.
4. **A waiting run keeps its connection to the device.** With a device that serves one connection at
   a time, another technician's run timed out after 57 s, and did so again two minutes later. Neither
   README.md nor NOTES.md mentions this.
5. **A FILE that's cut just where an earlier read ended looks finished.** One of 22 records, cut back
   to its size at 12, was uploaded as 12 records with no `partial`. With zeros in place of the rest,
   it was unfinished, and wasn't called damaged.
6. **A device that resets its numbering gets a false gap.** A reset from 40011 to 0 during a read was
   uploaded as "25,532 records overwritten", with exit code 0.
7. **One bad record can keep all the later ones from the desk.** Raw NUL bytes in the sixth record's
   event, as a power cut might leave, failed the read at 4 records, since that page isn't JSON.
8. **A full log of 65,536 records that's written to during each first page is never read.** With one
   write in each page, all three reads were refused, and FILE held nothing.
9. **Memory grows to about twice FILE's size.** A run held 4.7 GiB once FILE was 2.3 GiB.
10. **A `Retry-After` on a broken reply is missed.** After a 200 that asked for 5 s and stopped short,
    the device was asked again in 0.3 s.
11. **A laptop that sleeps makes no reads, and `--every` doesn't count that time.** Only NOTES.md says
    so, where a technician won't look. I couldn't try this one.
