# Reviews

## 2027-01-08, at 70bcffb
One small bug, in reading the catalog. None was found in searching, matching, calibrating, committing or `RESTORE`.

### Bug: a blank row above the catalog's heading stops the server
- **Input.** This catalog, whose first row is empty, written as a spreadsheet writes one:

      ,,,,
      id,ra,dec,mag,steady
      mira,0,10,13,no

- **Right answer.** The server starts, and `STAR mira` gets `OK mira 0 10 13.000 other`. NOTES.md says that blank rows are skipped. The same row is skipped below the heading, and so is an empty line above it.
- **What it did.** It exited with code 2 and `bad catalog: "id: there's no column with this name"`, though there is such a column.

### Gaps for the owner to decide
Each was seen, and could hurt a user. README.md, NOTES.md or the ticket allows all but the last two. The stars are those of sample/catalog.csv.

1. **Others' uploads can cost a student their session.** With 256 MB and 100,000 stars, two students uploaded until they were refused. Three of ann's connections, each with an uncommitted image, were then closed with no reply: on `FETCH 1 10000`, on fetching one row with 100,000 candidates, and on uploading 90,000 detections. A fourth student couldn't upload five. Should each student have a share of memory? A line of 1,025 bytes loses a session too.
2. **`CHOOSEALL` can give a star the wrong detection, and so block `RESTORE`.** Image n3 has detection 5 near twin-a and 6 near twin-b, both ambiguous. After `CHOOSE n3 5 twin-a`, `REJECTALL twin-a` and `CHOOSEALL twin-a`, `RESTORE twin-a` gets `OK restored=0`, and a commit saves twin-b's 12.200 as twin-a's. Should the reply count what couldn't come back?
3. **`RESTORE` also brings back what was rejected on purpose.** After a `REJECT` of a bad reading of mira, `REJECTALL mira` got `rejected=1` and `RESTORE mira` got `restored=2`.
4. **A typo can leave a reading out for good.** After a refused `CHOOSE n3 5 twin-A`, `COMMIT` gets `OK … undecided=2`, and uploading again gets `ERR committed`. A student who sends a night as one file, as README.md shows, can't stop in between.
5. **Mistakes stay in the histories.** An image committed with the year 2026, again with 2027, and again under another name gave mira three readings.
6. **No scatter is too large for a commit.** With two references asking for an offset of 2 and two for 8, the offset was 5.000 and the scatter 3.000. mira was saved as 16.000, which neither pair supports.
7. **The match radius can settle a match with no choice asked.** At 0.5, `0.03 10.0304` is a clear match to twin-b and a reference, though it's ambiguous at the default. At 20, a detection matched a star 18 arcseconds away.
8. **A last line with no newline is ignored.** A night that ended in `COMMIT` without one, followed by the end of input, got no reply to it.
9. **Mishandling the data folder can hide a confirmed commit.** When the folder was renamed and an older copy put in its place while the server ran, `COMMIT` got `OK` but wrote to the renamed folder, so a restart didn't have it. When a killed server's journal was cut inside its last commit, it restarted without that commit, and only logged that it had removed some bytes.

### What was tried
- About 180,000 random steps on three connections, against a separately written model, in crowded fields at the poles and the wrap. They covered every deciding command, listings, curves, `VARYING`, commits, and histories after a kill and a change of catalog. The only difference was a separation of 3.83749997 shown as 3.838, which is within the coordinates' precision.
- Odd numbers, names and bytes, times from year 0 to 9999 and leap seconds, and two dozen odd catalogs.
- A million stars at the pole and at the wrap, with a cone checked against a full scan and an upload of 100,000 detections (7 s at most). The six commands for a whole night took under 0.1 s on 100,000 stars with the longest ids.
- Eight connections committing one image at once, kills during large commits, the quota of 2,000,000 readings, restarts with memory full, and whole nights sent before reading a reply.
- Data files cut, altered, removed or replaced, and a second server on a link to the same folder. Apart from gap 9, the server kept every reading, refused to start or refused to confirm the commit.
