# Reviews

## 2027-01-08, at 70bcffb
One small bug, in reading the catalog. None was found in searching, matching, calibrating, committing or `RESTORE`.

### Bug: a blank row above the catalog's heading stops the server
- **Input.** This catalog, whose first row is empty, written as a spreadsheet writes one:

      ,,,,
      id,ra,dec,mag,steady
      mira,0,10,13,no

- **Right answer.** The server starts, and `STAR mira` gets `OK mira 0 10 13.000 other`. NOTES.md says that blank rows are skipped. The same row is skipped below the heading, and so is an empty line above it.
- **What it did.** It exited with code 2 and `bad catalog: "id: there's no column with this name"`, though there is such a column.

### Gaps for the owner to decide
Each was seen, and could hurt a user. README.md, NOTES.md or the ticket allows all but the last two. The stars are those of sample/catalog.csv.

1. **Others' uploads can cost a student their session.** With 256 MB and 100,000 stars, two students uploaded until they were refused. Three of ann's connections, each with an uncommitted image, were then closed with no reply: on `FETCH 1 10000`, on fetching one row with 100,000 candidates, and on uploading 90,000 detections. A fourth student couldn't upload five. Should each student have a share of memory? A line of 1,025 bytes loses a session too.
2. **`CHOOSEALL` can give a star the wrong detection, and so block `RESTORE`.** Image n3 has detection 5 near twin-a and 6 near twin-b, both ambiguous. After `CHOOSE n3 5 twin-a`, `REJECTALL twin-a` and `CHOOSEALL twin-a`, `RESTORE twin-a` gets `OK restored=0`, and a commit saves twin-b's 12.200 as twin-a's. Should the reply count what couldn't come back?
3. **`RESTORE` also brings back what was rejected on purpose.** After a `REJECT` of a bad reading of mira, `REJECTALL mira` got `rejected=1` and `RESTORE mira` got `restored=2`.
4. **A typo can leave a reading out for good.** After a refused `CHOOSE n3 5 twin-A`, `COMMIT` gets `OK … undecided=2`, and uploading again gets `ERR committed`. A student who sends a night as one file, as README.md shows, can't stop in between.
5. **Mistakes stay in the histories.** An image committed with the year 2026, again with 2027, and again under another name gave mira three readings.
6. **No scatter is too large for a commit.** With two references asking for an offset of 2 and two for 8, the offset was 5.000 and the scatter 3.000. mira was saved as 16.000, which neither pair supports.
7. **The match radius can settle a match with no choice asked.** At 0.5, `0.03 10.0304` is a clear match to twin-b and a reference, though it's ambiguous at the default. At 20, a detection matched a star 18 arcseconds away.
8. **A last line with no newline is ignored.** A night that ended in `COMMIT` without one, followed by the end of input, got no reply to it.
9. **Mishandling the data folder can hide a confirmed commit.** When the folder was renamed and an older copy put in its place while the server ran, `COMMIT` got `OK` but wrote to the renamed folder, so a restart didn't have it. When a killed server's journal was cut inside its last commit, it restarted without that commit, and only logged that it had removed some bytes.

### What was tried
- About 180,000 random steps on three connections, against a separately written model, in crowded fields at the poles and the wrap. They covered every deciding command, listings, curves, `VARYING`, commits, and histories after a kill and a change of catalog. The only difference was a separation of 3.83749997 shown as 3.838, which is within the coordinates' precision.
- Odd numbers, names and bytes, times from year 0 to 9999 and leap seconds, and two dozen odd catalogs.
- A million stars at the pole and at the wrap, with a cone checked against a full scan and an upload of 100,000 detections (7 s at most). The six commands for a whole night took under 0.1 s on 100,000 stars with the longest ids.
- Eight connections committing one image at once, kills during large commits, the quota of 2,000,000 readings, restarts with memory full, and whole nights sent before reading a reply.
- Data files cut, altered, removed or replaced, and a second server on a link to the same folder. Apart from gap 9, the server kept every reading, refused to start or refused to confirm the commit.

## 2027-01-08, a second review, at 1d08d70
This looked where the first didn't, and found one bug, which is slowness. It found no wrong answer to a request, and no confirmed commit that was lost. The code hasn't changed since the first review, so its bug and gaps still stand.

### Bug: choosing a crowded image's stars takes minutes
- **Input.** A catalog of a million steady stars with 19-digit ids, spread at random over RA 269.45 to 270.55 and declination -29.5 to -28.5. That's a field like those near the galaxy's center. Upload one image with detections at 100,000 of those stars, at the default radius, and about 63,500 are ambiguous. Fetch `AMBIGUOUS`, and send a `CHOOSE` for each row's nearest candidate, all at once, as a student's script would.
- **Right answer.** Every `CHOOSE` gets `OK`, within seconds in all. The image is inside every limit, no one command settles many stars, and the upload that matched them all took 1 to 2 s.
- **What it did.** Every reply was right, but they took 115 s in one run and 160 s in another. The same number of `REJECT`s took 0.4 s. The choices took 7 s for an image of 25,000 detections, and 38 s for 50,000.

### More gaps for the owner to decide
Each was seen, and could hurt a user.

10. **A class can fill memory so that none of its large sessions can be committed.** With `STET_MEMORY=1G` and 100,000 stars, 34 students each uploaded 100,000 detections, and the 35th was refused. All 34 commits, sent one at a time, got `ERR down nothing was saved, so try again later`, and did again a minute later. Once one student discarded their image, the other 33 went through. It was the same at 512 MB, and at 256 MB with sessions of 20,000, but not at 2 GB. NOTES.md allows a refusal, but here waiting doesn't help. Should an accepted upload always leave room for a commit?
11. **A server whose data doesn't fit in memory says that it's listening, and answers nobody.** Histories saved under 256 MB were reopened under 128 MB. `LOGIN` got no reply, and only the log said why. Should it refuse to start?
12. **A token with a space is accepted, but can't be used.** With `TOKENS="ann:correct horse battery staple"`, the server starts, and logging in with that token gets `ERR denied begin with LOGIN TOKEN`. With a space in place of the comma between two pairs, it also starts, and neither student can log in.
13. **Ditto marks in a spare column drop stars with no warning.** Under the heading `id,ra,dec,mag,steady,note`, the rows `b,2,2,11,yes,"` and `c,3,3,12,yes,"` load as one star, and `STAR c` gets `ERR missing`. That's valid CSV, for a note of two lines. Should the server say how many stars it loaded?
14. **Two spare columns with the same name stop the server,** as in `id, ra, err, dec, err, mag, steady`. A test asks for that, but NOTES.md says that spare columns are skipped.

### What was tried
- A whole class at once: 60 students committing the largest sessions, 200 making 4,000 small commits, and one student's ordinary work beside eight of the slowest uploads.
- Six students committing while three connections paged a history, with writes failing on and off and eight kills. All 23,749 confirmed images were kept, no refused one appeared, and 1,643 listings were whole and in order.
- SIGTERM and SIGINT during large commits. Each of 112 replies agreed with what a restart had.
- The timeouts on a real clock, except the idle hour: silence, paused and trickled uploads, half a line and a missing `END`. Also strangers speaking HTTP or junk, a second `LOGIN`, and a night sent on a half-closed connection.
- 60 connections dropped with large sessions, some in the middle of an upload or a reply, and 30 ended for lack of memory. The first leaked no memory, and neither used up a student's eight connections.
- The largest commits with the longest names, restarts with less memory, 16 forms of `TOKENS`, 28 more odd catalogs, and a catalog read from a pipe.
