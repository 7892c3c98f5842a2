# Notes

## Rules that must always hold
1. A search finds the same stars as a full scan, even at the poles and where right ascension wraps around.
2. Within one image, no star receives two detections.
3. An ambiguous detection is never committed unless I chose its star, by `CHOOSE` or `CHOOSEALL`.
4. Only clear matches to steady stars set my image's brightness offset, and a minority of bad ones can't drag it away from the rest.
5. Nobody else sees my detections until I commit them.
6. A commit adds all of my accepted readings or none, and never adds an image twice. Once it's confirmed, they're never lost or changed.
7. No image enters my session with a time more than 10 minutes after the server's clock, as that is when the upload's `END` is read. This is the only check on a time, so setting the clock back never holds up a commit or hides a reading.
8. In a catalog that's valid CSV in UTF-8, even in its spare cells, blank rows, spare columns and spaces around unquoted cells never stop it from loading or change its stars. The one exception is a heading that repeats a name that we need. It loads only if exactly one of those is written without spaces, and that one is read. So `mag, mag` loads, and `mag,mag` doesn't.
9. `CHOOSEALL` decides only a detection that's its image's sole contender. It never overrides a clear match, a choice or a rejection, and never moves an offset.
10. A star's curve shows exactly the readings, with the same magnitudes, that a successful commit at that moment would add to its history.
11. `REJECTALL` and `RESET` change only detections that have the named star as a candidate.
12. `RESTORE` changes only rejected detections, and gives one no star but the one that it had when I rejected it. A rejection remembers that star until `CHOOSE`, `RESET` or `RESTORE` ends it, and rejecting it again changes nothing. One that can't come back because of rule 2 isn't counted and isn't an error, and a later `RESTORE` can still bring it back.
13. If the server starts, each student can log in with their token.
14. The server never accepts so many uploads that they leave no room to commit them, one at a time.

## Other rules

### Requests
- The name of a star, an image or a student is 1 to 64 visible ASCII characters, and its case matters. A command's case doesn't, and blank lines after the login are ignored.
- Right ascension is from 0 to 360, a magnitude is from -50 to 50, and any radius is from 0 to the whole sky. Input is rounded to 9 places for degrees and 3 for arcseconds and magnitudes. Times are RFC 3339 and are cut to milliseconds, and a leap second counts as the second after it.
- A refused request changes nothing. `ERR unsure` isn't a refusal, since that commit may have been saved. A failed login or a line of over 1,024 bytes also closes the connection.
- A second `LOGIN`, a `QUIT` with an argument and an `END` outside an upload get `ERR unknown`.
- One bad line refuses a whole upload. Any other `ERR bad`, `ERR committed`, and `ERR limit` for over 100,000 detections in that one upload come before the refusal of a future time. All other refusals come after it.
- A cone includes its edge, with about a microarcsecond to spare. Stars that show the same separation are listed by id.
- A cursor gives the rows that there were when it was opened.

### Matches and histories
- The upload settles a detection's candidates and whether its match is clear. So a wider radius for `CHOOSEALL` adds no candidates, an ambiguous detection still has to be chosen once its rival is rejected, and a clear match is marked `matched` even if it was chosen.
- There's one brightness scale, with no filters or colors.
- With an even number of values, a median is halfway between the middle two, rounded down.
- An image is known by its student, its time and its name together. So a name can be used again on another night, and the same exposure is added twice if it's committed again under a new name or a corrected time.
- A star keeps its history if a later catalog leaves it out, but only `HISTORY` can then name it.

### The catalog
- One bad row or repeated id stops the server from starting. A row that isn't blank has as many cells as the heading, and a line number in a message counts every line of the file, even a blank one.
- Tabs count as spaces, and those just inside a pair of quotes are ignored too. A space outside the quotes stops the server.
- `steady` may also be true or false, t or f, y or n, on or off, or 1 or 0, in either case. If it's empty or anything else, the row is bad, and the message names the star and asks for yes or no.

### Quotas and time limits
- After too many wrong tokens from one address, a token of under 16 bytes is refused there for a while, even if it's right.
- A connection is closed after a minute of silence before its login, or an hour after. A request has five minutes to arrive.
- A student can send 16 MiB of requests before reading a reply. A connection is closed if a reply can't be sent for a minute.
- A session holds 1,000 images, 100,000 detections and 500,000 candidates. A connection has 8 cursors, and a page has up to 10,000 rows. A student has 8 connections, and can commit 2,000,000 readings in all. A request gets 30 seconds of processor time.
- On the largest session, a `CHOOSE` for each detection, all sent at once, takes under 5 seconds in all, whether they're accepted or refused. None of `CURVE`, `VARYING`, `CHOOSEALL`, `REJECTALL`, `RESET` and `RESTORE` takes longer than uploading it did.

### Memory
- Students have no share of memory. One student's eight connections can hold over a gigabyte, and the largest histories take 0.5 GB each. On a small server that gets others' uploads refused.
- An upload is refused if memory would be 70% full, counting the room that's kept for commits. Room is kept for every detection in a session, even one that's unmatched or rejected, until its image is committed or discarded or its connection ends.
- If memory runs short while a request is being worked out, it gets `ERR down` and the session is kept. A commit that had begun to be written gets `ERR unsure` instead. If 70% is really in use, reading a large upload or fetching a large page may close the connection.
- It isn't private that someone has a large session. `ERR down` or a slow reply can show that others have uploaded a lot, though not who or what.
