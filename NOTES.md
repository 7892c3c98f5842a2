# Notes

## Open questions about the spec
Should rule 13 cover a spare cell that makes the file invalid CSV or UTF-8, such as an unquoted `5" away`? Today that stops the server, since a stray quote leaves it unclear where the row's cells end.

## Rules that must always hold
1. A search finds the same stars as a full scan, even at the poles and where right ascension wraps around.
2. Within one image, no star receives two detections.
3. An ambiguous detection is never committed unless I chose its star, by `CHOOSE` or `CHOOSEALL`.
4. Only clear matches to steady stars set my image's brightness offset, and a minority of bad ones can't drag it away from the rest.
5. Nobody else sees my detections until I commit them.
6. A commit adds all of my accepted readings or none, and never adds an image twice. Once it's confirmed, they're never lost or changed.
7. No image enters my session with a time more than 10 minutes after the server's clock.
8. Spaces around a catalog's unquoted values and column names never change its stars. The one exception is a heading that repeats a name that we need: `mag, mag` loads, though `mag,mag` doesn't. The column whose name has no spaces is the one that's read, and the others are spare. If they all have spaces, the server stops.
9. `CHOOSEALL` decides only a detection that's its image's sole contender. It never overrides a clear match, a choice or a rejection, and never moves an offset.
10. A star's curve shows exactly the readings, with the same magnitudes, that a successful commit at that moment would add to its history.
11. `REJECTALL` and `RESET` change only detections that have the named star as a candidate.
12. `RESTORE` changes only rejected detections, and gives one no star but the one that it had when I rejected it.
13. Blank rows and spare columns never stop a catalog from loading, and never change its stars.
14. If the server starts, each student can log in with their token.
15. The server never accepts so many uploads that they leave no room to commit them, one at a time.

## Other rules
- A detection is ambiguous if it has several stars within the match radius, or if its only star is also within the radius of another detection in that image. Being much the nearest doesn't settle it.
- A choice lets an ambiguous detection be committed, but it never becomes a reference.
- A student may pick any match radius, from 0 to the whole sky. A small one can make a detection between two stars clear, and so a reference, with no choice made. A large one can match a distant star.
- A star has changed if it differs from the catalog's magnitude, whatever the class's history says. There's one brightness scale, with no filters or colors.
- A session ends with its connection, and what isn't committed is dropped.
- Undecided detections don't hold up a commit. They're left out and counted in the reply, and can't be added to that image later.
- An image is known by its student, its time and its name together. So a name can be used again on another night, and the same exposure under a new name counts as a new image.
- A commit can't be taken back. An image with a wrong time stays in the histories, and committing it again with the right time adds it twice.
- An upload's time is compared with the clock as it is when the server reads its `END`. Any other `ERR bad`, `ERR committed`, and `ERR limit` for over 100,000 detections in that one upload come before the refusal of a future time. All other refusals come after it.
- Only an upload's time is checked. An accepted image can be committed even if the clock is then set back, and saved readings are listed whatever their time.
- The name of a star, an image or a student is 1 to 64 visible ASCII characters, and its case matters. A command's case doesn't, and blank lines after the login are ignored.
- Right ascension is from 0 to 360, and a magnitude is from -50 to 50. Input is rounded to 9 places for degrees and 3 for arcseconds and magnitudes. Times are RFC 3339, and are cut to milliseconds.
- A cone includes its edge, with about a microarcsecond to spare. Stars that show the same separation are listed by id.
- With an even number of references, the offset is halfway between the middle two, rounded down. `VARYING` finds a median in the same way.
- Rejecting a detection doesn't make its rival's match clear. The rival still has to be chosen.
- A clear match is marked `matched` even if it was chosen, as when it's brought back after a rejection.
- A rejected detection isn't a contender, so `CHOOSEALL` can give its star to the one rival that's left, even after `REJECTALL`.
- A rejection remembers the star that the detection had, if it had one, until `CHOOSE`, `RESET` or `RESTORE` ends it. Rejecting it again changes nothing.
- `RESTORE` gives way to rule 2. A detection that has been given the star since keeps it, and of several rejected ones that had it, the last comes back.
- A detection that `RESTORE` leaves out because of rule 2 isn't counted, and isn't an error. It stays rejected and still remembers its star, so a later `RESTORE` can bring it back.
- `CHOOSEALL`'s radius has the same range and rounding as a match radius. One that's wider than an upload's adds no candidates.
- One bad line refuses a whole upload. One bad row or repeated id in the catalog stops the server from starting, with exit code 2.
- In the catalog, tabs count as spaces, and those just inside a pair of quotes are ignored too. A space outside the quotes stops the server. The whole file has to be valid CSV in UTF-8, and a row that isn't blank has as many cells as the heading.
- A line number in a message about the catalog counts every line of the file, even a blank one.
- `steady` may also be true or false, t or f, y or n, on or off, or 1 or 0, in either case. If it's empty or anything else, the row is bad, and the message names the star and asks for yes or no.
- A cursor gives the rows that there were when it was opened.
- A star keeps its history if a later catalog leaves it out, but only `HISTORY` can then name it.
- A refused request changes nothing. `ERR unsure` isn't a refusal, since that commit may have been saved. A failed login or a line of over 1,024 bytes also closes the connection.
- After too many wrong tokens from one address, a token of under 16 bytes is refused there for a while, even if it's right.
- A connection is closed after a minute of silence before its login, or an hour after. A request has five minutes to arrive.
- A student can send 16 MiB of requests before reading a reply. A connection is closed if a reply can't be sent for a minute.
- A session holds 1,000 images, 100,000 detections and 500,000 candidates. A connection has 8 cursors, and a page has up to 10,000 rows. A student has 8 connections, and can commit 2,000,000 readings in all. A request gets 30 seconds of processor time.
- A `CHOOSE` for each detection of the largest session, all sent at once, takes under 5 seconds in all, whether they're accepted or refused.
- On the largest session, none of `CURVE`, `VARYING`, `CHOOSEALL`, `REJECTALL`, `RESET` and `RESTORE` takes longer than uploading it did.
- Students have no share of memory. One student's eight connections can hold over a gigabyte, and the largest histories take 0.5 GB each. On a small server that gets others' uploads refused, and their commits too if it's held by cursors.
- Room is kept for every detection in a session, even one that's unmatched or rejected, until its image is committed or discarded or its connection ends.
- It isn't private that someone has a large session. `ERR down` or a slow reply can show that others have uploaded a lot, though not who or what.
- If memory runs short while a request is being worked out, it gets `ERR down` and the session is kept. A commit that had begun to be written gets `ERR unsure` instead. An upload is refused if memory would be 70% full, counting the room that's kept for commits. If that much is really in use, reading a large upload or fetching a large page may close the connection.
