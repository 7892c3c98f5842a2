# starmatch

starmatch is a sky catalog server for an astronomy class. A student comes back from the telescope with a list of *detections* for each image, which are positions on the sky with a measured brightness. They upload those into a private session, and the server matches them to the stars of a catalog and uses the steady stars to calibrate their brightness. The student settles any doubtful matches, looks for stars that have changed, and then commits the readings to the class's shared histories.

The server also answers searches of the catalog. It speaks a protocol of plain lines over TCP.

## Running it
Run this in bash, from the project's top. It starts a server on the sample catalog with an empty data folder, and sends it one student's night. sample/night.txt uploads an image, chooses a star for the one ambiguous detection, lists the star that has changed, commits, and reads that star's history.

    stet build
    token=$(od -An -N16 -tx1 /dev/urandom | tr -d ' ')
    TOKENS=ann:$token tmp/main --listen 127.0.0.1:7070 --catalog sample/catalog.csv --data "$(mktemp -d)" &
    sleep 1
    exec 3<> /dev/tcp/127.0.0.1/7070
    (echo "LOGIN $token"; cat sample/night.txt) >&3
    cat <&3
    kill $!

After the server's own messages about starting up, it prints these replies:

    OK ann
    OK image=m1 taken=2027-01-06T22:15:00.000Z detections=6 matched=4 chosen=0 ambiguous=1 unmatched=1 rejected=0 references=3 offset=2.000 scatter=0.010
    OK cursor=1 total=1
    OK rows=1 left=0
    5 0.03 10.0302 12.200 twin-a 11.500 0.720 twin-b 12.200 1.080
    OK
    OK cursor=2 total=1
    OK rows=1 left=0
    4 359.9999 10 11.500 mira 13.000 0.355
    OK images=1 readings=5 undecided=0
    OK cursor=3 total=1
    OK rows=1 left=0
    2027-01-06T22:15:00.000Z 11.500 ann m1 matched
    BYE

To run it for a class, give it your own students, catalog and folder.

- `TOKENS` has a `name:token` pair for each student, separated by commas. A token is 1 to 1,018 bytes with no spaces, tabs or line breaks, or else the server names its student and stops with exit code 2. The connection isn't encrypted, so use a trusted network or a tunnel.
- The catalog is a CSV file with the columns `id`, `ra`, `dec`, `mag` and `steady` (yes or no). Any other columns are skipped, and may share a name, but the whole file has to be valid CSV in UTF-8. A row whose cells are all blank is skipped too, even above the heading. Spaces around an unquoted value or column name are ignored. A million stars load in about a second, and take 300 MB.
- `--data` is the folder for the histories, which is `data` by default. They're also held in memory.

To stop the server, send it SIGTERM or SIGINT. Students are sent `BYE the server is shutting down`, and lose what they haven't committed.

| Exit code | What it means |
|-|-|
| 0 | It was asked to stop, and did so cleanly. |
| 1 | It failed for a reason that isn't below, such as that the address is in use. |
| 2 | An option, `TOKENS` or the catalog is bad, or this build can't keep the saved data. |
| 3 | Another server is using the data folder. |
| 4 | The saved data is damaged. |
| 101 | It hit a bug outside any request. |
| 102 | It ran out of memory. |
| 143 | Stopping it interrupted a write. |

## What to watch out for
- **A last line with no newline is ignored.** If that line is `COMMIT`, nothing is saved, so end every request with a newline and wait for its reply.
- **No scatter is too large for a commit, so check it first.** It's in the reply to `UPLOAD` and in `IMAGES`. A large one means that the reference stars disagree, and the image's magnitudes may all be wrong.
- **Moving, replacing or cutting the data files can hide a confirmed commit.** A running server goes on writing to a folder that was moved, and a file that's cut short can lose its last commit with only a line in the log.
- **If the saved histories don't fit in memory, the server listens but answers nobody.** The same goes for the catalog. Only the log says why, so start it again with more memory.
- **A lone quote in a catalog's cell joins rows up to the next quote, and their stars are dropped with no warning.** Ditto marks in a column of notes do that. To put a quote in a cell, double it and quote the whole cell, as in `"5"" away"`.

## Memory
Set the server's memory with `STET_MEMORY`, as in `STET_MEMORY=2G`. Without that, its limit is the container's, or else all of the machine's memory.

The server keeps room to commit all that it has accepted, one session at a time and in any order. An upload that would take that room gets `ERR down the server is short of memory`. Send it again once others have committed or discarded their images, or give the server more memory.

With 100,000 stars, short names and no histories, about 4 sessions of 100,000 detections fit in 256M, 11 in 512M and 24 in 1G. Long names for stars, students and images take more room, and the longest leave space for under half as many. A saved reading takes 40 to 280 bytes, depending on its names. Allow twice that, since commits copy parts of the histories. Once those take about a third of the memory, a large session only fits by itself.

**Open cursors, or other requests that are running at the same time, can still get a commit refused** with `ERR down`. The session is kept. Have everyone `CLOSE` their cursors or fetch them to the end, and send the commits again, one at a time. If it keeps happening, raise `STET_MEMORY`, but commit first, since a restart ends every session.

## The protocol
A request is a line of words. The reply is `OK …` or `ERR code explanation`, and src/rejection.stet lists the codes. Positions are in degrees, and radii and separations are in arcseconds.

| Request | What it does |
|-|-|
| `LOGIN token` | Begins a session. It has to come first. |
| `STAR id` | Replies with `id ra dec magnitude steady` (or `other`). |
| `CONE ra dec radius` | Opens a cursor of stars, nearest first, each followed by its separation. |
| `UPLOAD image time [radius]` | Takes a line of `ra dec magnitude` for each detection, and then `END`. It matches them within the radius (2 by default), and replies with a summary. Detections are numbered from 1. |
| `IMAGES` | Opens a cursor of the session's summaries. |
| `MATCHES image` | Opens a cursor of the detections that a commit would add. |
| `AMBIGUOUS image` | The same, for those that need a choice. |
| `UNMATCHED image`, `REJECTED image` | The same, for those with no star nearby, and those that were rejected. |
| `CHANGED image [threshold]` | The same, for matches that differ from the catalog by at least that many magnitudes (0.2 by default). |
| `CHOOSE image detection star` | Gives a detection one of its candidates, unless another detection has it. |
| `REJECT image detection` | Leaves a detection out of the calibration and the commit. `CHOOSE` brings it back, and so does `RESTORE` if it had a star. |
| `CURVE star` | Opens a cursor of the star's readings in this session, as `time magnitude image detection matched` (or `chosen`). |
| `VARYING [threshold [length]]` | Opens a cursor of the stars that have a run of at least that length (1 to 1000, and 3 by default), as `id catalog-magnitude readings longest-run brightest median faintest`. The longest run comes first, and ties go by id. |
| `CHOOSEALL star [radius]` | Gives the star to each image's sole contender, as `CHOOSE` would. It counts the images, as `OK chosen=N held=N crowded=N absent=N`. |
| `REJECTALL star` | Rejects all of the star's readings, and replies with `OK rejected=N`. |
| `RESET star` | Puts every detection that has the star as a candidate back as it was uploaded, even one that was given another star. `OK reset=N` counts those that were shown as chosen or rejected. |
| `RESTORE star` | Brings back the rejected detections that had the star when they were rejected, each `matched` or `chosen` as before, and keeps all other choices. It replies with `OK restored=N`. |
| `DISCARD image` | Removes an image from the session. |
| `COMMIT` | Adds the accepted readings of all the session's images to the histories, and empties the session. Undecided detections are counted in the reply, and left out for good. |
| `HISTORY star` | Opens a cursor of `time magnitude student image matched` (or `chosen`), oldest first. |
| `FETCH cursor [rows]` | Replies with `OK rows=N left=M`, and then N rows (up to 100 by default). The cursor closes when none are left. |
| `CLOSE cursor` | Closes a cursor early. |
| `QUIT` | Closes the connection. **What isn't committed is lost whenever a connection ends.** |

An upload whose time is more than 10 minutes after the server's clock gets `ERR bad that time is in the future`. Any past time is accepted, so **a wrong time in the past can't be caught.** Check it before you commit, since a commit can't be taken back.

A detection's row is `number ra dec calibrated-magnitude`, and then `id catalog-magnitude separation` for its star, or for each candidate if it has no star.

A match is *clear* if the detection has just one star within the radius, and no other detection in the image has that star within it. Any other detection with a star nearby is *ambiguous*. The *references* are the clear matches to steady stars, and the image's *offset* is the median of what has to be added to their readings to get the catalog's magnitudes. *Scatter* is their median distance from that. An image with fewer than three references shows `-` for its magnitudes, and has to be discarded before a commit.

You may pick any match radius. But **one that's smaller than the error in your positions can match a detection to the wrong star of a close pair,** with no choice asked.

If a `COMMIT` gets `ERR unsure` or no reply, it's safe to send it again, or to upload again. An image that was saved gets `ERR committed`.

## Working on a whole night
`CURVE`, `VARYING`, `CHOOSEALL`, `REJECTALL`, `RESET` and `RESTORE` cover all the images that are now in the session, and don't affect later uploads. A star that isn't in the catalog gets `ERR missing`, but finding nothing isn't an error.

- A star's *readings* are its matched and chosen detections, oldest first, and then by image name. A curve shows `-` for the magnitude if the image can't be calibrated.
- A *run* is consecutive readings that are all brighter, or all fainter, than the catalog by at least the threshold (0.2 by default). `VARYING` skips uncalibrated images altogether, and neither they nor images that lack the star break a run. A row's count and its last three magnitudes cover all of the star's calibrated readings. Steady stars are listed too.
- An image's *contenders* are its still ambiguous detections that have the star as a candidate. A rejected one doesn't count, so the rival that's left can get the star, even after a `REJECTALL`. With a radius, the separation that's shown must also be at most that. `CHOOSEALL` counts an image as `held` if a detection already has the star. Otherwise it's `chosen` if there's one contender, `crowded` if there are several, and `absent` if there are none. **A sole contender gets the star even if it's nearer to another,** so give a radius if only one of a pair may have been detected.
- `RESTORE` takes back a `REJECT` or a `REJECTALL`, and offsets follow. A detection that was ambiguous or unmatched had no star, so it stays rejected. **At most one detection comes back in each image,** since a star can't have two. None does if another has been given the star since, and if several had it in turn, the one that had it last does. `REJECTED` lists those that are left.

To try these, run the first example again with sample/whole_night.txt in place of sample/night.txt. It uploads three images of mira and the close pair twin-a and twin-b, and only n3 has a detection of twin-b. Here are the rest of its requests, with their replies:

    CURVE mira              OK cursor=1 total=3
    FETCH 1                 OK rows=3 left=0
                            2027-01-06T22:01:00.000Z 13.200 n1 4 matched
                            2027-01-06T22:02:00.000Z 13.500 n2 4 matched
                            2027-01-06T22:03:00.000Z 13.300 n3 4 matched
    VARYING                 OK cursor=2 total=1
    FETCH 2                 OK rows=1 left=0
                            mira 13.000 3 3 13.200 13.300 13.500
    CHOOSEALL twin-b        OK chosen=2 held=0 crowded=1 absent=0
    RESET twin-b            OK reset=2
    CHOOSEALL twin-a 0.8    OK chosen=3 held=0 crowded=0 absent=0
    CHOOSEALL twin-b        OK chosen=1 held=0 crowded=0 absent=2
    REJECTALL ref-1         OK rejected=3
    COMMIT                  ERR uncalibrated n1 has fewer than 3 reference stars
    RESET ref-1             OK reset=3
    COMMIT                  OK images=3 readings=16 undecided=0
    QUIT                    BYE

Each `RESET` undoes a slip. The first `CHOOSEALL` gave twin-a's detections to twin-b, and `REJECTALL` left too few references. `RESTORE ref-1` would have undone the second too. For a twin it's the safer way back from `REJECTALL`, since `RESET` also drops the choices for both twins.

## What's proved
The compiler proves these rules for every input. They're about what the server does with a request once it has been read. Where one says what a request does, it means a request that's accepted.

- **Searches.** The catalog's index finds exactly the stars that a full scan finds, for every catalog and cone.
- **Matches.** A detection's candidates are what a search finds around it, at its upload's radius, and it starts out undecided. Its match is clear exactly when it has one candidate, which no other detection in the image has. Within one image, no star receives two detections, whatever is chosen or rejected.
- **Offsets.** Each clear match to a steady star has exactly one vote on its image's offset unless it's rejected, and nothing else has any. The offset is a median of the votes, so if most of them agree to within a range, it's in that range.
- **Times.** No image enters a session with a time more than 10 minutes ahead of the clock.
- **Choosing.** `CHOOSE` decides only the detection that it names. In each image where no detection has the star, `CHOOSEALL` gives it to the sole contender, if there is one. It changes nothing else, so it never alters a clear match, a choice, a rejection or an offset.
- **Rejecting.** `REJECT` rejects only the detection that it names, and `REJECTALL` rejects exactly those that have the star. Both record the star that a detection had, and rejecting it again changes nothing.
- **Undoing.** `RESET` leaves undecided all the detections that have the star as a candidate. In each image where no detection has the star, `RESTORE` gives it back to the rejected detection that had it last, if there is one. Neither changes any other detection. Straight after a `REJECTALL`, `RESTORE` brings back all of that star's readings, each matched or chosen as before.
- **Other requests.** No other request changes a decision. A refused request leaves the session and the cursors as they were, and no save was confirmed for it. After `ERR unsure`, a commit may have been saved all the same.
- **Curves and runs.** A star's curve has each reading that a successful commit would then add to its history, just once and with the same magnitude and mark, and has no others. The longest run in a list of magnitudes is measured correctly.
- **What a commit adds.** It adds exactly the clear matches that aren't rejected and the chosen detections, each to its own star's history. Each has its measured magnitude plus the offset, and is marked as chosen exactly if it was ambiguous. No earlier reading is altered or removed.
- **How it's saved.** `COMMIT` sends all of the session's images and no others to the *store*, the library that saves the histories. They go as one change, under the name of the student who logged in. The commit is confirmed, and the session is emptied, exactly when the store confirms that change. The histories refuse it exactly when an image would be added twice, or the student would have over 2,000,000 readings.
- **Privacy.** No request but `COMMIT` writes to the store. A request uses no file and no connection. The only other state that requests share is the count of the memory that's kept for commits, which holds only sizes. An upload also asks how full memory is.

The proofs trust the libraries for the store and for tasks, and don't cover a panic or running out of memory or time. One more rule is checked at run time, on every change: readings are only ever added along with a new image.

## What's only tested
Everything else is only tested, in part by sending the same random requests to the server and to a separately written model of it.

- **No reply is proved.** That goes for the rows, their order and the counts, for cursors, and for whether a valid request is accepted. So although a search, a curve and a longest run are proved right, it's only tested that `CONE`, `CURVE` and `VARYING` show the ones that you asked for, and that `HISTORY` shows what was saved.
- **Angles.** The index and the full scan measure distance in the same way. It's only tested that this gives the true angle on the sky, including at the poles, where right ascension wraps around and at the edge of any radius.
- **Brightness.** Tests alone cover scatter, which stars are listed as changed, how `VARYING` gathers magnitudes and picks its stars, and what a curve shows for an image that can't be calibrated.
- **Input.** They also cover reading the catalog, the tokens, the requests and the clock, as well as the timeouts, a session's quotas and how long the largest requests take.
- **Crashes.** It's only tested that the store saves a change whole or not at all, that it keeps it through a crash or a power loss, and whether a failed commit gets `ERR down` or `ERR unsure`.
- **Privacy of replies.** It's only tested that what you're sent doesn't depend on another connection's uncommitted work. Those tests don't cover how long a reply takes, or a server that's short of memory.
- **Memory.** The room that's kept for commits is an estimate from measurements, which is tested by filling the server and then committing everything. No test runs out of memory once a commit has begun to be written.
