# Notes

## Open questions about the spec
- **May a chosen match help to calibrate?** "Never used for calibration or committed without a student's choice" can be read both ways. We took the stricter one: a choice lets an ambiguous detection be committed, but it never becomes a reference.
- **What is ambiguous?** We say a detection with several stars within the match radius, or one whose only star is also within the radius of another detection in that image. Being much the nearest doesn't settle it.
- **Does a session outlive its connection?** We say no. Like a database transaction, it's dropped if the connection ends before a commit.
- **Should undecided detections hold up a commit?** We say no. They're left out and counted in the reply, and can't be added to that image later.
- **Changed since when?** We compare with the catalog's magnitude, and not with the class's history. There's one brightness scale, with no filters or colors.

## Rules that must always hold
1. A search finds the same stars as a full scan, even at the poles and where right ascension wraps around.
2. Within one image, no star receives two detections.
3. An ambiguous detection is never committed unless I chose its star.
4. Only clear matches to steady stars set my image's brightness offset, and a minority of bad ones can't drag it away from the rest.
5. Nobody else sees my detections until I commit them.
6. A commit adds all of my accepted readings or none, and never adds an image twice. Once it's confirmed, they're never lost or changed.
