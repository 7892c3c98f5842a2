# starmatch

A sky catalog server for an astronomy class, with a line-based protocol over TCP.
