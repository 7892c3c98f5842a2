UPLOAD n1 2027-01-06T22:01:00Z
359.99 10 8
0.01 10 9
0 10.02 10
0 10 11.2
0.03 10.0301 9.5
END
UPLOAD n2 2027-01-06T22:02:00Z
359.99 10 8
0.01 10 9
0 10.02 10
0 10 11.5
0.03 10.0302 9.6
END
UPLOAD n3 2027-01-06T22:03:00Z
359.99 10 8
0.01 10 9
0 10.02 10
0 10 11.3
0.03 10.0301 9.5
0.03 10.0304 10.2
END
CURVE mira
FETCH 1
VARYING
FETCH 2
CHOOSEALL twin-b
RESET twin-b
CHOOSEALL twin-a 0.8
CHOOSEALL twin-b
REJECTALL ref-1
COMMIT
RESET ref-1
COMMIT
QUIT
