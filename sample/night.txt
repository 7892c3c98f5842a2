UPLOAD m1 2027-01-06T22:15:00Z
359.9901 10 8.01
0.01 10.0001 9
0 10.02 9.98
359.9999 10 9.5
0.03 10.0302 10.2
0.05 10.05 13
END
AMBIGUOUS m1
FETCH 1
CHOOSE m1 5 twin-b
CHANGED m1
FETCH 2
COMMIT
HISTORY mira
FETCH 3
QUIT
