# The page that's used without --page. A pond blocks the straight way from each star to the next.
star    0  150 15
star  250  200 15
star  300 -150 15
star -100 -200 15
star -300  100 15

pond  120  170 45
pond  290   20 55
pond  100 -170 60
pond -200  -50 65
