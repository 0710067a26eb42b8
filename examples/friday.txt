date 2027-01-08

# The first sheet lists the trucks in the order of the union's present line.
join PB11AB1001 open 16t national Gurdev Singh
join PB11AB1002 open 9t state Harjit Kaur
join PB11AB1003 tanker 20t national Imran Khan
join PB11AB1004 open 16t national Mohan Lal
join PB11AB1005 open 18t national Ravi Yadav

load F1 open 14t 310km national to Delhi
load F2 open 8t 45km state to Khanna
