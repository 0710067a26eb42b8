Turn list of 2027-01-09
Rules: short-km 100, short-trips 2, refusals 3

Outcomes and reports
  PB11AB1001  canceled by the shipper: returns to its place
  PB11AB1002  departed with its load
  PB11AB1002  back from short trip 1 of this turn: keeps its place

Allotments
  S1  15t to Indore, 980km  PB11AB1004  Mohan Lal

Passed over for S1
  PB11AB1001  declined the load
  PB11AB1002  carries 9t, load is 15t
  PB11AB1003  body is tanker, load needs open or container

Refusals counted
  PB11AB1001  declined in its turn and took no load: refusal 1 of 3, keeps its place

Waiting, in order
  1  PB11AB1001  Gurdev Singh  open 16t national    1 refusal
  2  PB11AB1002  Harjit Kaur   open 9t state        1 short trip
  3  PB11AB1003  Imran Khan    tanker 20t national
  4  PB11AB1005  Ravi Yadav    open 18t national

Allotted
  PB11AB1004  Mohan Lal  S1 of 2027-01-09  15t to Indore, 980km  uses its turn
