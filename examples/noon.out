Turn list of 2027-01-09, call 2
Rules: short-km 100, short-trips 2, refusals 3

Outcomes and reports
  PB11AB1004  refused its allotment: refusal 1 of 3, keeps its place

Allotments
  S1  15t to Indore, 980km  PB11AB1005  Ravi Yadav
  S2  9t to Moga, 60km      PB11AB1001  Gurdev Singh

Passed over for S1
  PB11AB1001  declined the load
  PB11AB1002  carries 9t, load is 15t
  PB11AB1003  body is tanker, load needs open or container
  PB11AB1004  declined the load

Waiting, in order
  1  PB11AB1002  Harjit Kaur  open 9t state        1 short trip
  2  PB11AB1003  Imran Khan   tanker 20t national
  3  PB11AB1004  Mohan Lal    open 16t national    1 refusal

Allotted
  PB11AB1001  Gurdev Singh  S2 of 2027-01-09  9t to Moga, 60km      keeps its place
  PB11AB1005  Ravi Yadav    S1 of 2027-01-09  15t to Indore, 980km  uses its turn
