date 2027-01-09 call 2

# Mohan Lal has backed out, and the mill has phoned with another load.
refused PB11AB1004
again S1
load S2 open 9t 60km state to Moga
