date 2027-01-09

canceled PB11AB1001
departed PB11AB1002
back PB11AB1002

load S1 open/container 15t 980km national to Indore
declines PB11AB1001 S1
