# Each model's kind, and its limit in flights at each rating.
model JET     aircraft
model FAN     engine
model CORE    assembly
model DISK    part  24k=20000 27k=15000
model DISK-B  part  24k=25000 27k=18000
model SHAFT   part  24k=30000 27k=24000
model LEG     part  paved=60000 gravel=40000

2015-01-01 N100 made as JET
2015-01-01 L-1  made as LEG
2015-01-01 E-1  made as FAN
2015-01-01 C-1  made as CORE
2015-01-01 D-1  made as DISK
2015-01-01 S-1  made as SHAFT
2015-01-01 D-1  installed in C-1
2015-01-01 C-1  installed in E-1
2015-01-01 S-1  installed in E-1
2015-01-01 E-1  rated 24k
2015-01-01 E-1  installed in N100
2015-01-01 L-1  installed in N100
2015-01-01..2019-01-01 N100 flew paved=5000

# A shop visit, after which the engine runs at a higher thrust.
2019-01-01 E-1 removed from N100
2019-01-01..2019-04-01 E-1  stored
2019-01-01..2019-04-01 N100 stored
2019-02-01 E-1 overhauled
2019-02-01 D-1 modified to DISK-B
2019-03-01 E-1 rated 27k
2019-04-01 E-1 installed in N100
2019-04-01..2024-01-01 N100 flew paved=5000 gravel=1000

# A used spare, with no paperwork for half of 2021.
2018-06-01 D-2 made as DISK
2018-06-01..2021-01-01 D-2 flew 24k=2000 27k=1000
2021-07-01..2024-01-01 D-2 stored
