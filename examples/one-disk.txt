model JET  aircraft
model FAN  engine
model DISK part low=20000 high=10000

2020-01-01 N1 made as JET
2020-01-01 E1 made as FAN
2020-01-01 D1 made as DISK
2020-01-01 D1 installed in E1
2020-01-01 E1 installed in N1

2020-01-01 E1 rated low
2020-01-01..2022-01-01 N1 flew low=4000
2022-01-01 E1 rated high
2022-01-01..2024-01-01 N1 flew high=3000
