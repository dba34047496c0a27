Due       Left      Runway  Tailwind  Flight
23:05:00  23:05:00  09        0.0 kt  jet to the capital
23:05:00  23:06:30  09        0.0 kt  jet to the coast
23:40:00  23:40:00  09        0.0 kt  turboprop to the islands
00:20:00  00:20:00  09        4.0 kt  freighter to the capital
01:15:00  01:15:00  27        0.0 kt  freighter to the coast
01:15:00  01:17:30  27        0.0 kt  jet to the capital
02:10:00  02:10:00  20        0.0 kt  turboprop to the coast
02:45:00  02:45:00  27        0.0 kt  freighter to the capital
04:20:00  04:20:00  27        0.0 kt  freighter to the coast
05:28:00  05:28:00  27        0.0 kt  jet to the capital
03:30:00  05:33:00  09        3.5 kt  turboprop to the islands
06:00:00  06:00:00  09        3.5 kt  jet to the coast
06:00:00  06:01:30  09        3.5 kt  jet to the capital
06:00:00  06:03:00  09        3.5 kt  turboprop to the coast
06:35:00  06:35:00  09        3.5 kt  jet to the islands
06:58:00  06:58:00  09        3.5 kt  freighter to the coast
06:59:00  still on the ground         jet to the capital

Neighborhood  Events   Loud   Peak  Worst average  Longest quiet
Old Town           5  330 s  84 dB          54 dB  2h16 from 23:00:00
Weavers Hill       3   78 s  74 dB          43 dB  2h42 from 02:48:09
Southgate          1   26 s  70 dB          40 dB  4h48 from 02:11:40
Marsh End          5   62 s  63 dB          39 dB  6h52 from 23:09:10
Northfield         0    0 s  49 dB          35 dB  8h00 from 23:00:00

Complaints
01:15:00  4 Bell Lane
          loud for 49 s from 01:16:19, up to 84 dB
          loud for 34 s from 01:18:53, up to 72 dB
          awake for 788 s from 01:16:19, up to 69 dB indoors
            154 s for flight 4, the freighter to the coast due at 01:15:00
            634 s for flight 5, the jet to the capital due at 01:15:00
02:50:00  19 Loom Street
          loud for 45 s from 02:47:25, up to 73 dB
          awake for 645 s from 02:47:25, up to 58 dB indoors
            645 s for flight 7, the freighter to the capital due at 02:45:00
03:45:00  2 Orchard Way
          no departure was loud there at about that time
          no departure woke that home at about that time

Loud events, over 32 km from west to east (# is ten or more)
....11111111................................1111111..............
.....11111111..............................11111111..............
......111111111............................11111111..............
.......111111111...........................11133111..............
........111111111..........................11333111..............
.........111333111........................111333311..............
..........1113333111......................213333311..............
...........1113333353333333555555555552232244433311..............
............113355555555577#############777777553211.............
.............1333555555557####################87741111111........
............222223335555577#############777775555433.............
...........2222222222353333556666555552222221113222222...........
...........222222224........1111....................222..........
...........22222222.........111..................................
...........22222222.........111..................................
...........22222222.........111..................................
...........2222222...........11..................................
..........22222222...........11..................................

Worst flights, on a night that woke 6020 residents
Due       Wakings  Lost sleep  Flight
02:45:00     5000       899 h  7, freighter to the capital
05:28:00     4300       751 h  10, jet to the capital
04:20:00     3600       647 h  9, freighter to the coast
01:15:00     3600       155 h  4, freighter to the coast
02:10:00      900       156 h  6, turboprop to the coast
