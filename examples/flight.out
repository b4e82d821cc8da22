Moves
   1:00  move 1  case leaves terminal
   1:10  move 2  case enters plane
   9:10  move 3  case leaves plane
  12:20  move 4  case enters truck

Custody of lacemaker
   0:00  start   in case in terminal
   1:00  move 1  in case
   1:10  move 2  in case in plane
   9:10  move 3  in case
  12:20  move 4  in case in truck

Allowed lapses
  lacemaker needs climate except 15m at a time and 1h in all (line 30)
    12:10  hold    broken when case runs out of climate
    12:20  move 4  restored when case enters truck, 10m later (10m in all, allowed)

4 moves, ending at 12:20: no breaches, nobody left waiting.
