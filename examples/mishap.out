Moves
  0:00  move 1  case leaves store
  0:00  move 2  case enters truck
  0:00  move 3  anna leaves store
  0:10  move 4  truck leaves depot

Custody of lacemaker
  0:00  start   in case in store in depot
  0:00  move 1  in case in depot
  0:00  move 2  in case in truck in depot
  0:10  move 4  in case in truck

Broken conditions
  lacemaker needs climate (line 24)
    0:00  move 1  broken when case leaves store
    0:00  move 2  restored when case enters truck, a moment later
  lacemaker needs anna within 3 walls (line 25)
    0:10  move 4  broken when truck leaves depot, and never restored

Left waiting
  anna is stuck at `enter truck` (line 29)
    out of reach: anna is in depot, and truck is outside

4 moves, ending at 0:10: 2 breaches, 1 left waiting.
