Moves
   0:30  move 1   lacemaker enters case
   0:30  move 2   case enters truck
   0:30  move 3   anna enters truck
   0:30  move 4   truck leaves louvre
   4:30  move 5   truck enters calais
   5:00  move 6   truck enters ferry
   5:00  move 7   ferry leaves calais
   6:30  move 8   ferry enters dover
   6:30  move 9   truck leaves ferry
   6:30  move 10  truck leaves dover
   8:30  move 11  truck enters national-gallery
   8:30  move 12  case leaves truck
   8:30  move 13  anna leaves truck
  32:30  move 14  anna opens case

Custody of lacemaker
   0:00  start    in louvre
   0:30  move 1   in case in louvre
   0:30  move 2   in case in truck in louvre
   0:30  move 4   in case in truck
   4:30  move 5   in case in truck in calais
   5:00  move 6   in case in truck in ferry in calais
   5:00  move 7   in case in truck in ferry
   6:30  move 8   in case in truck in ferry in dover
   6:30  move 9   in case in truck in dover
   6:30  move 10  in case in truck
   8:30  move 11  in case in truck in national-gallery
   8:30  move 12  in case in national-gallery
  32:30  move 14  in national-gallery

14 moves, ending at 32:30: no breaches, nobody left waiting.
