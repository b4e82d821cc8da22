# The Lacemaker goes from Paris to London, by road and by sea, with Anna as its courier.

condition climate
condition vibration

site louvre
  provides climate
  release truck

site calais
  admit truck
  release ferry

site dover
  admit ferry
  release truck

site national-gallery
  provides climate
  admit truck

vehicle ferry in calais
  provides vibration
  wait 5h
  admit truck
  leave calais
  wait 90m
  enter dover
  release truck

vehicle truck in louvre
  provides climate
  provides vibration
  admit case
  admit anna
  leave louvre
  wait 4h
  enter calais
  enter ferry
  leave ferry
  leave dover
  wait 2h
  enter national-gallery
  release case
  release anna

crate case in louvre
  blocks vibration
  admit lacemaker
  enter truck
  leave truck
  yield to anna

artwork lacemaker in louvre
  needs climate
  avoids vibration
  needs anna within 2 walls
  wait 30m
  enter case

person anna in louvre
  enter truck
  leave truck
  wait 1d  # The case has to get used to the room before it's opened.
  open case
