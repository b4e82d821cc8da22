# The truck can't get into the store, so the case crosses the yard. Then nobody lets Anna aboard.

condition climate

site depot
  release truck

site store in depot
  provides climate
  release case
  release anna

vehicle truck in depot
  provides climate
  admit case
  wait 10m
  leave depot

crate case in store
  leave store
  enter truck

artwork lacemaker in case
  needs climate
  needs anna within 3 walls

person anna in store
  leave store
  enter truck
