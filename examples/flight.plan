# The Lacemaker flies to New York. Its case keeps the climate on the apron and for most of customs.

condition climate

site terminal
  provides climate
  release case

vehicle plane
  provides climate
  admit case
  wait 8h
  release case

vehicle truck
  provides climate
  admit case

crate case in terminal
  holds climate for 3h
  wait 1h
  leave terminal
  wait 10m  # On the apron.
  enter plane
  leave plane
  wait 3h 10m  # In customs.
  enter truck

artwork lacemaker in case
  needs climate except 15m at a time and 1h in all
