# Twelve hives in three rows of four, on a poor radio.
hives 41.2 38.0 45.5 36.8
hives 52.3 40.1 33.7 47.9
hives 44.4 39.6 50.0 35.5
layout grid 4
seed 7

network loss 30% repeat 20% delay 5m
settle 6h

# Honey is taken from one hive, and another is carried off to an orchard.
weigh 5 31.0
remove 11
wait 1h
show
settle 6h

# Two flat batteries cut off the corner.
crash 2
crash 5
settle 6h

# Everything is put right, and the hive comes back heavier.
restart 2
restart 5
weigh 11 58.2
return 11
settle 6h
wait 1d
check
read 9
