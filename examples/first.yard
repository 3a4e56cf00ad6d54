# Four hives in a row, on a radio that loses some messages.
hives 40 42 47 51
network loss 30%
settle 1h
read 1

# The last scale's battery dies, and the others drop its hive.
crash 4
wait 10m
show
settle 3h
read 1
