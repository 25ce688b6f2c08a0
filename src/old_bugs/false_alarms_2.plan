# With no patience, each lost offer turned a copy back, and spare copies circled for over a day.
party n0 slots 3
party n1 slots 3
relay n2 slots 2
relay n3 slots 3
relay n4 slots 2
relay n5 slots 3
relay n6 slots 3
surface n7 slots 3
contact n1 n0 at 31s for 3s every 58s until 100d
contact n2 n0 at 7s for 2s every 22s until 100d
contact n3 n1 at 20s for 2s every 56s until 100d
contact n4 n3 at 19s for 3s every 14s until 100d
contact n5 n2 at 30s for 1s every 51s until 100d
contact n6 n0 at 50s for 1s every 15s until 100d
contact n7 n2 at 51s for 1s every 55s until 100d
contact n4 n7 at 4s for 1s every 35s until 100d
contact n6 n2 at 44s for 2s every 23s until 100d
contact n4 n1 at 56s for 1s every 14s until 100d
contact n7 n2 at 18s for 1s every 12s until 100d
contact n4 n7 at 4s for 2s every 8s until 100d
contact n7 n5 at 48s for 3s every 36s until 100d
message n1 n2 at 55s urgent: number 1
message n7 n0 at 49s urgent: number 2
message n3 n6 at 52s: number 3
message n0 n4 at 60s: number 4
message n2 n1 at 33s urgent: number 5
message n2 n6 at 37s urgent: number 6
message n5 n2 at 38s: number 7
message n7 n0 at 76s urgent: number 8
message n4 n3 at 82s: number 9
message n5 n7 at 44s urgent: number 10
message n7 n3 at 6s: number 11
loss 42%
delays 41% up to 282s
repeats 37% up to 1246s
cuts 40%
crashes 7% up to 43s
