# With no patience, each lost offer turned a copy back, and spare copies circled for over a day.
surface n0 slots 3
relay n1 slots 2
surface n2 slots 3
surface n3 slots 2
relay n4 slots 3
surface n5 slots 2
relay n6 slots 2
relay n7 slots 3
contact n1 n0 at 32s for 1s every 52s until 100d
contact n2 n0 at 7s for 1s every 15s until 100d
contact n3 n2 at 10s for 3s every 25s until 100d
contact n4 n3 at 47s for 1s every 22s until 100d
contact n5 n4 at 25s for 3s every 54s until 100d
contact n6 n1 at 57s for 3s every 48s until 100d
contact n7 n5 at 12s for 3s every 18s until 100d
contact n6 n5 at 13s for 2s every 40s until 100d
contact n0 n4 at 3s for 1s every 45s until 100d
contact n1 n5 at 59s for 2s every 56s until 100d
message n3 n0 at 88s urgent: number 1
message n7 n4 at 22s: number 2
message n3 n0 at 55s: number 3
message n5 n3 at 7s urgent: number 4
message n4 n3 at 90s: number 5
message n4 n2 at 45s: number 6
message n0 n1 at 63s: number 7
message n2 n1 at 94s: number 8
message n3 n7 at 25s: number 9
message n0 n6 at 6s: number 10
message n6 n4 at 92s urgent: number 11
loss 26%
delays 49% up to 143s
repeats 39% up to 2440s
cuts 34%
crashes 4% up to 3s
