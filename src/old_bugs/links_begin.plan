# If the order of depth changed as the last link opened, at 55s, it would catch the stores full.
surface n0 slots 3
relay n1 slots 2
relay n2 slots 2
relay n3 slots 2
party n4 slots 2
relay n5 slots 3
surface n6 slots 2
surface n7 slots 3
contact n1 n0 at 39s for 3s every 16s until 100d
contact n2 n1 at 55s for 1s every 22s until 100d
contact n3 n1 at 14s for 3s every 31s until 100d
contact n4 n3 at 31s for 3s every 46s until 100d
contact n5 n2 at 35s for 1s every 7s until 100d
contact n6 n2 at 9s for 2s every 22s until 100d
contact n7 n3 at 19s for 1s every 46s until 100d
contact n3 n4 at 8s for 3s every 16s until 100d
contact n3 n1 at 58s for 2s every 53s until 100d
contact n7 n0 at 26s for 1s every 16s until 100d
message n4 n2 at 76s: number 1
message n6 n4 at 55s urgent: number 2
message n0 n3 at 11s: number 3
message n7 n4 at 3s: number 4
message n6 n7 at 5s urgent: number 5
message n5 n0 at 33s: number 6
message n5 n3 at 62s: number 7
message n5 n0 at 87s: number 8
message n4 n3 at 82s urgent: number 9
message n5 n2 at 78s urgent: number 10
message n0 n5 at 52s: number 11
message n1 n6 at 58s: number 12
message n5 n3 at 74s: number 13
message n3 n1 at 43s urgent: number 14
message n2 n6 at 94s: number 15
message n3 n6 at 13s urgent: number 16
message n1 n2 at 13s: number 17
message n0 n6 at 58s urgent: number 18
message n6 n4 at 66s urgent: number 19
message n0 n2 at 56s: number 20
message n5 n7 at 6s urgent: number 21
message n3 n7 at 34s: number 22
message n0 n7 at 71s: number 23
message n5 n6 at 91s: number 24
message n4 n3 at 29s urgent: number 25
message n2 n4 at 23s: number 26
message n5 n4 at 8s: number 27
message n2 n3 at 15s: number 28
message n6 n7 at 86s: number 29
loss 47%
delays 14% up to 52s
repeats 11% up to 2581s
cuts 20%
crashes 15% up to 16s
