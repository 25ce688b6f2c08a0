# Spare copies on a way round were handed back and forth, since a climb didn't count as a turn.
relay n5 slots 13
relay n3 slots 13
relay n0 slots 13
relay n6 slots 13
relay n4 slots 13
relay n1 slots 13
relay n2 slots 13
relay n7 slots 13
contact n0 n1 at 39s for 1s every 23s until 100d
contact n1 n2 at 53s for 3s every 25s until 100d
contact n2 n3 at 59s for 1s every 37s until 100d
contact n3 n4 at 42s for 2s every 48s until 100d
contact n4 n5 at 23s for 2s every 37s until 100d
contact n5 n6 at 25s for 2s every 5s until 100d
contact n6 n7 at 40s for 3s every 51s until 100d
contact n7 n0 at 32s for 2s every 37s until 100d
contact n7 n5 at 48s for 2s every 29s until 100d
contact n5 n4 at 21s for 2s every 12s until 100d
crash n4 at 0s for 200d
message n3 n1 at 185s: hello
message n0 n3 at 421s: hello
message n1 n7 at 361s: hello
message n1 n5 at 105s: hello
message n3 n6 at 172s: hello
message n7 n5 at 575s: hello
message n3 n6 at 465s: hello
message n6 n3 at 391s: hello
message n1 n7 at 26s: hello
loss 43%
delays 27% up to 164s
repeats 43% up to 2088s
cuts 22%
crashes 3% up to 99s
