# Mail was stranded beside a free slot, since only a message with a guess could start a swap.
relay n9 slots 2
relay n1 slots 2
relay n2 slots 2
relay n0 slots 2
relay n3 slots 2
relay n8 slots 2
relay n6 slots 2
relay n4 slots 2
relay n7 slots 2
relay n5 slots 2
contact n0 n1 at 42s for 1s every 48s until 100d
contact n1 n2 at 53s for 1s every 43s until 100d
contact n2 n3 at 47s for 2s every 55s until 100d
contact n3 n4 at 8s for 2s every 18s until 100d
contact n4 n5 at 18s for 2s every 59s until 100d
contact n5 n6 at 16s for 2s every 60s until 100d
contact n6 n7 at 19s for 2s every 29s until 100d
contact n7 n8 at 44s for 3s every 56s until 100d
contact n8 n9 at 46s for 2s every 57s until 100d
contact n9 n0 at 31s for 2s every 35s until 100d
contact n6 n4 at 52s for 3s every 5s until 100d
crash n4 at 0s for 200d
crash n3 at 0s for 200d
message n9 n6 at 500s: hello
message n5 n6 at 177s: hello
message n7 n0 at 524s: hello
message n6 n7 at 214s: hello
message n6 n8 at 558s: hello
message n9 n1 at 389s: hello
message n6 n9 at 386s: hello
message n2 n5 at 473s: hello
message n1 n9 at 88s: hello
message n7 n2 at 288s: hello
message n6 n1 at 575s: hello
message n0 n6 at 442s: hello
message n6 n0 at 429s: hello
message n6 n7 at 26s: hello
message n1 n5 at 557s: hello
message n7 n5 at 123s: hello
message n7 n0 at 492s: hello
message n9 n6 at 86s: hello
message n7 n2 at 563s: hello
message n0 n9 at 319s: hello
message n9 n8 at 245s: hello
message n1 n2 at 533s: hello
message n6 n7 at 392s: hello
message n5 n6 at 423s: hello
message n2 n0 at 582s: hello
