# Two parties are underground for a day. The survey party is at the far end, and the rigging party
# works near the entrance in the morning and then moves down.
surface top      slots 8
relay   entrance slots 4
relay   pitch    slots 3
relay   sump     slots 3
party   rigging  slots 4
party   survey   slots 4

contact top      entrance at 0s  for 10s every 20m until 1d
contact entrance pitch    at 5m  for 6s  every 30m until 1d
contact pitch    sump     at 15m for 4s  every 1h  until 1d
contact sump     survey   at 2h  for 8s  every 2h  until 16h
contact entrance rigging  at 1h  for 8s  every 1h  until 6h
contact sump     rigging  at 9h  for 8s  every 1h  until 20h

message survey  top     at 1h50m: At camp two, all well
message rigging top     at 2h10m: Second pitch is rigged
message top     survey  at 3h urgent: Heavy rain, stay above the streamway
message top     rigging at 6h30m: Supper is at eight
message survey  rigging at 7h: Bring 40 m of rope
message survey  top     at 17h: Heading out tomorrow

loss 20%
delays 10% up to 2m
repeats 5% up to 30m
cuts 25%
crashes 2% up to 20m
crash pitch at 3h for 90m
