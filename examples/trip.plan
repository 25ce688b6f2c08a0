surface top  slots 8    # A node is a surface, a relay or a party.
relay   sump slots 3    # Its store holds this many messages.
party   deep slots 4

contact deep sump at 1h for 10s every 1h until 2h
contact sump top at 1h30m for 1s

message deep top at 10m: At camp
message deep top at 20m urgent: Water rising
