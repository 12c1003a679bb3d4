# A slow read sees Ann's file before she joins, and the room's file after.
start r read user:ann room:general
step r
join ann general
step r

# It needs her join from her own file, but that is superseded and removed before round 2.
leave ann general, join bob general
cleanup
finish r
