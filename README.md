# Two Arm Robot Cell

A TCP server that plays two flat, two-jointed robot arms over one table.
