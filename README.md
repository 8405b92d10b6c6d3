# What the Machine Awaits

A monitor that learns the usual order of an automatic machine's switches and, when it stops, names the signal that should have come next.
