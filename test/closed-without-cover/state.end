
393524416 5169 19 2 4141
