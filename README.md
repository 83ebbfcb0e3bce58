# Burstable Cable Capacity

An HTTP service that bills undersea cable customers on their near-peak traffic.
