# Freight lane transit times

An HTTP service that estimates door-to-door shipping times from carriers' milestones, including
the shipments that are still underway.
