# Wedding Album Remakes

A photography studio's HTTP service, on Postgres. It compares what a couple approved, what the lab was sent and what arrived, and decides what to remake and who pays.
