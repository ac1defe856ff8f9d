# Blocks Still Curing

An HTTP service on Postgres that releases concrete blocks for sale as they cure and pass strength tests.
