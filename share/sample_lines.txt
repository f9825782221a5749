# Edge and web
6.2 GB   INFO edge GET /healthz 200 1ms from 10.2.0.14
5.9 GB   INFO edge GET /healthz 200 3ms from 10.2.7.201
3.4 GB   INFO edge GET /products/88213 200 41ms trace=4bf92f3577b34da6
3.1 GB   INFO edge GET /products/1207 304 9ms trace=a3ce929d0e0e4736
2.8 GB   DEBUG edge TLS handshake with 203.0.113.9:51442 took 12ms
900 MB   WARN edge rate limit hit for tenant=acme at 1,200 req/s
350 MB   WARN edge rate limit hit for tenant=globex at 950 req/s
420 MB   ERROR edge upstream checkout-7d9f8b6c5-xkqzp timed out after 30s

# Checkout and payments
4.6 GB   DEBUG checkout cart 550e8400-e29b-41d4-a716-446655440000 recalculated with 3 items
1.5 GB   INFO payments charge ch_3Nq81x captured for order 771204
700 MB   INFO payments charge ch_9Lm20k captured for order 771388
1.1 GB   INFO payments webhook evt_1Qa7 delivered on attempt 1
640 MB   WARN payments card declined for order 771251 with code 51
180 MB   ERROR payments ledger mismatch of 0.01 in batch 2027-01-04

# Search
4.4 GB   DEBUG search cache miss for key q:9f2c41d7 on shard 12
3.9 GB   DEBUG search cache miss for key q:07be55a1 on shard 3
2.1 GB   INFO search reindexed 5,000 documents in 8.2s
760 MB   WARN search slow query took 2,314ms and scanned 1,804,220 rows

# Sign-in and audit
1.9 GB   INFO auth token refreshed for session=9c1185a5c5e9fc54
820 MB   AUDIT auth sign-in by user=mlopez from 198.51.100.23
480 MB   AUDIT auth sign-in by user=jchen from 192.0.2.77
310 MB   WARN auth wrong password for dana@example.com on attempt 4

# Platform
3.7 GB   DEBUG kafka heartbeat from consumer-14 at offset 99120453
1.6 GB   INFO jvm GC pause of 18ms freed 412M
240 MB   ERROR kubelet worker-5c7b9d4f8-m2wzt was killed for using 2.1Gi
