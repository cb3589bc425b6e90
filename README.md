# Chains of Introductions

An HTTP service where a founder's supporters claim introductions one hop at a time.
