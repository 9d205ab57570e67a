# Interrupt Latency Auditor

An HTTP service that finds the worst latency of each interrupt line in a board's trace.
