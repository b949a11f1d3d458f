# pathexpr

Compiles path expressions into counters and queues, and holds threads at each step until it's permitted.
