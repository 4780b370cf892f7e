# htm

Emulates a multiprocessor with hardware transactions, to show when optimistic updates to popular
counters beat taking a lock.
