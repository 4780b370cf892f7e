// The sources that several of these tests share.

// It takes r2 cycles of work, leaves r3 in word 8, and counts the cores in word 64.
pub const safe = "param r2, 1\nparam r3, 0\nwork r2\nstore r3, [8]\nset r1, 1\nxadd r1, [64]\nhalt"

// It counts the cores in word 64 too, but loses updates when there are several.
pub const racy = "load r1, [64]\nwork 10\nadd r1, r1, 1\nstore r1, [64]\nhalt"

// It adds r1 to word 64. A higher core gets to the counter sooner.
pub const adder =
  "param r1, 1\ncore r2\nset r3, 5\nsub r3, r3, r2\nwork r3\nxadd r1, [64]\nload r4, [65]\nhalt"

// It adds 1 to word 64 in a transaction, and retries until that commits.
pub const retrier = "try: begin r5, try\nload r1, [64]\nwork 20\nadd r1, r1, 1\nstore r1, [64]\ncommit\nload r2, [8]\nhalt"

// Core 0 writes word 64 in a transaction, and the others watch it.
pub const shop = """
  param r15, 64 ; the word to watch
  core r0
  jne r0, 0, watch
  begin r5, done
  set r1, 7
  store r1, [64]
  work 50
  peek r2, [64]
  commit
  done: halt
  watch: pause 10
  peek r3, [r15]
  pause 100
  peek r4, [r15]
  halt
  """

// The same as shop, but the transaction aborts.
pub const undo = """
  core r0
  jne r0, 0, watch
  set r1, 3
  store r1, [64]
  begin r5, done
  set r1, 7
  store r1, [64]
  work 30
  store r1, [65]
  abort 2
  done: halt
  watch: pause 50
  peek r3, [64]
  pause 100
  peek r4, [64]
  halt
  """

// Core 0 aborts and begins again, by when core 1 has begun. Both write one line.
pub const second_attempt = """
  param r9, 0 ; 1 gives up before the second attempt
  core r0
  jne r0, 0, rival
  begin r5, again
  abort 7
  again: jeq r9, 0, retry
  giveup
  retry: begin r6, done
  set r1, 1
  work 50
  store r1, [64]
  commit
  done: halt
  rival: work 10
  begin r6, done
  set r1, 2
  store r1, [65]
  work 200
  commit
  halt
  """

// Core 0 peeks at a line that core 1's younger transaction has written, and stays open.
pub const peeked_writer = """
  core r0
  jne r0, 0, writer
  begin r5, done
  work 100
  peek r1, [8]
  work 500
  commit
  done: halt
  writer: set r1, 7
  again: begin r5, again
  store r1, [16]
  store r1, [9]
  store r1, [8]
  work 200
  commit
  halt
  """

// Cores 0 and 1 overflow tables of one entry, and core 3's plain access aborts core 2.
pub const three_causes = """
  param r8, 1 ; 0 makes it fault
  core r0
  div r0, r0, r8
  set r1, 5
  jeq r0, 3, plain
  begin r5, done
  set r1, 9 ; Each abort undoes this.
  jeq r0, 1, writes
  jeq r0, 2, victim
  load r2, [0]
  load r2, [300]
  writes: store r1, [16]
  store r1, [17]
  victim: store r1, [40]
  work 500
  commit
  done: halt
  plain: work 100
  set r2, 6
  cas r3, r2, [41]
  swap r1, [41]
  halt
  """
