; A shopping festival, in which each order is a transaction. One that keeps failing takes a lock.

lock = 0
counters = 1024                 ; Each item's count of sales has a line of its own, from here on.
item_words = 8
items = 4096
browsing = 100                  ; cycles between one order and the next

        param r15, 1000         ; orders for each core to place
        param r14, 90           ; percent of them that are for the popular items
        param r13, 4            ; how many items are popular, from 1 to 4096
        param r12, 50           ; cycles to check an order, between reading and writing its counter
        param r11, 8            ; attempts before it falls back on the lock

        core r1                 ; r1 counts from a different place on each core, to make random numbers
        mix r1, r1

order:  jeq r15, 0, finish
        sub r15, r15, 1
        work browsing
        add r1, r1, 1           ; Pick an item, and put its counter's address in r2.
        mix r2, r1
        rem r3, r2, 100
        shr r2, r2, 8
        jge r3, r14, chosen
        rem r2, r2, r13
chosen: rem r2, r2, items
        mul r2, r2, item_words
        add r2, r2, counters
        set r6, 0               ; attempts so far

try:    jge r6, r11, fall_back
        add r6, r6, 1
wait:   load r4, [lock]         ; While the lock is held, an attempt would only be wasted.
        jeq r4, 0, start
        pause 10
        jump wait
start:  begin r5, aborted
        load r4, [lock]         ; With the lock in the read table, whoever takes it aborts this.
        jeq r4, 0, update
        abort 1
update: load r3, [r2]
        work r12
        add r3, r3, 1
        store r3, [r2]
        commit
        jump order

aborted:
        jeq r5, 3, fall_back    ; An overflow would only happen again.
        jeq r5, 4, fall_back
        add r4, r1, r6          ; Back off for a random time, which grows with each attempt.
        mix r4, r4
        and r4, r4, 63
        mul r4, r4, r6
        pause r4
        jump try

fall_back:
        giveup                  ; The next order is no retry, so it mustn't inherit this one's age.
take:   load r4, [lock]
        jeq r4, 0, grab
        pause 10
        jump take
grab:   set r4, 1
        swap r4, [lock]
        jne r4, 0, take
        load r3, [r2]
        work r12
        add r3, r3, 1
        store r3, [r2]
        store r4, [lock]        ; r4 is 0, so this releases the lock.
        jump order

finish: halt
