; A shopping festival, in which every order takes the same lock.

lock = 0
counters = 1024                 ; Each item's count of sales has a line of its own, from here on.
item_words = 8
items = 4096
browsing = 100                  ; cycles between one order and the next

        param r15, 1000         ; orders for each core to place
        param r14, 90           ; percent of them that are for the popular items
        param r13, 4            ; how many items are popular, from 1 to 4096
        param r12, 50           ; cycles to check an order, between reading and writing its counter

        core r1                 ; r1 counts from a different place on each core, to make random numbers
        mix r1, r1

order:  jeq r15, 0, finish
        sub r15, r15, 1
        work browsing
        add r1, r1, 1           ; Pick an item, and put its counter's address in r2.
        mix r2, r1
        rem r3, r2, 100
        shr r2, r2, 8
        jge r3, r14, chosen
        rem r2, r2, r13
chosen: rem r2, r2, items
        mul r2, r2, item_words
        add r2, r2, counters

take:   load r4, [lock]
        jeq r4, 0, grab
        pause 10
        jump take
grab:   set r4, 1
        swap r4, [lock]
        jne r4, 0, take
        load r3, [r2]
        work r12
        add r3, r3, 1
        store r3, [r2]
        store r4, [lock]        ; r4 is 0, so this releases the lock.
        jump order

finish: halt
