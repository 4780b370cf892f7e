; A live display of one item's sales, to run beside any of the festivals. It shows them in r3.

counters = 1024                 ; This is the first popular item's counter.

        param r10, counters     ; the counter to watch
        param r9, 1000          ; looks in a row without a sale, after which it switches off

look:   pause 20
        peek r4, [r10]          ; A load here would abort any order that had written the counter.
        jeq r4, r3, quiet
        set r3, r4
        set r6, 0               ; looks since the last sale
        jump look

quiet:  add r6, r6, 1
        jlt r6, r9, look
        halt
