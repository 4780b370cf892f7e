These sessions back up what README.md says of the examples. readme.sh runs them after README.md's own.

A display that peeks costs the orders no commit:

    $ tmp/main asm examples/display.s -o tmp/display.bin
    $ tmp/main run tmp/tx.bin tmp/display.bin --set r14=100 --set r13=1
    2 cores halted after 233,095 cycles.

    commits   1,000
    aborts        0
    give-ups      0

    time on all cores   cycles  share
    committed           92,029  20.8%
    wasted                   0   0.0%
    paused             169,220  38.3%
    other              180,912  40.9%

Cores that spin on a lock spend most of their time queuing for its line:

    $ tmp/main run tmp/items.bin --cores 16 --transfer-cycles 30 --top 2
    16 cores halted after 4,424,369 cycles.

    commits   0
    aborts    0
    give-ups  0

    time on all cores      cycles  share
    committed                   0   0.0%
    wasted                      0   0.0%
    paused              8,425,320  13.8%
    queued             42,661,476  69.6%
    other              10,171,466  16.6%

    line         waits  longest  cycles waited
    1024-1031  141,807      450     42,338,230
    1048-1055    2,532      180        167,626

More attempts close the gap to the locks when nothing queues, but cost time when transfers are slow:

    $ tmp/main compare tmp/items.bin tmp/tx.bin --vary transfer-cycles=0,10,30,100 --set r11=32
    Speedup of tmp/tx.bin over tmp/items.bin. A * marks where it wins.

    cores                    1       2       4       8      16      32      64
    transfer-cycles=0    0.96x   0.98x  *1.05x  *1.07x  *1.04x  *1.00x   0.97x
    transfer-cycles=10   0.96x   0.98x  *1.06x  *1.15x  *2.50x  *5.38x  *8.41x
    transfer-cycles=30   0.96x  *1.01x  *1.25x  *2.55x  *4.09x  *4.47x  *6.81x
    transfer-cycles=100  0.96x  *1.04x   0.85x   0.40x   0.17x   0.09x   0.11x
