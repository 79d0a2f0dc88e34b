# Seat 1 of a made-up boat, with a reading every 20ms. Each dip lasts 4 slots.
.............x......xx.x......................................xxxx.........................x........
....xxxx......................................xxxx.............................x........xxxx........
..............................xx.x......................................x.xx........................
..............xxxx......................................xxxx...........................x..........xx
xx.......................................xxx....................x.................xxxx..............
...x..........x.........x.xx...x..................................xxxx..............................
........xxxx......................................xxxx......................................xxxx....
..................................xxxx......................................xxxx....................
..................xxxx......................................xxxx.....x..............................
..xxxx......................................x.xx......................................xx.x..........
............................xxxx............x.........................x.xx..........................
............xxxx....................x.................xxxx......................................x.xx
......................................xxxx......................................xxxx................
......................xxxx......................................x.xx.x..............................
......xxxx......................................xxxx.............x........................xxxx......
................................xx.x....x.................................xxxx......................
......x.........xx.x..............................x.......xxxx.......................x....x...x.....
xxxx......................................xxxx......................................xxxx............
.....................x....xxxx......................................xxxx............................
..........xxx.....................................x.xxxx.....................x................xxxx..
....................................xxxx.......................................xxx..................
....................xx.x...............................x......xxxx.......................x..........
....xxxx......................................xxxx......................................x..x........
..............................xxxx......................................xxxx........................
..............xxxx......................................xxxx............x.........................xx
xx...x..................................xxxx....x.................................xxxx..............
........................xxxx......................................xxxx......................x.......
........x.xx......................................xxxx......................................xxxx....
...............x..................xxxx......................................xxx.....................
..x...............xxxx......................................xxxx....................................
