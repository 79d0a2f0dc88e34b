# Seat 2 of a made-up boat, with a reading every 20ms. Each dip lasts 9 slots.
....................xxxxxxxxx.................................xxxxxxxx..............................
....x.xxxxxxx.................................xxxxxxxxx...............x.................xxxxxxxxx...
..............................xxx.xxxxx.................................xxxxxx.xx...................
...............xxxxxxxx......................x..........xxxxxxxxx.................................xx
xxx.xxx.................................x.x.xxxxx.................................xxxxxxxxx.........
.......................xxxxxxx.xx.................................xxxxxxxxx.........................
........xxxxxxxxx.................................xxxxxxxxx.................................xxxxxx.x
x.................................xxxxx.xx..............x...................xxxxxxxxx.x.............
..................xxxxxx.xx.................................xxxxxxxxx...............................
..xxx.xxxxx.................................xxxxxxxxx.................................xxxxxxx.x.....
............................xxxxxx.xx.................................xxxxxxxxx..............x....x.
............xx.xxxxxx..x..............................xx.xxx.xx.................................xxxx
.xxx.........x........................xxxxxxxx..................................xxxxxxxxx...........
..x...................xxxxxxxxx.......x.........................xxxxxxxxx...........................
......xxxxxxxxx......x..........................xxxxxx.xx............................x....xxxxxx.xx.
................................xxxxxxxxx....x................x...........xxx..xxxx.................
................xxxxxxxxx.................................xxxxxxxxx.................................
xxxxxxxxx..............x..................xxxx.xxxx.................................xxxxxxxxx.......
...........................xxxxxxxx.............x...................x.xxxxxxx.......................
..........xxxxxxxxx.................................xxxxxxxxx.................................xxxxxx
xx....................x.............xxxxxxxxx.................................xxxxxxxxx.............
....................xx..xxxxx.................................xxxxxxxxx.............................
....xxxxxx.xx....x............................xxxxxxxxx.............x...................xxxxx.xxx...
..............................xxxxxxxx..................................xxxxxxxxx...................
.......x......xxxxxxxxx.....................x...........xx.xxxxxx.................................xx
xxxxxxx.................................xxxxxxxxx.............................x...xxx.xxxx..x.......
........................xxxxxxxxx........x........................xxxxxxxxx.........................
........xxxxx.xx................................x.x.xxx.xxx.................................x.xxxxxx
x.................................xxxx.xxxx..............................x..xxxx.xxxx...............
..................xxxxxxxxx.....x...........................xxxxxxxxx.........................x.....
