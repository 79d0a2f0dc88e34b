# Two made-up minutes of paddling, with a reading every 20ms. A dot arrived, and an x was lost.
.....................xxxxxxxxx.................................xx.xxxxx.............................
...x.xx.xxxxxxx...........x...................xxx.xxxxx.................................xxxxxxxxx...
.....................x.........xxxxxxxxx..........x......................xxx.xx.xx..................
..............xxxxx.x.x................................xxxxxxxxxx................................xxx
xxxxx.......x.........................xxxxxxxxx................x................xxxxxxxxx..x........
.....................xxxxxxxxx.....x...........................x.xxxxxxxx...........................
......xxxxx.xxxx.............x...................xxxxxxxxxx....x............................xxxxxx.x
x..........................x.....xxxxxxxxxx....................x............x.xxxxxxx...............
...................xxxxxx.xxx..............................x..xxxxxxxxxx................x.......x...
.....xx.xxx.xx...................................xxxxxxxxx................................xxxxxxxxx.
...............................xxxxx.xxxx.............................xxxxxx.xxx......x.............
.x..........xxxxxxxxxx..................................xxxxxxxxx................................xxx
xxxxxx.....x...x......................xxxxxxxxxx.................................x.xx.xxxx..........
.......................xxxxxxxx.x..............................xxxxxxxx.x...........................
x.....xxxx.xxxxx...xx............................xxxxxxxxx...............................xxxxxxxx...
...........x..................xxxxxxxxxx............x...........x........xxxxxxxxxx......xx.........
.................xxxx.xxxx.......x..........................xxxxxxxxxx..............................
...x.xxxxxxx..................................xxxxxxxx.....x............................xxxxxxxx.x..
...................x...........xxxxxxxxx.......................x.........xxxx.xxxxx.................
................xxxxx.xxxx.................................xxxx.xxxx..............................x.
xxxxx.xxx...........................x....xxxxxxxxx......................x.........xxxxx.xxx.........
.......................x.xxxxxxxx......................x.........xxxxxx.xxx.........................
.......xxxxxxxxx................................xxxxxxxxx................................xxxxxxxxx..
........x......................xxxxxxxxx................................xxxxxxxxx............x......
.....x.......xxxxxxxx..................................xxxxxxxxx................................xxxx
xxxxx................................xx.xxxxxxx.................................xxxxxxxxxx.......x..
........................xxxxxx.xx..................................xxxxxxxxxx.......................
..........xx.xxxxxx....................x...........xxxxxxxxx............x....................xxxx.xx
xxx..................................xxxxxxxxxx.........x........................xxxxxxxxx..........
.......x..............xx.xx.xxx............x...................xxxxxxxx.............................
.....xxxxxxxxxx.................................xxxxxxxxxx.................................xxxx.xxxx
.................................x.xxxxxxxx................................xxxxxx.xx................
................xx.x.xxx................................xxxxxxxxxx.................................x
xxx.x.xx..................................xxxxxxxx.............................x.....xxxxxxxxxx.....
...................x........xxx.xxxxx...............................xxxxx.xxx.......................
.........xxxxxxxxxx.................................xxxxxxxxx.................................xxxxx.
xxx...x...........................xxxxxxx.x...............................xxxxxxxx.x................
................xxxxxxxxxxx................................xx.xxxxxx...........................x....
.xxxxxxxxx.......................x........xxxxxxxxx...............................xxxxxxx.x.........
..x.....................xxxxxxxx.x...................x..............xxxx.xxxx.......................
..........xx.xxxxxx.......................x.........xxx.xxxxxx............x...................xxxxxx
xxxx................................xxxxxxxxx.................x...............xxxxxxxxx.............
...................xxxxxxxxx................................xxxxxxxxx...............................
.xxxxxxxxx.................................xxxxxxxxx...................................xxxxxx.x.....
.....x......................xxxxxxxxxx.................................xxxxxxxxxx...................
..............xxxxxxxx...............................x.xxxxxxxxxx...................................
x.xxxxxx...........x......................xxxxxxxxx.................................x.xxxxxxx.......
.........................xxxxxxxx........x.......................xxxxxxx.x..........................
.....xxxxx.xxx...............................xxxxxxx.x..................................xxxxxxxx....
...........x...........x.....xxxxxxxxxx..................................xxxxxxxxx..................
..............xxxxxxxxxx.........x......................xxx.xxxxxx.................x..........x....x
xxxx.x.................................xxxxxxxxxx................................xxxxxxxxx.......x..
.......................xxx.xxxxx.......................x..........xxxxxxxxx.........................
........xxxxxxxxxx................................xxxxxxxxxx.................................xxxxxx.
xxx...........................x......xxxxxxxxx..................................xxxxxxxxxx..........
.x....................xxxxxxxxx......x........................xx.xxxxxx.............................
....xxxx.xxxx.................................xxxxxxxxxx.................................xxxxxxxxx..
...............................xxxxxxxxxx................................xxx.xxxx...................
..............xxxxxxxxx.....x........x..................xxx.xxxxxx...................x..............
x.x.xxxxx.............................x....xxx.xx.xxx..................................xxxxxxxxx....
