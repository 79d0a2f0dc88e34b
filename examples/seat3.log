# Seat 3 of a made-up boat, with a reading every 20ms. Each dip lasts 12 slots.
....................xxxxxxxxxxx...............................xxxxx.xxxxxx..........................
.....xxxxx.xxxxx..............................xxxxxxxxxxxx..........................x...x..xxxxxxxxx
...............................xxxxxxxxxxx.x............................xxxxxxxxxxxx................
..x...........xx.xxxxxxxx...............................xxxxxxxxxxx...............................xx
x.xxxxxxxx............x.................xxxxxxxx.xxx..............................xxxxxxxxxxxx......
........................xxxxxxxxxxxx..............................xxxxxxxxxxxx..............x.......
........xxxxxxx.xxxx...................x..........xx.xxx.xxxxx..............................xxxxxxxx
xx.x..............................xxxxxxxxxxxx...............................x.xxx..x.xx............
..................xxxxxxxxxxxx..............................xxxxxxxxxxx.............................
..xxxxx.xx.xxx...................x..........xxx.xxxxxxxx..............................xxxxxxx.xx.x..
............................x.xxxxxxx.xx..............................xxxxxxxxx.xx.................x
............xxx.xxxxxxxx..............................xxxxxxxx.xxx..............................xxxx
xxxxxxx...............................xxxxxxxxxxxx..............................xxxx.xxxxxxx........
......................xx.xx.xxxxxx......x........x..............xxxxxxxxxxxx........................
.......xxxxxxxxxxx...................x..........xxxxxxxx.xxx..............................xxxxxxxxxx
x...............................xxxxxxxxxx.x..............................xxxxxxxxxxxx..............
................xx.xxxxxxx.x..............................xxxxxxxxxxxx..............................
xxxxxxxxxxxxx.........x.................x.xxxxxxxxxx.x..............................xxxx.xxxxxxx...x
..........................xxxxxx.xxxxx..............................xxxxxxxxxxxx....................
......x...xxxx.xxxxxxx..............................xxxxxxxxxx.x..............................xx.xxx
xxx.xx..............................xxxxxx.xx.xx..............................xxxxxxxxxx.x.x........
....................xxxxxx.xxxxx..............................xxxxxxxxxxxx..........................
....xxxxxxx.xxxx..............................xxxxxxxxxxxx..............................xxxxxxx.xxxx
..............................xxxxxxxxxxxx..............................xxxxxxxxxxxx................
