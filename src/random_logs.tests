// Logs of random losses in which chance once passed for a stroke.

// Ten minutes at 20ms that lose 2%. These are the numbers of arrivals from one loss to the next.
const stray_gaps: List<Int> = [
  54, 134, 133, 1, 14, 104, 93, 23, 4, 76, 238, 93, 45, 7, 59, 95, 54, 10, 0, 8, 5, 51, 52, 29, 6,
  9, 19, 22, 183, 48, 63, 75, 37, 6, 2, 22, 3, 5, 72, 49, 6, 49, 124, 112, 28, 65, 43, 2, 178, 38,
  33, 7, 45, 117, 12, 39, 92, 170, 30, 69, 25, 71, 7, 74, 71, 6, 41, 77, 20, 46, 37, 3, 28, 3, 14,
  213, 44, 2, 61, 62, 5, 4, 19, 40, 13, 13, 2, 11, 0, 34, 37, 2, 20, 51, 12, 11, 15, 12, 40, 41, 8,
  3, 103, 8, 42, 52, 49, 73, 105, 33, 96, 68, 10, 82, 59, 132, 24, 3, 51, 5, 130, 50, 39, 21, 92,
  26, 39, 61, 34, 25, 18, 70, 29, 23, 27, 21, 34, 5, 20, 62, 3, 120, 24, 137, 41, 21, 3, 50, 30, 55,
  54, 73, 79, 26, 26, 13, 49, 87, 14, 1, 5, 116, 33, 18, 0, 68, 41, 175, 101, 56, 0, 30, 25, 103,
  16, 58, 186, 8, 143, 38, 28, 69, 73, 58, 1, 62, 42, 16, 5, 156, 39, 8, 149, 2, 4, 7, 98, 51, 12,
  1, 10, 46, 12, 24, 35, 39, 103, 15, 57, 66, 67, 41, 140, 74, 13, 121, 58, 105, 40, 115, 21, 31,
  11, 10, 24, 7, 10, 6, 10, 10, 4, 19, 28, 17, 46, 19, 23, 27, 30, 29, 15, 42, 16, 55, 58, 100, 4,
  2, 58, 3, 4, 9, 47, 3, 25, 10, 5, 81, 4, 54, 151, 157, 76, 11, 94, 188, 23, 2, 28, 11, 104, 48, 1,
  11, 31, 102, 78, 69, 7, 94, 6, 60, 9, 33, 12, 24, 1, 49, 17, 18, 27, 37, 68, 167, 44, 5, 5, 28, 6,
  16, 132, 172, 32, 14, 34, 61, 145, 46, 24, 20, 194, 2, 32, 107, 10, 25, 105, 24, 25, 105, 25, 50,
  28, 0, 19, 99, 61, 149, 8, 163, 30, 214, 12, 21, 27, 1, 78, 149, 63, 48, 16, 68, 11, 68, 157, 57,
  46, 23, 5, 96, 6, 47, 78, 8, 28, 39, 64, 25, 18, 83, 110, 29, 79, 15, 3, 1, 13, 8, 49, 21, 25, 72,
  31, 3, 55, 36, 21, 23, 66, 59, 20, 160, 152, 8, 40, 16, 19, 103, 171, 34, 5, 8, 13, 113, 91, 37,
  6, 98, 12, 54, 50, 211, 75, 48, 54, 5, 53, 25, 51, 150, 108, 6, 15, 25, 43, 161, 11, 18, 14, 9,
  38, 14, 110, 20, 16, 58, 67, 72, 81, 5, 2, 58, 84, 91, 50, 1, 49, 31, 37, 24, 33, 54, 10, 84, 9,
  35, 18, 9, 12, 20, 152, 83, 6, 123, 26, 26, 73, 38, 160, 66, 45, 109, 54, 42, 39, 80, 194, 90, 17,
  18, 28, 76, 86, 6, 24, 52, 22, 15, 93, 14, 29, 56, 54, 111, 107, 38, 1, 71, 2, 216, 21, 17, 69,
  68, 18, 36, 4, 86, 38, 20, 64, 78, 40, 52, 42, 13, 75, 49, 59, 123, 28, 34, 92, 90, 15, 12, 65,
  98, 15, 5, 123, 68, 15, 21, 137, 121, 124, 76, 0, 60, 36, 11, 0, 4, 245, 6, 13, 77, 2, 68, 8, 37,
  14, 65, 11, 67, 14, 74, 92, 20, 16, 81, 126, 23, 71, 118, 28, 16, 10, 44, 41, 25, 91, 14, 5, 86,
  80, 12, 0, 44, 56, 67, 27, 42, 50, 6, 25, 31, 14, 0, 39, 295, 5, 18, 62, 28, 18, 139, 71, 21, 81,
  53, 127, 4, 19, 84, 78, 28, 90, 37, 95, 17,
]

pub fn stray_losses() -> Text { stray_gaps.map(gap => ".".repeat(gap)).join("x") }

// Ten minutes at 20ms, with one symbol for each half second.
const half_seconds = """
  .x.x.x....x..xxx...x..x..x..........xxx...x..xxx.....x..x......x...x.....xx..x...xx......xxx....
  ........x....xx.........xx..x....xx.......x.x.......x..x..x.......xxx.x...x.x.....xx.x..........
  ....x.x..x....x........x......xx........x..x..x..x.xx....................xxx.x.x..xxx.xx..x.....
  .....x.x..........x.....x..x.x....x..xx....x.x.......x.......x.x..x...xxx.x...........x..x.xx..x
  ..x......x.x........xx.......xx.xxx.xx.x....x...x.............x......xxx.......x.....xx.x.xx...x
  x...x......x...x.....xxx.....x......xxx.x..xx...x..xx.x...x.x.......x.x..xxxxx...........xx..x.x
  ...x...x......xx...x..x.......x.x.....x.xx..x.x..xxxx.x..x....xx.....x.x.xx...x....x.xx.....x...
  x.x....x...xx...x.xxx.......xx...xx....xx..x..x.x..xx.x..xx...xxx.xx..x.x..x......x..x...x......
  .........x....x......x.x..x...x..........x..xx.x.....x...x.x...x...xx....x.....xx..x.x.x.x.x.x.x
  .x..x.....x..xx...x.......x.xx.x.......x....x.xxx...xx..x..x.....x.xxxx.x..x.xx.xxxx....xxx....x
  .............x.........x.......x......x.x....x....x.x....x...x...x........xxxx......x.....x.x...
  x.x.xxxx.......x..xx....xx.......x........x.xxx.........xx.....x.xxx..x...x..x...x..xx.....x.x..
  .....xxx.xxxxxx....xx.xx..x...x....xx..x..x.xx..
  """

pub fn half_second_dropouts() -> Text {
  half_seconds.replace("\n", "").replace(".", ".".repeat(25)).replace("x", "x".repeat(25))
}

// Losses at 200ms that never come two in a row. Each gap between them is one digit, in base 36.
const single_gaps = """
  1431223411423123165112611211221112114231a4113362431254221142123312242121139221293241272212714453
  422215212211222211124444143111311211121132121121152124111313321842132212117514163211514721583211
  132113121551119411346153291311513241115275121115441241211152621441311511921113151851121311912211
  587112823312111192336111145112221111211314241241613941126151511545433121331174224221113221111142
  221122323312212255131125135134133245721112313312131842157134332681421115712211131121224112121344
  822432111413273812212121221243231111254292423911221112242353233322236443421135214221232131263232
  115114212313341212145117341521234121825321211313133112211125113472141312211142213125b14411262531
  511311124511411111333431273116212221121523333318164411421912212351214111311444121211472132934325
  41112112143111132215111825674664122a433163228211325123112111321143141143152552326434d11332225421
  4211311153822222472211222813b321265356412413212112111421d123324232831171112723412b22167122311124
  443113125141151225a125213121a3671223411321122722121311121215321133451211111232311252111211391221
  111331131111112631312161434252322222532121122112221132243311315151441514121213421763125242262212
  13111121195344141211351513b312114233213513213815141311834222331222641111113341184612335211495311
  367122246333321413123281171122931222212114112442311111211114212522112141313212111139141312141214
  223114147214311215341613111131221336247321141221142651312272122115831524115112a42a44325262522211
  2415432e421215112322342241111511124b421124172221161113111231584116412131135123528111211117173161
  8112131412112113113162211123723112347422223242243224211212512363212314133111245111a3137217313221
  122251162221211a35131231125212212111122533a11112216811134112111111211151221211331151451411112243
  113174111211111253241214552114526631212211125312211213141225543112931172544231161127114121163111
  1511125252252221211311111123513112439112111211132c2522211341111411271312611322231122252248131312
  2354221223121342331131124728121151329b11a1152122221272411181133224241311212411820
  """

pub fn single_losses() -> Text {
  single_gaps.replace("\n", "").bytes
    .map(digit => ".".repeat(digit.to_digit(36) else panic("it's a digit")))
    .join("x")
}

// The lengths of the runs in a log of random bursts. The first run arrived, and the next was lost.
const random_runs: List<Int> = [
  125, 18, 3, 1, 73, 8, 45, 3, 38, 6, 35, 2, 23, 4, 52, 32, 120, 5, 24, 2, 2, 1, 26, 3, 20, 14, 30,
  5, 11, 1, 16, 1, 29, 40, 45, 2, 90, 10, 54, 15, 58, 10, 18, 24, 131, 2, 57, 8, 25, 5, 27, 16, 28,
  11, 18, 13, 92, 4, 34, 16, 52, 5, 11, 3, 49, 2, 96, 2, 97, 3, 127, 8, 29, 5, 43, 6, 15, 2, 29, 17,
  40, 1, 69, 8, 96, 2, 55, 1, 43, 2, 11, 13, 5, 5, 77, 2, 10, 13, 22, 8, 2, 3, 8, 7, 4, 19, 2, 8, 1,
  2, 68, 2, 9, 8, 20, 1, 185, 1, 2, 3, 39, 9, 5, 3, 2, 4, 59, 9, 93, 9, 80, 8, 26, 2, 44, 3, 5, 4,
  84, 1, 36, 3, 29, 1, 129, 2, 38, 4, 1, 5, 7, 1, 2, 2, 5, 7, 29, 25, 109, 32, 11, 4, 12, 6, 40, 10,
  50, 2, 22, 5, 1, 1, 22, 1, 52, 2, 5, 2, 11, 2, 30, 4, 15, 7, 10, 15, 132, 8, 23, 5, 35, 1, 22, 5,
  8, 1, 65, 3, 30, 16, 38, 3, 165, 3, 1, 7, 5, 3, 74, 7, 1, 4, 22, 4, 10, 6, 4, 3, 19, 17, 4, 9, 9,
  6, 20, 4, 57, 4, 6, 1, 4, 12, 41, 20, 48, 1, 44, 10, 52, 5, 18, 4, 65, 2, 30, 4, 124, 10, 108, 11,
  15, 2, 27, 2, 23, 7, 101, 6, 69, 1, 18, 37, 7, 4, 3, 1, 91, 27, 42, 1, 15, 2, 45, 7, 24, 5, 5, 5,
  120, 9, 5, 5, 51, 2, 91, 4, 49, 4, 214, 10, 35, 1, 24, 1, 37, 13, 8, 5, 27, 4, 50, 17, 49, 4, 131,
  3, 55, 7, 58, 12, 11, 6, 21, 7, 152, 7, 1, 4, 50, 13, 43, 11, 1, 18, 53, 6, 48,
]

pub fn random_bursts() -> Text {
  var log = ""
  for index, length in random_runs {
    log.add((if index % 2 == 0 { "." } else { "x" }).repeat(length))
  }

  log
}
