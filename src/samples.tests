// The rows of some short recordings, with spaces between them.

// Times and readings in deg/h. The bias jumps during a pause.
pub const white_with_gap = """
  0,14 0.5,-21 1,-10 1.5,6 2,-15 2.5,-1 3,3 3.5,-12 4,-20 4.5,3 5,15 5.5,-10 6,-5 6.5,25 7,-8
  7.5,-8 8,36 8.5,-23 9,12 9.5,-30 10,-9 10.5,23 11,18 11.5,-14 12,-7 12.5,1 13,-19 13.5,8 14,33
  14.5,-20 15,-30 15.5,4 16,-2 16.5,27 17,-2 17.5,-1 18,-3 18.5,-15 19,10 19.5,-20 20,17 20.5,0
  21,8 21.5,-8 22,-14 22.5,27 23,7 23.5,18 24,3 24.5,39 25,5 25.5,-15 26,12 26.5,6 27,-35 27.5,-2
  28,15 28.5,12 29,-5 29.5,-18 30,7 30.5,-17 31,20 31.5,-5 32,-14 32.5,-9 33,-12 33.5,-8 34,-11
  34.5,-6 55,504 55.5,509 56,483 56.5,486 57,494 57.5,501 58,501 58.5,469 59,526 59.5,487 60,527
  60.5,480 61,486 61.5,496 62,497 62.5,488 63,511 63.5,473 64,516 64.5,488 65,519 65.5,494 66,479
  66.5,507 67,533 67.5,499 68,502 68.5,494 69,487 69.5,489 70,480 70.5,479 71,501 71.5,524 72,508
  72.5,507 73,504 73.5,487 74,503 74.5,494 75,514 75.5,518 76,519 76.5,505 77,516 77.5,490 78,499
  78.5,497 79,486 79.5,485 80,487 80.5,493 81,471 81.5,531 82,503 82.5,501 83,509 83.5,498 84,507
  84.5,507 85,511 85.5,467 86,516 86.5,502 87,509 87.5,507 88,504 88.5,521 89,494 89.5,508
  """

// Two sensors at 1 Hz, in deg/s. One has white noise, and the other a random walk.
pub const white_and_walk = """
  0.0052,0.0026 0.0058,0.0055 0.0003,0.0056 -0.0031,0.0041 -0.0044,0.0019 0.0001,0.0020
  -0.0041,-0.0001 -0.0057,-0.0030 0.0008,-0.0026 0.0005,-0.0023 0.0022,-0.0012 -0.0037,-0.0030
  0.0000,-0.0030 -0.0003,-0.0031 -0.0060,-0.0062 0.0022,-0.0051 0.0013,-0.0044 0.0096,0.0003
  0.0008,0.0007 -0.0006,0.0005 0.0049,0.0029 0.0008,0.0033 0.0036,0.0051 -0.0015,0.0044
  0.0009,0.0048 0.0041,0.0069 0.0028,0.0083 0.0005,0.0085 -0.0043,0.0064 0.0018,0.0073
  0.0003,0.0074 0.0029,0.0089 0.0009,0.0093 0.0044,0.0115 -0.0002,0.0114 0.0008,0.0118
  0.0027,0.0131 -0.0043,0.0109 -0.0016,0.0101 -0.0020,0.0091 0.0079,0.0131 -0.0004,0.0129
  0.0026,0.0142 0.0025,0.0154 -0.0011,0.0149 -0.0062,0.0118 0.0039,0.0137 -0.0016,0.0129
  0.0029,0.0143 -0.0052,0.0117 -0.0018,0.0108 0.0050,0.0134 0.0057,0.0162 -0.0052,0.0136
  -0.0053,0.0109 -0.0002,0.0109 0.0029,0.0123 0.0006,0.0126 0.0012,0.0132 -0.0040,0.0113
  0.0023,0.0124 0.0045,0.0147 -0.0017,0.0138 -0.0057,0.0109 -0.0030,0.0094 0.0030,0.0109
  -0.0069,0.0075 -0.0004,0.0073 -0.0040,0.0053 -0.0005,0.0050 -0.0010,0.0046 0.0001,0.0046
  0.0060,0.0076 0.0017,0.0084 0.0053,0.0111 -0.0006,0.0108 -0.0019,0.0099 0.0015,0.0106
  -0.0113,0.0049 -0.0002,0.0049 0.0006,0.0052 -0.0049,0.0027 0.0019,0.0036 -0.0022,0.0025
  -0.0098,-0.0024 -0.0009,-0.0028 -0.0039,-0.0048 -0.0021,-0.0058 -0.0006,-0.0061 0.0050,-0.0036
  0.0004,-0.0034 -0.0001,-0.0035 0.0016,-0.0027 -0.0072,-0.0063 0.0050,-0.0038 -0.0043,-0.0060
  0.0018,-0.0051 -0.0045,-0.0074 -0.0039,-0.0093 -0.0016,-0.0101
  """

// Readings at 10 Hz, in deg/h. A filter leaves them with no white stretch.
pub const filtered = """
  25 -2 -34 -36 -62 -70 -64 -77 -112 -114 -78 -70 -69 -18 -7 -14 48 33 44 -8 -50 -25 23 20 4 -2
  -38 -38 26 18 -41 -58 -65 -13 9 17 15 -14 -9 -42 -22 -11 10 4 -24 13 42 86 104 175 203 171 160
  152 72 23 23 43 40 2 -4 -37 -14 -10 -32 -55 -84 -105 -126 -135 -121 -87 -93 -113 -124 -117 -100
  -138 -98 -94 -34 -38 -63 -76 -82 -98 -77 -109 -86 -89 -49 -36 -64 -60 8 39 53 45 13 -24 -75 -132
  -146 -96 -49 -8 19 7 6 -7 13 55 104 129 158 140 115 88 42 -12 -61 -92 -151 -111 -76 -51 -17 -3
  17 39 66 13 14 17 34 52 63 101 100 105 90 74 125 186 207 223 205 126 91 57 3 -87 -85 -62 -31 -33
  -32 8 12 18 -8 -15 -46 -71 -86 -62 -34 -35 -36 -35 -33 -53 -37 -20 -5 69 86 104 62 87 66 22 -8
  -47 -96 -92 -63 -44 -40 -18 -22 -42 -24 -37 -64 -57 -57 -79 -87 -90
  """

// Times and readings in deg/h. The first two seconds are a warm-up.
pub const short_warm_up = """
  100,900 100.5,500 101,250 101.5,120 102,19 102.5,22 103,1 103.5,-11 104,-16 104.5,0 105,-15
  105.5,-22 106,3 106.5,2 107,8 107.5,-14 108,0 108.5,-1 109,-23 109.5,8 110,5 110.5,36 111,3
  111.5,-2
  """

// The same, with a warm-up of about 15 seconds, which hides the white noise.
pub const long_warm_up = """
  0,3001 0.5,2157 1,1533 1.5,1109 2,805 2.5,573 3,429 3.5,278 4,209 4.5,138 5,95 5.5,74 6,58 6.5,45
  7,36 7.5,54 8,27 8.5,-14 9,10 9.5,-4 10,-4 10.5,23 11,-1 11.5,-28 12,6 12.5,-3 13,-17 13.5,-14
  14,-9 14.5,0 15,-6 15.5,1 16,28 16.5,-12 17,-12 17.5,-4 18,16 18.5,-11 19,22 19.5,-20 20,-15
  20.5,-1 21,-13 21.5,-9 22,7 22.5,11 23,2 23.5,-4 24,20 24.5,6 25,-4 25.5,18 26,-14 26.5,2 27,10
  27.5,0 28,-9 28.5,5 29,-8 29.5,-9 30,-15 30.5,20 31,-8 31.5,17 32,6 32.5,-4 33,10 33.5,4 34,2
  34.5,-21 35,1 35.5,13 36,7 36.5,15 37,22 37.5,6 38,30 38.5,-23 39,-4 39.5,-38 40,12 40.5,1 41,25
  41.5,-5 42,-30 42.5,19 43,-20 43.5,-19 44,-3 44.5,9 45,-8 45.5,3 46,-28 46.5,26 47,-1 47.5,2 48,9
  48.5,3 49,3 49.5,-14 50,-2 50.5,7 51,16 51.5,-2 52,1 52.5,5 53,9 53.5,3 54,-4 54.5,-8 55,17 55.5,4
  56,0 56.5,52 57,13 57.5,13 58,2 58.5,-15 59,17 59.5,-1 60,1 60.5,15 61,15 61.5,4 62,0 62.5,31 63,9
  63.5,-15 64,11 64.5,2 65,0 65.5,10 66,4 66.5,30 67,3 67.5,4 68,17 68.5,-8 69,15 69.5,-1 70,18
  70.5,-13 71,6 71.5,-24 72,-7 72.5,0 73,7 73.5,30 74,28 74.5,-20 75,-11 75.5,19 76,7 76.5,-20 77,7
  77.5,-17 78,-13 78.5,-19 79,-4 79.5,34 80,6 80.5,-2 81,38 81.5,-7 82,-2 82.5,-4 83,6 83.5,-5 84,22
  84.5,-4
  """

// Readings at 1 Hz, in deg/h. The 99 from row 150 on are all 3.
pub const quiet = """
  23 -7 4 1 8 -14 -4 -8 -11 -8 -5 -3 -9 4 -5 -32 12 -4 -7 3 2 1 -9 2 -15 14 -13 -2 0 2 -2 5 -36 -2
  -3 -6 14 -11 -2 -22 1 -18 -17 22 6 -1 0 -16 -12 3 -23 1 -19 0 -13 16 9 -7 -20 -9 -2 -11 2 9 -2 -6
  7 -4 7 -5 15 -4 -12 0 -8 -11 -3 6 -23 -2 -3 -3 7 -15 5 -4 0 -3 -5 -7 3 20 10 8 5 -6 5 20 -14 7 9 2
  7 13 22 12 16 3 8 1 2 -5 6 14 -2 2 6 0 9 2 -12 -11 7 6 11 2 2 -16 14 -10 10 -12 -7 1 -5 -7 9 7 4
  -4 -9 -5 -6 -1 7 -2 -8 -6 13 1 3 3 3 3 3 3 3 3 3 3 3 3 3 3 3 3 3 3 3 3 3 3 3 3 3 3 3 3 3 3 3 3 3 3
  3 3 3 3 3 3 3 3 3 3 3 3 3 3 3 3 3 3 3 3 3 3 3 3 3 3 3 3 3 3 3 3 3 3 3 3 3 3 3 3 3 3 3 3 3 3 3 3 3
  3 3 3 3 3 3 3 3 3 3 3 3 3 3 3 3 -8 -2 7 -8 1 -14 7 12 -7 2 -4 -22 27 6 8 4 2 24 -18 -3 -4 -2 7 -7
  -13 -11 5 10 8 16 -5 10 7 -2 -8 9 -7 -3 -10 17 -1 -5 -2 -2 1 -17 -12 5 11 -10 1
  """

// The same, with more noise. These come before the sensor sticks.
pub const loud = """
  4 50 -37 40 -10 -10 76 6 -2 29 45 -1 24 -39 -15 -18 -53 -60 -65 -10 -7 -13 3 -53 -3 10 30 -34 -16
  -81 -20 -88 -57 44 -88 32 13 -12 18 21 42 -9 -24 -24 -39 -2 -31 43 -75 -44 -38 -84 76 -96 -11 -21
  66 -79 43 -29 -6 -27 26 -46 -3 14 74 -96 61 38 -19 12 -19 66 8 -9 -9 -8 -7 -35 82 -76 -144 -5 -6
  15 -8 -6 13 39 -18 -15 78 21 -39 93 31 -24 -47 12 -33 -42 -52 -20 44 -17 -58 27 3 34 48 -7 -6 -2
  -45 27 55 7 -9 -10 -31 -32 -16 -34 -17 -63 14 2 -46 -92 0 44 -29 -19 -23 26 -37 39 -12 37 1 -9 -59
  -27 -10 26 10 -28 16 39 -6 -18 -16 32 22 -37 15 -19 -30 50 33 -29 3 20 -26 -5 27 -72 13 30 20 -54
  13 -35 23 24 9 -31 -24 34 -36 20 20 -11 96 3 86 -81 -90 39 25 -12 -2 -76 -25 -41 -9 35 2 15
  """

// So do these.
pub const before_sticking = """
  0 5 -5 4 9 4 16 -9 1 -7 -8 -2 2 4 5 22 9 -16 2 -6 -5 13 -2 -20 3 -3 -12 -9 -6 0 -4 1 18 -8 -8 -2
  11 -7 14 -13 -10 -1 -9 -6 5 7 1 -3 13 4 -2 12 -9 2 7 0 -6 4 -5 -6 -10 13 -5 12 4 -3 7 3 1 -14 1 9
  5 10 15 4 20 -15 -2 -25 8 1 17 -4 -20 13 -13 -13 -2 6 -5 2 -19 17 -1 1 6 2 2 -9 -1 4 10 -1 1 3 6 2
  -3 -5 11 3 0 35 9 9 2 -10 11 -1 1 10 10 2 0 21 6 -10 8 2 0 7 2 20 2 3 12 -6 10 -1 12 -8 4 -16 -4 0
  5 20 18 -13 -8 13 4 -14 5 -11 -9 -13 -3 22 4 -1 25 -5 -1 -3 4 -3 15 -3 6 2 -9 -10 -1 -23 0 1 1 -1
  4 -3 6 -16 9 -9 5 -5 -4 -8
  """

// Readings at 1 Hz, in deg/h, with a slow cycle that later points show to be no random walk.
pub const strong_cycle = """
  0 6 36 16 26 8 17 13 26 39 18 34 27 25 39 -7 11 24 21 12 10 4 -11 -7 -22 -28 -28 -32 -25 -24 -36
  -14 -39 -42 -12 -24 -21 -22 -26 -7 1 -21 -7 -17 7 -2 -2 6 -26 1 28 9 -8 4 -1 3 -8 -2 2 -5 -1 -25
  -13 -19 -29 -26 -15 -31 -51 -59 -46 -37 -47 -41 -27 -40 -30 -47 -19 -27 -11 -11 -31 3 -24 -9 -5
  -16 5 4 -15 -2 -7 -21 -20 -19 -7 -7 -1 -20 -37 -17 -14 -27 -32 -52 -33 -44 -10 -35 -40 -48 -45 -29
  -32 -44 -38 -29 -12 -18 -31 -18 -10 -5 -9 5 -10 -14 -3 5 4 -21 3 -18 -17 -15 -29 -20 -39 -17 -9
  -39 -40 -26 -38 -43 -44 -55 -32 -46 -56 -52 -43 -38 -26 -41 -33 -40 -27 -39 -37 -37 -22 -21 -17
  -29 -40 -29 -26 -19 -18 -14 -11 -32 -24 -9 -4 -25 -40 -44 -33 -39 -49 -47 -54 -50 -45 -54 -66 -62
  -58 -46 -42 -40 -51 -53 -48 -52 -48 -58 -50 -28 -32 -28 -13 -37 -44 -11 -34 -32 -35 -15 -15 -21
  -12 -28 -21 -31 -35 -44 -43 -33 -57 -51 -42 -55 -51 -60 -38 -34 -67 -53 -57 -58 -60 -39 -46 -49
  -48 -54 -40 -39 -25 -20 -39 -31 -27 -31 -21 -3 -31 -14 -11 -18 -27 -29 -7 -53 -36 -48 -40 -46 -59
  -67 -29 -45 -26 -52 -25 -59 -62 -40 -49 -45 -39 -33 -31 -52 -41 -31 7 -11 -17 -1 -3 -17 -22 27 -7
  3 6 -5 10 -2 2 -6 -11 -6 -20 -1 -22 -27 -38 -19 -39 -45 -26 -39 -28 -48 -42 -43 -26 -19 -36 -35
  -18 -16 -25 -20 -26 -15 -6 -6 8 -4 17 -11 9 2 23 5 23 8 9 5 10 -2 1 -6 -5 -9 0 -21 -18 -17 -36 -42
  -20 -25 -29 -35 -30 -31 -37 -39 -28 0 -30 -19 6 -6 15 -9 5 8 9 -5 28 18 15 4 5 7 8 14 2 4 -10 -6
  -9 -8 -24 -15 -32 -29 -25 -19 -33 -24 -48 -47 -30 -30 -33 -11 -18 -14 -24 -32 -28 -2 -14 -11 -8
  -15 11 -11 2 -12 -16 -3 5 1 -23 -17 -5 -8 -36 -27 -24 -35 -34 -31 -32 -26 -48 -35 -35 -52 -43 -57
  -22 -46 -34 -28 -43 -47 -28 -28 -13 -7 -3 10 -21 1 -4 -9 14 6 -6 -1 9 4 7 7 2 -29 -7 4 -4 -27 -8
  -30 -49 -30 -48 -35 -20 -31 -30 -33 -25 -51 -60 -54 -32 -31 -50 -11 -22 -29 -21 -22 -7 -7 0 14 13
  2 -9 5 -3 2 10 -17 -6 2 2 -15 -15 -39 -39 -42 -49 -27 -44 -36 -40 -40 -50 -57 -47 -35 -50 -35 -48
  -20 -43 -37 -45 -48 -14 -25 -8 -23 -28 -21 -8 -19 -4 -27 -9 -23 -10 -25 -33 -21 -31 -27 -40 -40
  -60 -63 -37 -66 -49 -68 -62 -60 -66 -51 -63 -71 -67 -53 -54 -33 -57 -45 -52 -38 -35 -46 -22 -43
  -17 -22 -9 -11 -16 -37 -13 -4 -31 -29 -34 -40 -49 -29 -56 -35 -66 -37 -53 -59 -59 -56 -48 -78 -53
  -57 -51 -66 -61 -59 -41 -58 -34 -40
  """

// The same, but the later points don't quite rule a random walk out.
pub const weak_cycle = """
  -6 3 6 -1 21 8 36 24 4 3 -1 4 21 41 14 15 8 25 12 4 -3 -7 9 -9 16 5 12 1 -7 -4 -19 11 -3 -3 -7 -11
  11 -17 -8 -18 -9 -20 -24 -15 -34 -25 -18 -24 -23 -18 -49 -21 1 -18 -13 -9 -10 -24 -3 -4 -16 0 -13
  14 13 8 8 23 27 0 12 14 12 21 17 38 2 15 -4 13 35 20 30 26 -10 -15 8 6 6 -9 11 6 -3 -12 3 -7 -17
  -4 1 -27 -28 6 -25 -14 -4 -11 -27 -21 -9 -11 -10 -17 -2 -30 4 -9 -10 -23 8 -9 27 -3 -10 15 11 21
  -1 27 -17 16 -19 -4 1 18 -11 -2 2 1 -19 10 4 1 21 -4 0 2 -6 0 8 -2 -4 3 -21 -19 -12 -16 -20 -30
  -42 -10 -36 -39 -36 -21 -45 -22 -35 -35 -28 -17 -25 -15 -32 -36 -16 -15 -28 -1 -22 -32 -17 5 -27
  -10 -17 9 -8 -18 7 -13 8 -1 3 3 11 -1 -3 -25 -11 -5 -10 -21 -1 -3 -39 -26 -14 -15 -22 -22 -24 -34
  -34 -22 -28 -47 -58 -33 -32 -51 -52 -46 -36 -45 -47 -38 -33 -40 -43 -57 -53 -37 -46 -40 -61 -43
  -37 -40 -32 -42 -35 -43 -16 -18 -24 -35 -30 -15 -21 0 -25 -20 2 -12 -11 5 -6 3 3 -29 -13 -8 -22 -6
  -21 -20 -27 -24 -21 -38 -34 -33 -37 -38 -29 -39 -27 -58 -41 -51 -45 -47 -31 -40 -59 -50 -50 -51
  -40 -43 -38 -36 -34 -61 -42 -26 -36 -31 -26 -20 -31 -24 -22 -23 -11 12 -10 -13 -10 -2 -7 -6 -16 8
  8 16 -4 2 12 7 -9 7 -3 -3 1 -12 8 -28 -11 -9 -19 -13 -27 -38 -26 -39 -30 -29 -20 -38 -26 -20 -41
  -40 -36 -33 -28 -38 -35 -37 -26 -21 -27 -44 -32 -14 2 -35 -18 -19 -19 -12 -17 -12 5 9 -1 -9 -5 28
  -12 5 -24 -5 5 0 -7 1 15 0 17 -8 -6 -17 -13 -11 -12 -17 -8 -16 -6 -38 -24 -17 -30 -39 -29 -34 -42
  -37 -44 -56 -31 -20 -38 -52 -27 -45 -24 -33 -49 -38 -45 -36 -39 -47 -35 -52 -20 -41 -37 -29 -25
  -10 -32 -11 4 -5 -1 6 -2 -4 20 -6 -8 -14 4 6 -2 -29 -10 -12 1 -20 -16 -22 -26 -7 -25 -20 -16 -22
  -45 -26 -21 -28 -19 -25 -50 -53 -38 -40 -39 -30 -25 -34 -50 -35 -36 -27 -26 -38 -38 -31 -49 -25
  -20 -7 -8 -13 -18 -23 -26 -20 -10 8 5 6 -16 15 0 18 5 5 7 -3 22 8 2 -1 11 0 -2 4 -3 14 6 -19 -7 1
  -17 -19 -21 -13 -14 1 -18 -19 -28 -33 -23 -22 -31 -29 -31 -29 -26 -28 -34 -21 -16 -11 -19 -16 -16
  -19 -10 -18 -32 -30 -21 -5 -25 18 -3 -9 6 4 7 21 0 14 -3 33 8 3 11 5 1 11 19 -10 13 17 1 -6 12 -8
  -10 -4 -4 15 -26 -13 -11 -25 -20 -25 -30 -32 -18 -10 -21 -28 -8 -28 -23 -35 -31 -40 -33 -29 -20
  -15 -18 -26 -3 -8 -17 -7
  """

// Readings at 2 Hz, in deg/h. A filter delays their white noise until 4 s.
pub const late_white = """
  -13 -65 -3 20 24 12 21 -24 -4 64 47 51 18 -26 -31 -45 -51 -38 -30 8 36 45 42 16 0 -2 -3 -14 4 45
  15 14 -12 -34 -44 -29 -7 13 16 34 44 24 27 35 60 86 112 78 80 52 8 2 -10 -26 -48 -45 -58 -91 -84
  -73 -85 -90 -77 -57 -12 20 17 -17 -25 -52 -38 -41 -11 -37 -21 0 -6 36 31 15 5 -20 -8 -18 2 20 -6
  -5 -15 -17 -14 -3 30 28 17 25 19 11 27 55 10 -11 -1 -16 -12 -53 -36 -50 -40 -34 -13 27 -3 -21 -27
  -18 -18 1 -3 -19 -17 -43 -65 -32 1 -5 41 60 36 73 38 24 21 5 13 -3 3 -57 -46 -51 -10 -3 -8 16 48
  62 20 15 31 9 35 38 58 66 25 2 -10 -20 -28 -10 0 15 24 68 97 75 51 28 -6 21 29 20 79 70 72 68 70
  41 40 58 18 -27 -26 10 36 89 132 76 53 46 44 7 17 -14 -6 0 -1 -21 -49 -24 -1 9 4 2 -13 7 19 23 22
  -22 -55 -48 -10 -12 3 33 1 -6 -23 3 45 53 73 34 52 -15 -54 -49 -36 -42 -44 -2 76 92 100 64 23 -9
  -26 -21 -24 -5 -30 -7 6 0 22 48 72 48 -20 -38 -32 -21 -46 -42 -3 34 -1 -40 -45 -27 -13 12 -2 27
  17 82 103 127 104 129 107 106 81 94 43 -7 -30 -20 -33 16 9 5 29 42 54 10 -1 -13 -32 -21 -7 58 74
  41 40 28 32 1 -75 -44 -15 -41 -57 -77 -46 -62 -70 -28 -25 -10 43 74 37 34 41 59 80 41 3 -34 -32
  -23 12 38 68 6 -16 -57 -50 -27 -12 -25 -54 -90 -36 3 -2 25 -14 2 -15 -66 -74 -101 -75 -78 -90 -77
  -49 -26 -22 9 50 63 42 54 85 45 -3 -4 3 6 -3 -6 -10 -21 -12 35 63 87 100 81 39 26 -6 30 35 44 12
  11 -20 -9 -21 -27 -54 -50 -29 -34 -12 13 25 -4 -30 -4 21 32 53 33
  """

// The report on those readings and on a sensor that always reads 7, with `--max-bias 25`.
pub const late_white_report = """
  filtered: 400 readings at 2 Hz, 0 gaps

  τ (s)  deviation (°/h)  95% from     to  pairs  disjoint
    0.5            18.16     16.74  19.85    399       200
      1            24.23     21.99  26.98    397       100
    1.5            28.24     25.11  32.28    395        66
      2            30.24     26.43  35.36    393        50
    2.5            31.03     26.72  37.02    391        40
      3            31.04     26.37  37.73    389        33
      4            29.61     24.58  37.25    385        25
      5            27.53     22.40  35.73    381        20
      6            25.52     20.39  34.11    377        16
      8            22.79     17.65  32.17    369        12
     10            21.40     16.14  31.79    361        10
   12.5            19.46     14.24  30.71    351         8
     16            16.84     11.89  28.84    337         6
     20            15.08     10.26  28.29    321         5

  white noise       1.07 °/√h  (scatter 0.824 to 1.56)  from τ = 4 to 20 s
  bias instability  not seen   (at most 42.6 °/h)
  random walk       not seen   (at most 657 °/h/√h)

  Averaging helps up to about 20 s, where the deviation is 15.1 °/h.
  The curve doesn't turn up within this recording.

  unsure: bias instability, limit 25 °/h

  dead: 400 readings at 2 Hz, 0 gaps
  It may be stuck or too coarse: 400 readings are in streaks.

  τ (s)  deviation (°/h)  95% from  to  pairs  disjoint
    0.5                0         0   0    399       200
      1                0         0   0    397       100
    1.5                0         0   0    395        66
      2                0         0   0    393        50
    2.5                0         0   0    391        40
      3                0         0   0    389        33
      4                0         0   0    385        25
      5                0         0   0    381        20
      6                0         0   0    377        16
      8                0         0   0    369        12
     10                0         0   0    361        10
   12.5                0         0   0    351         8
     16                0         0   0    337         6
     20                0         0   0    321         5

  white noise       not seen
  bias instability  not seen
  random walk       not seen

  The readings never change.

  fail: bias instability, limit 25 °/h

  """
