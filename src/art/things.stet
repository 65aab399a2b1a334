// The things. Each stands on the origin.

pub const ladder = """
  deep 2 3,38 13,1  # the prop
  line 4,15 9,15
  paint 2 -11,7 1,7; -10,14 1.6,14; -8.6,21 2,21; -7.4,28 2.4,28; -6.4,35 3,35
  paint 2.6 -12.4,1.3 -5.8,41; 1.4,1.3 3.6,41
  dot -11.4,7 -10.3,14 -9.1,21 -8,28 -6.8,35 1.7,7 2.1,14 2.5,21 2.9,28 3.3,35
  """

pub const plum_cake = """
  white ~ -7,0! -2.4,2.6 -2,8! 2,8! 2.4,2.6 7,0! z  # stand
  white 1.8 -17,8.4 17,8.4
  paint ~ -14,9.4! -14.6,15 -14,20! 14,20! 14.6,15 14,9.4! z
  white 1.8 ~ -13.6,14.4 -9,13.6 -4.6,14.8 0,13.6 4.6,14.8 9,13.6 13.6,14.4  # cream
  white ~ -5,22! -5.4,26 -2.6,27.6! -2.4,30 1,33.4! 1.6,30.6 3.4,28! 5.6,26 5,22! z
  line ~ -2.6,27.6 0,26.8 3.4,28
  deep o -11.6,22 3,2.8; o 11.6,22 3,2.8; o -5.8,22 3,2.9; o 5.8,22 3,2.9; o 0,21.8 3,2.9
  line ~ -11,24.6 -12,22.6 -11.6,20.6; ~ -5.2,24.6 -6.2,22.6 -5.8,20.6; ~ 0.6,24.6 -0.4,22.6 0,20.6
  line ~ 6.4,24.6 5.4,22.6 5.8,20.6; ~ 12.2,24.6 11.2,22.6 11.6,20.6
  """

pub const umbrella = """
  white 1.2 0,40.6 0,6
  deep 2 ~ 0,8 0,4 -2.6,1 -5.6,2.6 -6,5.4  # handle
  paint ~ -17,22! -12,33 0,38 12,33 17,22! 13,24 8.6,21.6! 4.4,24 0,21.4! -4.4,24 -8.6,21.6! -13,24 z
  deep ~ 0,38! -6,32 -8.6,21.6! -4.4,24 0,21.4! z; ~ 0,38! 12,33 17,22! 13,24 8.6,21.6! 6,32 z
  """

pub const piano = """
  deep -14,13 -13.4,0 -11.4,0 -11,13 z; 14,13 13.4,0 11.4,0 11,13 z
  paint -11,2.4 11,2.4 11,13 -11,13 z; -14,18 14,18 14,31 -14,31 z
  deep -15.4,31 15.4,31 15.4,33.2 -15.4,33.2 z
  white -16,13 16,13 15,18.6 -15,18.6 z  # keys
  line -12,13 -11.6,18.6; -8,13 -7.8,18.6; -4,13 -3.9,18.6; 0,13 0,18.6; 4,13 3.9,18.6; 8,13 7.8,18.6; 12,13 11.6,18.6
  dark 1.2 -11.7,16 -11.6,18; -7.9,16 -7.8,18; 0,16 0,18; 3.9,16 3.9,18; 7.9,16 7.8,18
  white -6,20.4 0,20 6,20.4 6.4,28.6 0,28 -6.4,28.6 z  # music
  line 0,20 0,28; -2.6,23 -2.6,26.6 -1.4,25.8; 3.8,22.6 3.8,26.4
  dark o -3.4,23 0.8,0.6; o 3,22.6 0.8,0.6; o -2.6,1.6 1.3,0.7; o 2.6,1.6 1.3,0.7
  """

pub const cactus = """
  paint 5 ~ -2,19 -8.6,20 -10.6,24 -10.6,30; ~ 2,23 8,23.6 10.4,27.6 10.4,33
  paint ~ -4.4,10! -5,24 -4,36 0,39.4 4,36 5,24 4.4,10! z
  line ~ -1.6,12 -2,24 -1.4,35; ~ 1.6,12 2,24 1.4,35
  line -13,28 -15.2,28.8; -13,24 -15.2,23.4; -10.6,32.4 -11,34.6; -4.8,31 -6.8,32; -4.7,14 -7,14
  line 12.8,31 15,32; 12.8,27 15,26.4; 10.4,35.4 11,37.6; 4.6,33 6.6,34.2; 4.8,17 7,17.4; 4.6,13 6.8,12.6
  white -7,8 -5.2,0 5.2,0 7,8 z; -8,8 8,8 8,11 -8,11 z  # pot
  line -6,4 -4,5.6 -2,3.4 0,5.6 2,3.4 4,5.6 6,4
  white -3,42.6 -1.6,39 1.6,39 3,42.6 1,41.4 0,43.4 -1,41.4 z  # flower
  """

pub const cuckoo_clock = """
  line -5,14 -5,6; 5,14 5,9; 0,14 1,3.6
  deep o -5,3.4 1.7,3.4; o 5,6 1.7,3.4  # weights
  white o 1.1,2.2 2,2.2
  paint -10,14 10,14 10,31 0,39 -10,31 z
  deep 2.8 -13,29 0,40; 13,29 0,40
  white o 0,21.6 6,6
  line -2.6,24 0,21.6 4,23.6
  dot 0,26.2 4.6,21.6 0,17 -4.6,21.6
  dark ~ -2,29.4! -2,33 0,34.6 2,33 2,29.4! z
  line -2,32 -4,34.6 -5,32.4 -7,36 -8,33.8 -10,37.4  # the cuckoo, on its spring
  white ~ -18,41! -15.4,39.8! -17.6,38.4! -15,38.4! -12.4,36.2 -9,37.4 -7,40.6! -11,39.8! -13.4,42.4 -15.4,41.2! z
  dot -13.6,40.4
  """

pub const watering_can = """
  deep 2 ~ 9,19 15,19 17,12 10,4.6; ~ -3,20 -1.4,28 6,28 8,20  # handles
  paint -5,3 -15.4,22 -13.4,23.4 -4,10 z  # spout
  deep -14.8,20.6 -18.6,23.6 -13.4,27.6 -12,22.6 z
  paint ~ -6.4,0! -5,21! 2.4,20.2 10,21! 11.4,0! z
  white o 2.5,21 7.5,1.4
  line ~ -6.1,4 2.4,3.2 11.1,4; ~ -5.3,16.6 2.4,15.8 10.3,16.6; -17,27.4 -18,29.6; -15.6,28.6 -16,31.4
  white ~ 2.4,13.6! 0.4,9 2.4,6.6 4.4,9 z
  """

pub const pretzel = """
  paint 4.4 ~ 9,5.6 3,15 -2,24 -8,28.4 -14,24 -14.6,14 -9,5 0,2.4
  paint 4.4 ~ 0,2.4 9,5 14.6,14 14,24 8,28.4 2,24 -3,15 -9.6,4.4
  deep 3.8 4.4,12.8 9.6,4.4
  line -14.6,20 -13.8,21; -11,27 -9.8,27.4; -6,27 -5,26.4; -13.6,12 -13,11; 6,27.4 7,28; 12,26.6 12.6,25.6
  line 15,19 14.6,18; 13.4,11.6 12.6,11; -3.6,3 -2.6,2.4; 2,2.4 3.2,3; 0,20 0.6,19
  """

pub const sofa = """
  dark -14,4 -13.6,0 -12.4,0 -11.6,4 z; 14,4 13.6,0 12.4,0 11.6,4 z
  paint ~ -14,11! -14,21 -9,24 -5,24.6! 0,27.4 5,24.6! 9,24 14,21 14,11! z
  dot -8,20 0,22.6 8,20 -4,17.6 4,17.6
  deep -14,4 14,4 14,8.4 -14,8.4 z
  paint 4.4 -10,10.6 -2.4,10.6; 2.4,10.6 10,10.6
  deep ~ -16,4! -16,12.6! -18,15.6 -15,18.4 -12,15.6 -11.8,4! z; ~ 16,4! 16,12.6! 18,15.6 15,18.4 12,15.6 11.8,4! z
  white ~ 4,12.6! 5,16 4.6,20! 8,19 11.6,19.4! 10.6,16 11,12.4! 8,13.2 z  # cushion
  line o -15,15.4 1.2,1.2; o 15,15.4 1.2,1.2
  """

pub const bicycle = """
  paint o -10.4,7.8 7.8,7.8; o 10.4,7.8 7.8,7.8
  white o -10.4,7.8 5.4,5.4; o 10.4,7.8 5.4,5.4
  line -15.8,7.8 -5,7.8; -13.1,3.1 -7.7,12.5; -13.1,12.5 -7.7,3.1; 7.7,3.1 13.1,12.5; 7.7,12.5 13.1,3.1; 5,7.8 15.8,7.8
  deep 1.8 10.4,7.8 4.6,19.6; 10.4,7.8 1,7.4; -6.8,20 4.6,19.6; -7,19 1,7.4; 1,7.4 5.4,23; -10.4,7.8 -5.6,26
  white o 1,7.4 2,2
  line 1,7.4 -0.6,3.4; -2.2,3.4 1,3.4
  white 1.4 ~ -5.6,26 -4,28.4 0,28  # handlebar
  dark ~ 1.6,24.2! 6,25 9,24.8 8,23 z
  paint -14.6,25.6 -6.6,25.6 -7.8,20 -13.4,20 z  # basket
  line -14,22.8 -7.2,22.8; -10.6,25.6 -10.6,20
  """

pub const boot = """
  line ~ 9,33 11.6,37.6 13,35.6 11,32  # loop
  paint ~ -3.6,33! -2.4,22 -3,14 -8,11 -14,9 -15.6,3! 11.6,3! 12,9 10.6,17 12,33! z
  deep -4.2,29.4 12.4,29.4 12.6,33.6 -4.4,33.6 z; ~ -10,10.4! -14,9 -15.6,3! -8,3! -8.2,7 z
  dark -16,3 -15.4,0.6 -1,0.6 3.6,2 3.6,0 11.6,0 12,3 z
  line ~ -2.8,15.6 0,14 3,14.6; ~ -2.4,18.6 0,17.6 2,18
  white o 5,23 2.4,2.4
  """

pub const bathtub = """
  white 1.3 ~ 14.4,17 14.6,30 12.4,35.4 8,35  # shower
  deep 8.6,36.4 3.6,34.6 7.6,30.6 z
  line 3.6,32 1.6,29.6; 5.2,30.8 4,28; 2.4,33.6 -0.4,32.4
  white ~ -14,17! -14.6,21 -11,22.6! -8,26 -4,24! -1,25 1.6,22.4! 5.6,23.4 8,20.6! 11,20 12,17! z  # foam
  line o -12,28 1.5,1.5; o -7,31 1,1; o -13.6,33 0.8,0.8
  white ~ -7.6,5! -9,1.6 -12,0! -13,1! -11.4,2.6 -11.6,7! z; ~ 7.6,5! 9,1.6 12,0! 13,1! 11.4,2.6 11.6,7! z
  paint ~ -16,16! -14,8 -8,4 0,3.6 8,4 14,8 16,16! z
  deep 2.4 -16.6,16.6 16.6,16.6
  """
