// The people and the animals. Each stands on the origin, and has just seen what's coming from the
// left.

pub const aunt = """
  line -3,7 -3.5,1; 3,7 4.5,1  # legs
  dark ~ -3,0! -3,1.8 -6,1.5 -8,0! z; ~ 4,0! 4,1.8 7,1.5 9,0! z
  paint 2.6 ~ -4,23 -9,23.5 -12,28; ~ 4,23 9,21 12.5,24  # arms
  line ~ 10.5,18 13.3,25.5 16,18  # handbag
  deep 10,18 16.5,18 17.5,12.5 9,12.5 z
  white o -12.6,29.4 1.5,1.6; o 13.3,25.2 1.5,1.5
  paint ~ -4,25! -6.5,20.5 -5,16! -9,11.5 -11,6! -5,5 0,5.8 5,5 10,6! 8.4,11.5 5,16! 6,21 4,25! z
  line -5,16 5,16; ~ -4,14 -5.5,10 -6,7; ~ 3.5,14 5,10 5.3,7
  white o -3,23.6 0.9,0.9; o -1.1,22.6 0.9,0.9; o 1.1,22.6 0.9,0.9; o 3,23.6 0.9,0.9  # pearls
  white o -5,29.5 1.8,1.8; o 5,29.5 1.8,1.8; o -5.2,32.4 2,2; o 5.2,32.4 2,2  # curls
  white o 0,30 4.8,5.3
  eye -2.1,31 1.3,31
  dark o -0.5,27.1 0.9,1.1
  paint ~ -4.5,35! -4,39 0,40.2 4,39 4.5,35! z  # hat
  deep ~ -9,34.4! 0,36.4 9,34.4! 0,33.8 z
  line ~ 3,37 5.5,39 7,41
  white o 7.6,42 1.7,1.7
  dot 7.6,42
  """

pub const cook = """
  paint 3.2 -3,9 -4,2; 3,9 4.5,2  # legs
  dark ~ -2.4,0! -3,2 -7,1.8 -9,0! z; ~ 3,0! 3.5,2 7.5,1.8 9.5,0! z
  paint 2.8 ~ -5,21 -10,20 -13,23; ~ 5,21 10,19 12.5,22  # arms
  line 12.5,19 14.6,32  # spoon
  white o 15,34 1.7,2.6; o -13.6,24.4 1.5,1.6; o 13.2,23.2 1.5,1.5
  paint ~ -4.5,24! -8,18 -8.6,11 -6,7! 6,7! 8.6,11 8,18 4.5,24! z
  white ~ -5.5,14! -5.6,8 -5,5! 5,5! 5.6,8 5.5,14! z  # apron
  line -8.6,14.3 8.6,14.3; -2,11 -2,8.5 2,8.5 2,11
  dot -2,20 2,20 -2.2,17 2.2,17
  white o 0,27.6 4.8,4.8
  eye -2,29 1.4,29
  dark ~ -0.4,26.4! -3,26.4 -6.4,27! -4,24.8 z; ~ -0.4,26.4! 2.2,26.4 5.6,27! 3.2,24.8 z
  paint ~ -4.2,34! -7,36.6 -6,40 -3,40.4! 0,42.6 3,40.4! 6,40 7,36.6 4.2,34! z  # hat
  white -4.2,31.4 4.2,31.4 4.2,34 -4.2,34 z
  line -2,34 -2.6,38; 2,34 2.6,38
  """

pub const king = """
  dark ~ -1,0! -1.5,2.4 -5,2 -8,0.4! z; ~ 1,0! 1.5,2.4 5,2 8,0.4! z
  paint 3 ~ -5,22 -10,21 -13,24.5; ~ 5,22 9.5,19 12.5,20  # arms
  line 12.4,13 14.4,31; 14.7,34 15,37; 13.6,35.7 16,35.4  # scepter
  white o 14.6,32.6 1.7,1.7; o -13.7,26 1.5,1.6; o 13.3,20.6 1.5,1.5
  paint ~ -5,25! -9,15 -11,3! 11,3! 9,15 5,25! z  # robe
  white 3 0,22 0,4; ~ -10.5,3.8 0,3.2 10.5,3.8; ~ -5.6,24 0,22 5.6,24
  dot 0,18 0,13 0,8 -8,3.6 -4,3.3 4,3.3 8,3.6 -4.4,23.3 4.4,23.3
  white o 0,30 4.7,5
  white ~ -4.7,29.6! -4,24.6 -0.6,20.6! 3.4,24.4 4.7,29.6! 0,28.2 z  # beard
  eye -2.1,31 1.3,31
  dark o -0.4,26.4 0.9,1.1
  deep -4.6,33.6 -6.4,40.5 -2.6,37.4 0,42 2.6,37.4 6.4,40.5 4.6,33.6 z  # crown
  white o -6.6,41.2 0.8,0.8; o 0,42.8 0.8,0.8; o 6.6,41.2 0.8,0.8
  """

pub const witch = """
  line -2.5,6 -3,1; 2.5,6 3.5,1; 10.5,8 14,34  # legs and broom
  dark ~ -2,0! -2.4,2 -6,1.2 -8.6,2.6! -7,0 z; ~ 2.6,0! 3,2 6,0! z
  white 9.2,9.4 12,9 14.6,0 6.6,0.4 z
  line 10,7 8.8,0.4; 11,7 11.6,0.2; 9,7.8 12.4,7.6
  paint 2.4 ~ -3,20 -8,18.6 -12,21; ~ 3,20 8,18 11.4,20
  white o -13,22 1.4,1.5; o 12.3,20.6 1.5,1.5
  paint ~ -3,22! -6,13 -10,4! -6.5,6! -4,3.6! -1,6! 2,3.6! 4.5,6! 7.6,4.4! 5.4,13 3,22! z
  white 0,12 3,12.4 3.2,9.4 0,9 z  # patch
  line ~ 4,29 7,26 6.4,21; ~ 3,29 5.4,25 4.6,21.6; ~ 5,29 8.6,27 9,23  # hair
  white ~ 0,30.4 4.2,26.4 1.6,21.8 -3.8,21! -3.6,24.4! -9,23.6! -6.6,26.2 -4,27.2! -3,29.6 z
  eye -2,27.2 1.1,27.2
  line ~ -3.4,23.2 -1.4,23.7 0.6,23
  deep ~ -4.4,30.6! -1,37 2,42 8,41! 4,38.6! 4.6,30.6! z  # hat
  paint ~ -10,29.2! 0,31.8 10,30! 0,29.2 z
  """

pub const sailor = """
  paint -5,14 -8,2 -2,2 0,10 2,2 8,2 5,14 z  # trousers
  dark ~ -2.4,0! -3,2 -8,2 -10,0! z; ~ 2.4,0! 3,2 8,2 10,0! z
  paint 2.6 ~ -5,23 -10,24 -11,29; ~ 5,23 10,22.5 13,26.5
  white o -11,30.6 1.5,1.6; o 13.8,27.8 1.5,1.6
  white ~ -5.2,25! -6.2,19 -5.2,14! 5.2,14! 6.2,19 5.2,25! z
  paint 1.5 -5,16.2 5,16.2; -5.4,19.6 5.4,19.6  # stripes
  deep -5.6,25.4 0,21 5.6,25.4 z
  white o -4.8,30 1.1,1.4; o 4.8,30 1.1,1.4; o 0,30 4.6,5
  eye -2,31 1.3,31
  line ~ -2,27 -0.4,27.7 1.4,27; ~ -2,27 -5,25.8 -7,26.4; ~ 4.4,35 8,34.6 11,36; ~ 4.4,34.6 7.6,32.6 10.6,33
  white ~ -4.4,35.4! -7,37.8 0,39.4 7,37.8 4.4,35.4! z  # cap
  deep -4.4,33.6 4.4,33.6 4.4,35.6 -4.4,35.6 z; o 0,40.4 1.5,1.4
  """

pub const goose = """
  line -1,9 -2,1; 4,9 5.5,1
  deep -1.6,1.4 -7,0 -0.6,0 z; 5.8,1.4 1.4,0 7,0 z  # feet
  paint ~ 1,18! 4,27 12,33! 11,28.6! 14.6,28.6! 12,25! 14.4,23.6! 8,18! z  # far wing
  deep -9,36.6 -16,38 -10,34.4 -15.4,32 -8.6,32.6 z  # beak
  paint ~ -6.6,38.6 -3.2,35.6 -3.4,28 -2.6,21 3,19.6 10,19 16,22! 14,14 8,8.4 -1,7.4 -8,11 -9.6,18 -7.4,26 -7.6,31! -10,34.6 z
  eye -6.6,35.6
  deep ~ -3,16! 4,17.4 11.6,16.6! 9,14.4! 10,13! 6.6,12.2! 6.6,10.8! 0,11.4 z  # near wing
  line -8,38.8 -5,39.8
  """

pub const dachshund = """
  paint 1.6 ~ 13,12 16.4,16 16,22  # tail
  deep 2.6 -3.6,7 -3,1.4; 9,7 8,1.4
  paint 2.8 -7,7 -7.6,1.4 -9,1.3; 12,7 13,1.4 11.6,1.3
  paint ~ -10.6,19! -10.8,10 -8,5 0,5 10,5.4 15,8 14.4,13 8,14.2 -2,14.2 -4.6,19! z
  white 1.6 -10.8,15.6 -3.4,15.8  # collar
  paint ~ -7,26.4 -3.2,22.6 -5,18 -10,17.6 -15,18.4! -11.6,20! -17,21 -17,23 -11.4,24 z
  dark o -17.2,22.6 1.2,1.1
  eye -9,23.4
  deep ~ -6,25.6! -1,27.4 4.6,25 3,21.8 -2,22.2 z  # ear
  line ~ 3,11.6 6,12 9,11.4
  """

pub const pig = """
  line ~ 13,16 16,17 17,20 15,20.6 15,18.4 18,18.6  # tail
  deep 3 -2.6,7 -2,1.5; 6,7 5.4,1.5
  paint 3.2 -6.6,7 -7.4,1.6; 9.6,7 10.6,1.6
  deep -10,21 -12,28 -5.6,23.6 z
  paint ~ -13,15 -9,22.6 1,24.6 11,21.6 14,13 9,5.6 0,4.4 -9,6.6 z
  deep ~ -4,22! -1.6,28.6! 2,25 1.4,20.6! z; o -13.6,14 3,3.5  # ear and snout
  dot -14.7,14 -12.6,14
  eye -9.4,19.2 -6,18.6
  line ~ -10.6,9 -8.6,10.6 -6,9.8; ~ 6,14 9.6,13 10.6,9.6; -7.4,0 -7.4,1.6; 10.6,0 10.6,1.6
  """

pub const snail = """
  line ~ -12.4,20 -14,24 -15,28; ~ -9.6,20 -9,25 -8,29.6
  eye -15.2,29.4 -7.8,31
  white ~ -11,21.4 -7.4,18 -6,9 4,5 13,3.6 17.6,0! -8,0! -12.6,3 -13.8,10 -14.6,17.4 z
  dark o -12,15.6 0.9,1.3
  paint ~ 4,26 12.6,22.4 15.4,13 11,5 2,3.6 -5,7.6 -7,15 -3.6,23 z
  line ~ 2,3.6 -2.4,9 -2.6,17 3.6,22 10.4,18.6 11,11.6 6,8.4 1.6,11.6 2.2,16.6 6.2,17 7,13.4 4.8,13
  line ~ -8,2.4 -4,1.6 0,1.8
  """

pub const elephant = """
  line ~ 15,20 18,16 17.6,11; 17.6,11 16.8,9; 17.6,11 18.6,9  # tail
  deep -1,10 -1,0 3.4,0 3.4,10 z; 5.6,10 5.6,0 9.6,0 9.6,10 z
  paint ~ -7,22! 2,28 12,26 16,17 15,8 15.4,0! 9.6,0! 9,8! 4,7.4 -1,8! -1.4,0! -7.4,0! -7,10 z
  paint ~ -4,32.4 2,27 0,18.4 -7,16.6 -13,19 -17.6,25 -18,32 -16.6,38! -13,37! -14,31 -13.2,26 -11.6,25.4! -9.6,30.4 z
  white ~ -10.4,20.4! -13,17.6 -16.6,17.6! -13,15.6 -8.6,18.4! z  # tusk
  deep ~ -3,29! 2,33 8,29.6 7.6,21 2,15.6 -2.4,20! -1.6,24.6 z  # ear
  eye -7,26
  line -17.6,29 -15.8,29; -17.6,32 -15.8,31.8; ~ -6.4,0 -5.4,1.6 -4.4,0! -3.4,1.6 -2.4,0; ~ 10.6,0 11.6,1.6 12.6,0! 13.6,1.6 14.6,0
  """

pub const frog = """
  deep ~ -6,3! -12,13 -15.6,10 -11,2! -17,0! -6,0! z; ~ 6,3! 12,13 15.6,10 11,2! 17,0! 6,0! z
  paint ~ -7,18! -9.4,9 -6,2 0,1.4 6,2 9.4,9 7,18! z
  white o 0,8.4 4.6,6
  paint 2.2 ~ -7,14 -6.6,7 -5,1.2; ~ 7,14 6.6,7 5,1.2
  line -7.6,0 -5,1.4 -2.4,0; 7.6,0 5,1.4 2.4,0
  paint ~ -12,20 -9,25! -8.6,29 -5.4,30.6 -2.2,29 -1.6,26.4! 1.6,26.4! 2.2,29 5.4,30.6 8.6,29 9,25! 12,20 7,15.4 0,14.4 -7,15.4 z
  white o -5.4,27.2 2.2,2.4; o 5.4,27.2 2.2,2.4
  dark o -6.2,27.2 0.7,0.8; o 4.6,27.2 0.7,0.8
  line ~ -8.4,19.4 -5,20.6 -1.6,19.4 1.6,20.4 5,19.4 8.4,20.2
  dot -1.2,23.4 1,23.4
  """

pub const owl = """
  line -3,5 -3,1.6 -5.4,0; -3,1.6 -3,0; -3,1.6 -1,0; 3,5 3,1.6 5.4,0; 3,1.6 3,0; 3,1.6 1,0
  deep ~ -7,22! -12,24 -17,28! -16.4,21.6! -14.6,21.6! -14.6,17.4! -12.4,18! -11.6,13.6! -7,14! z
  deep ~ 7,22! 12,24 17,28! 16.4,21.6! 14.6,21.6! 14.6,17.4! 12.4,18! 11.6,13.6! 7,14! z
  paint ~ -9,36! -3.6,32.4! 0,32.8 3.6,32.4! 9,36! 9.2,27 9.8,16 6.6,6 0,3.6 -6.6,6 -9.8,16 -9.2,27 z
  white o -4.1,26 4,4.2; o 4.1,26 4,4.2
  dark o -5.2,26 1.1,1.2; o 3,26 1.1,1.2
  white -1.5,23 0,24.4 1.5,23 0,19.4 z  # beak
  line ~ -6,17 -4,15 -2,17! 0,15 2,17! 4,15 6,17; ~ -4,13 -2,11 0,13! 2,11 4,13; ~ -2,9 0,7.2 2,9
  """
