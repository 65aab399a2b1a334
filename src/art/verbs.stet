// The verb, who is still in its nightshirt, and what stands at each end of its dash.

// It runs to the right, with one foot on the origin. Its shirt has room for a word.
pub const sprinter = """
  line ~ -5,10 -11,6.4 -17,9; ~ 4,10 6,5.6 1,1.6  # legs
  dark ~ -16.4,10.4! -19,9 -20,4.4! -16.4,7 z; ~ -1,0! 0,2.4 4,2 6.4,0! z
  white 2.6 ~ -5,24 -12,23.6 -16.6,27; ~ 6,24 12.6,22.6 17,26  # arms
  white o -17.8,28.2 1.7,1.6; o 18.2,27.2 1.7,1.6
  white ~ -3,28! -10,23 -14,16 -17,12! -11,9.4 -5,10.2 1,8.6 7,9.8 13,10! 13,18 7,27.6! z
  white 2.2 7,32.4 11.4,32  # nose
  white o 2.6,32.4 5.6,5.4
  white o 2.6,33.6 1.5,1.8; o 5.8,33.6 1.5,1.8
  dot 3.2,33.6 6.4,33.6
  dark ~ 1.4,30.2! 6,30.2! 3.8,28.2 z
  white ~ -3,33.4! -7,35 -11,32.6! -9,38.4 -2,41 6,37! 1,36.2 z  # nightcap
  line 1.6,36.4 0.4,40.2; -1.6,34.8 -3.4,40.8; -5,34.6 -7.4,39.6
  white o -11.8,31.6 1.6,1.6
  """

// It has landed on its belly, with its head to the right.
pub const casualty = """
  line ~ -14,7 -19,7.6 -21,12.6; ~ -14,3.4 -20,2.4 -24.6,5  # legs
  dark ~ -19.6,13! -22,14.6 -26,13! -22,12.2 z; ~ -23.8,6.2! -26.6,5.8 -28,1.6! -24.6,3.4 z
  white ~ 14,9! 0,10 -10,9.6 -17,10.4! -15.6,7.4 -17,4.6 -15.6,2.4 -16.6,0! 0,0 14,0.4! 16,4.6 z
  white 2.2 ~ 15,1.8 22,1.2 27,3.4  # arm
  white o 28.2,4.2 1.6,1.5
  white 2 23,7 26,7.6  # nose
  white o 19,7 5,4.8
  line 16.8,8.8 18.8,6.8; 16.8,6.8 18.8,8.8; 20.4,9 22.4,7; 20.4,7 22.4,9; ~ 17.4,4.4 18.6,5 19.8,4.2 21,5
  white ~ 14.2,8.6! 12,11.6 8.6,11.6! 13,15 18,14.4 22,11! 18,10.6 z  # nightcap
  line 18.6,10.8 17,14.6; 15.8,9.8 13.6,15
  white o 7.6,11.6 1.4,1.4
  """

pub const period = """
  line -2,4 -2.6,0.3 -5,0.3; 2,4 2.6,0.3 5,0.3; 5,10 8,12; 7.4,7 9,29
  dark o 0,9.6 6.2,6.2
  white o -3,11 1.7,2; o 0.8,11 1.7,2
  dot -3.6,11.5 0.2,11.5
  white 9,29 18,28.4 17.6,22.4 8.6,23 z  # the checkered flag
  dark 9,29 12,28.8 11.8,25.8 8.8,26 z; 15,28.6 18,28.4 17.8,25.4 14.8,25.6 z; 11.8,25.8 14.8,25.6 14.6,22.6 11.6,22.8 z
  """

// The blanket is still in the air, and the alarm clock still ringing.
pub const bed = """
  white 1.5 -12,0.7 -12,15; 11,0.7 11,9.6  # posts
  white -11.2,3.4 10.2,3.4 10.2,7 -11.2,7 z
  white ~ -11,7! -10.6,10.6! -7.4,9.8 -4,10.8! -3.6,7! z  # pillow
  white ~ 10,7! 5,9 3.6,14 6,20! 9,18.4 13.6,19.6! 10.4,14 z  # blanket
  line ~ 4,11.6 7,12 10,11; ~ 4,16 7.6,15.4 11,15.8; ~ 7.6,8 7,14 9,18.4
  white o -14.2,22 1.3,1.1; o -9.4,22.4 1.3,1.1; o -11.7,19 3.1,3.1  # alarm clock
  line -13.2,20 -11.7,19 -11.2,21.2; -15.6,24 -16.6,25.6; -12,24.2 -12,26.4; -8,24.4 -6.8,26
  """
