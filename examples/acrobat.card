// An acrobat turns a somersault across the ring, in eight poses. Lengths are in millimeters.
size 100 70
ribs 40.05 lpi
lens radius 0.42 thickness 1.07 index 1.56
printer 1200 dpi
viewer distance 600 eyes 63

color night  #1b1f4b
color canvas #b3263a
color cream  #f7e8c9
color gold   #ffc93c
color teal   #19c2b4
color skin   #f0b48a
color hair   #4a2412

layer star
  polygon gold  0 -1  0.24 -0.32  0.95 -0.31  0.38 0.12  0.59 0.81  0 0.4  -0.59 0.81  -0.38 0.12  -0.95 -0.31  -0.24 -0.32

layer scallops
  circle canvas  5 1 5
  circle cream  15 1 5
layer curtain
  polygon canvas   0 0  12 0  10 16  6 31  3 38  6 60  0 60
  line #00000060 0.8  7 0  6 18  2 37  3 60
  line gold 1.4  0 37  3.5 38.5

layer tent
  rect night 0 0 100 70
  use star at 20 14 scale 1.8
  use star at 31 10 turn 20 scale 1.3
  use star at 69 11 turn 40 scale 1.4
  use star at 81 15 turn 10 scale 2
  use star at 15 26 turn 30 scale 1.2
  use star at 87 27 scale 1.2
  rect #8a5a33 0 57 100 13
  use curtain
  use curtain at 100 0 mirror
  use scallops
  use scallops at 20 0
  use scallops at 40 0
  use scallops at 60 0
  use scallops at 80 0
  rect canvas 0 65 100 5
  line gold 0.8  0 65  100 65
  use star at 10 67.8 scale 1.6
  use star at 30 67.8 scale 1.6
  use star at 50 67.8 scale 1.6
  use star at 70 67.8 scale 1.6
  use star at 90 67.8 scale 1.6

layer spotlight
  circle #5b7cff18 0 0 19
  circle #6f9bff28 0 0 16.5
layer shadow
  line #00000090 2.2  -5 0  5 0

// Each limb hangs down from its joint, and the acrobat faces right.
layer arm
  line skin 1.9  0 0  0 9.5
  line gold 2.2  0 7.6  0 7.8
layer shin
  line cream 2.3  0 0  0 6.5
  line canvas 1.9  0 7  1.8 8
layer leg
  line cream 3  0 0  0 6.5
  use shin at 0 6.5
layer bent_leg
  line cream 3  0 0  0 6.5
  use shin at 0 6.5 turn 70
layer folded_leg
  line cream 3  0 0  0 6.5
  use shin at 0 6.5 turn 135

// The hips are at the origin, and the shoulders at (0, -8).
layer trunk
  line skin 1.8  0 -9  0.2 -12
  line teal 4.6  0 0  0 -7.5
  line gold 1.1  -1.9 -2.2  1.9 -2.2
  circle hair -2.6 -15.6 1.5
  circle hair -0.1 -13.6 2.9
  circle skin 0.8 -13 2.4
  circle hair 1.8 -13.4 0.45

layer crouch
  use arm at 0 -8 turn 55
  use bent_leg turn -85
  use trunk
  use bent_leg turn -72
  use arm at 0 -8 turn 35
layer stretch
  use arm at 0 -8 turn -165
  use leg turn 16
  use trunk
  use leg turn 3
  use arm at 0 -8 turn -135
layer tuck
  use folded_leg turn -135
  use trunk
  use folded_leg turn -120
  use arm at 0 -8 turn -35
layer split
  use arm at 0 -8 turn 105
  use leg turn 80
  use trunk
  use leg turn -80
  use arm at 0 -8 turn -105
layer reach
  use arm at 0 -8 turn -120
  use bent_leg turn -50
  use trunk
  use leg turn -15
  use arm at 0 -8 turn -90
layer salute
  use arm at 0 -8 turn 135
  use leg turn 14
  use trunk
  use leg turn -12
  use arm at 0 -8 turn -130

pose ready
  use tent
  use spotlight at 22 46
  use shadow at 20 60.5
  use crouch at 18 47.5 turn 35
pose spring
  use tent
  use spotlight at 30 38
  use shadow at 28 60.5 scale 0.9
  use stretch at 29 40 turn 25
pose tuck_in
  use tent
  use spotlight at 40 29
  use shadow at 39 60.5 scale 0.7
  use tuck at 36 27 turn 100
pose upside_down
  use tent
  use spotlight at 50 26
  use shadow at 50 60.5 scale 0.6
  use split at 50 22 turn 180
pose tuck_out
  use tent
  use spotlight at 60 29
  use shadow at 60 60.5 scale 0.7
  use tuck at 63 31 turn 265
pose open
  use tent
  use spotlight at 68 37
  use shadow at 69 60.5 scale 0.9
  use reach at 68 38 turn 330
pose land
  use tent
  use spotlight at 76 46
  use shadow at 76 60.5
  use crouch at 73 47.5 turn 25
pose ta_da
  use tent
  use spotlight at 78 43
  use shadow at 78 60.5
  use salute at 78 45
  use star at 66 27 turn 15 scale 2.2
  use star at 78 22 scale 2.8
  use star at 89 36 turn 30 scale 2
