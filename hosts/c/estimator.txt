0 to 100 m
    0 m:  -40+40  -40+40  -40+40
   20 m:  -47+40  -39+40  -19+40
   40 m:  -45+40  -47+40  -38+40
   60 m:  -0+62+40  -0+55  -2+40
   80 m:  -50+40  -50+40  -43+40
  100 m:  -47+40  -40+40  -19+40
  grinding      57.384 t  loads:  3  $   936.46
  leveling 1     5.386 t  loads:  1  $   581.65
  surface       73.314 t  loads:  4  $  8184.66
100 to 180 m
  100 m:  -47+40  -40+40  -19+40
  120 m:  -41+40  -41+40  -24+40
  140 m:  -32+40  -24+40  -21+40
  160 m:  -40+40  -40+40  -40+40
  180 m:  -40+40  -40+40  -40+40
  grinding      48.120 t  loads:  3  $   853.08
  surface       56.532 t  loads:  3  $  6299.33
180 to 240 m
  no quantity: the limits conflict from 240 to 240 m
Trouble spot from 240 to 240 m, with this remedy:
  widen the slope limits by 0.99% each way from 240 to 240 m
$16855.18 for 2 of 3 stretches
Resolve the conflicts and estimate again: the other quantities may change.
