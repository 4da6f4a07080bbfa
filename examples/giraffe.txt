# A parade giraffe, 4.8 m tall. Lengths are in millimeters, and y points down.
# The left side's panels are drawn where they sit on the animal, which faces left.
ease 6

panel head-left patches 75
  edge face 200,330 230,260 430,150 600,50 740,30 860,80 920,170
  edge neck 920,170 720,420
  edge jaw 720,420 600,430 420,410 260,410 210,380 200,330
  area 260,330 radius 120 patches 40 fade 400
panel head-right mirrors head-left

# A gusset from the nose to the back of the head.
panel face patches 60
  edge left 0,0 -40,70 -80,295 -95,492 -80,632 -45,757 0,855
  edge right 0,855 45,757 80,632 95,492 80,295 40,70 0,0
  area 0,60 radius 120 patches 40 fade 400

panel neck-left patches 190
  edge head 720,420 920,170
  edge mane 920,170 1130,560 1400,1050 1700,1500 2050,1850
  edge base 2050,1850 1750,2130 1350,2300
  edge throat 1350,2300 1220,1750 1040,1150 860,680 720,420
  area 820,295 radius 160 patches 90 fade 1100
panel neck-right mirrors neck-left

# A dart rounds the belly.
panel body-left patches 220
  edge neck 1350,2300 1750,2130 2050,1850
  edge spine 2050,1850 2350,2020 2700,2150 3000,2260 3180,2400
  edge rump 3180,2400 3260,2650 3230,2950
  edge hind 3230,2950 2730,3000
  edge flank 2730,3000 2530,3050 2350,3070
  edge dart-back 2350,3070 2300,2720
  edge dart-front 2300,2720 2250,3070
  edge ribs 2250,3070 2060,3060 1880,3020
  edge fore 1880,3020 1420,3000
  edge chest 1420,3000 1320,2750 1310,2500 1350,2300
  area 1650,3150 radius 200 patches 150 fade 450
  area 2980,3100 radius 200 patches 150 fade 450
panel body-right mirrors body-left

# A gusset from the chest to the tail. It's seen from below, so the animal's left is on the right.
panel belly patches 140
  edge chest-left 0,0 110,170 190,410 220,675
  edge fore-left 220,675 220,1135
  edge ribs-left 220,1135 250,1317 260,1507
  edge flank-left 260,1507 250,1688 220,1892
  edge hind-left 220,1892 220,2394
  edge rump-left 220,2394 150,2685 0,2900
  edge rump-right 0,2900 -150,2685 -220,2394
  edge hind-right -220,2394 -220,1892
  edge flank-right -220,1892 -250,1688 -260,1507
  edge ribs-right -260,1507 -250,1317 -220,1135
  edge fore-right -220,1135 -220,675
  edge chest-right -220,675 -190,410 -110,170 0,0

# Each leg has an outer and an inner panel, and is open at the hoof.
panel fore-left-outer patches 140
  edge top 1420,3000 1880,3020
  edge back 1880,3020 1780,3400 1720,3780 1730,3900 1690,4050 1680,4600 1710,4800
  edge hoof 1710,4800 1500,4800
  edge front 1500,4800 1550,4600 1545,4050 1510,3900 1520,3780 1480,3400 1420,3000
  area 1610,4800 radius 450 patches 50 fade 1300
panel fore-left-inner mirrors fore-left-outer
panel fore-right-outer mirrors fore-left-outer
panel fore-right-inner mirrors fore-left-inner

panel hind-left-outer patches 140
  edge top 2730,3000 3230,2950
  edge back 3230,2950 3200,3350 3230,3700 3290,3850 3250,4050 3230,4600 3250,4800
  edge hoof 3250,4800 3040,4800
  edge front 3040,4800 3095,4600 3105,4050 3070,3850 3010,3680 2860,3350 2730,3000
  area 3150,4800 radius 450 patches 50 fade 1300
panel hind-left-inner mirrors hind-left-outer
panel hind-right-outer mirrors hind-left-outer
panel hind-right-inner mirrors hind-left-inner

seam face-left head-left.face face.left
seam face-right head-right.face face.right
seam jaw head-left.jaw head-right.jaw
seam collar-left head-left.neck neck-left.head
seam collar-right head-right.neck neck-right.head
seam mane neck-left.mane neck-right.mane
seam throat neck-left.throat neck-right.throat
seam shoulder-left neck-left.base body-left.neck
seam shoulder-right neck-right.base body-right.neck
seam spine body-left.spine body-right.spine
seam dart-left body-left.dart-back body-left.dart-front
seam dart-right body-right.dart-back body-right.dart-front

seam chest-left body-left.chest belly.chest-left
seam chest-right body-right.chest belly.chest-right
seam ribs-left body-left.ribs belly.ribs-left
seam ribs-right body-right.ribs belly.ribs-right
seam flank-left body-left.flank belly.flank-left
seam flank-right body-right.flank belly.flank-right
seam rump-left body-left.rump belly.rump-left
seam rump-right body-right.rump belly.rump-right

seam fore-left-top fore-left-outer.top body-left.fore
seam fore-left-under fore-left-inner.top belly.fore-left
seam fore-left-front fore-left-outer.front fore-left-inner.front
seam fore-left-back fore-left-outer.back fore-left-inner.back
seam fore-right-top fore-right-outer.top body-right.fore
seam fore-right-under fore-right-inner.top belly.fore-right
seam fore-right-front fore-right-outer.front fore-right-inner.front
seam fore-right-back fore-right-outer.back fore-right-inner.back
seam hind-left-top hind-left-outer.top body-left.hind
seam hind-left-under hind-left-inner.top belly.hind-left
seam hind-left-front hind-left-outer.front hind-left-inner.front
seam hind-left-back hind-left-outer.back hind-left-inner.back
seam hind-right-top hind-right-outer.top body-right.hind
seam hind-right-under hind-right-inner.top belly.hind-right
seam hind-right-front hind-right-outer.front hind-right-inner.front
seam hind-right-back hind-right-outer.back hind-right-inner.back
