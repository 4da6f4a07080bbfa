# leg.txt, with its back seam opened and a gusset set in.
ease 4

panel outer patches 120
  edge top 0,0 400,0
  edge back 400,0 330,500 300,1200
  edge hoof 300,1200 100,1200
  edge front 100,1200 70,500 0,0
  area 200,1200 radius 200 patches 50 fade 700
panel inner mirrors outer

panel gusset patches 120
  edge top 0,0 150,0
  edge inner 150,0 75,1203
  edge outer 75,1203 0,0

seam front outer.front inner.front
seam back-outer outer.back gusset.outer
seam back-inner inner.back gusset.inner
