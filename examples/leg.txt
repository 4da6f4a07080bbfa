# A leg in two halves. Lengths are in millimeters, and y points down.
ease 4

panel outer patches 120
  edge top 0,0 400,0
  edge back 400,0 330,500 300,1200
  edge hoof 300,1200 100,1200
  edge front 100,1200 70,500 0,0
  area 200,1200 radius 200 patches 50 fade 700
panel inner mirrors outer

seam front outer.front inner.front
seam back outer.back inner.back ease 2
