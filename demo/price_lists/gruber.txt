# Thick, clean butt logs for joinery.
mill Schreinerholz Gruber

grade Fichte A
  thinnest   35 cm
  thickest   any
  knots      10 mm
  rot         0 %
  bend        5 mm/m
  allowance  20 cm
  middle          40-49   50+
  length 300 cm   150     185
  length 500 cm   165     210
