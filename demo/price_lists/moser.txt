# Pallet wood, and pulpwood from the tops.
mill Paletten Moser

grade Palette
  thinnest   16 cm
  thickest   70 cm
  knots      any
  rot        20 %
  bend       30 mm/m
  allowance   5 cm
  middle          16-24   25+
  length 240 cm   52      58
  length 360 cm   54      61

grade Industrieholz
  thinnest    8 cm
  thickest   40 cm
  knots      any
  rot        30 %
  bend       any
  allowance   0 cm
  middle          8+
  length 200 cm   36
