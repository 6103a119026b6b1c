# Construction timber. Prices are in euros for a cubic meter under bark.
mill Sägewerk Huber

grade Fichte B
  thinnest   14 cm
  thickest   55 cm
  knots      40 mm
  rot         0 %
  bend       10 mm/m
  allowance  10 cm
  middle          15-19   20-24   25-39    40+
  length 400 cm   78,00   94,00   104,00   98,00
  length 500 cm   80,00   97,50   108,00   101,00

grade Fichte C
  thinnest   14 cm
  thickest   55 cm
  knots      80 mm
  rot         0 %
  bend       20 mm/m
  allowance  10 cm
  middle          15-19   20-24   25+
  length 400 cm   62,00   76,00   85,00
  length 500 cm   -       78,00   88,00
