Trunk 1: 205.74 EUR, and the quotas cost  85.61 EUR
  The search was too large, so this plan is on a grid of 20 cm.
     0 to  320  log 300 cm x 49 cm   84.90 EUR  Schreinerholz Gruber, Fichte A
   320 to  321  cut
   321 to  339  waste
   339 to  340  cut
   340 to  705  log 360 cm x 45 cm   34.95 EUR  Paletten Moser, Palette
   705 to  706  cut
   706 to  759  waste
   759 to  760  cut
   760 to 1270  log 500 cm x 39 cm   64.48 EUR  Sägewerk Huber, Fichte B
  1270 to 1271  cut
  1271 to 1399  waste
  1399 to 1400  cut
  1400 to 1645  log 240 cm x 30 cm    9.86 EUR  Paletten Moser, Palette
  1645 to 1646  cut
  1646 to 1739  waste
  1739 to 1740  cut
  1740 to 2150  log 400 cm x 22 cm   11.55 EUR  Sägewerk Huber, Fichte C
  2150 to 2151  cut
  2151 to 2400  waste
Trunk 2:   0.00 EUR, and the quotas cost  66.56 EUR
     0 to 1900  waste
Trunk 3:   0.00 EUR, and the quotas cost 296.21 EUR
     0 to 2400  waste
Sägewerk Huber has had 749 of 750 liters
Schreinerholz Gruber has had 566 of 800 liters
Paletten Moser has had 743 of 750 liters
