Trunk 1: 259.63 EUR, and the quotas cost  36.58 EUR
     0 to  320  log 300 cm x 49 cm   84.90 EUR  Schreinerholz Gruber, Fichte A
   320 to  321  cut
   321 to  831  log 500 cm x 44 cm   76.76 EUR  Sägewerk Huber, Fichte B
   831 to  832  cut
   832 to 1342  log 500 cm x 38 cm   61.24 EUR  Sägewerk Huber, Fichte B
  1342 to 1343  cut
  1343 to 1753  log 400 cm x 30 cm   24.06 EUR  Sägewerk Huber, Fichte C
  1753 to 1754  cut
  1754 to 2164  log 400 cm x 22 cm   11.55 EUR  Sägewerk Huber, Fichte C
  2164 to 2165  cut
  2165 to 2365  log 200 cm x 14 cm    1.12 EUR  Paletten Moser, Industrieholz
  2365 to 2366  cut
  2366 to 2400  waste
Trunk 2:  66.56 EUR, and the quotas cost   0.00 EUR
     0 to   79  waste
    79 to   80  cut
    80 to  325  log 240 cm x 33 cm   11.89 EUR  Paletten Moser, Palette
   325 to  326  cut
   326 to  836  log 500 cm x 29 cm   35.64 EUR  Sägewerk Huber, Fichte B
   836 to  837  cut
   837 to 1082  log 240 cm x 25 cm    6.84 EUR  Paletten Moser, Palette
  1082 to 1083  cut
  1083 to 1593  log 500 cm x 19 cm   11.36 EUR  Sägewerk Huber, Fichte B
  1593 to 1594  cut
  1594 to 1794  log 200 cm x 12 cm    0.83 EUR  Paletten Moser, Industrieholz
  1794 to 1795  cut
  1795 to 1900  waste
Trunk 3: 233.43 EUR, and the quotas cost  62.78 EUR
     0 to   21  waste
    21 to   22  cut
    22 to  532  log 500 cm x 48 cm   91.41 EUR  Sägewerk Huber, Fichte B
   532 to  533  cut
   533 to 1043  log 500 cm x 42 cm   69.99 EUR  Sägewerk Huber, Fichte B
  1043 to 1044  cut
  1044 to 1554  log 500 cm x 34 cm   49.03 EUR  Sägewerk Huber, Fichte B
  1554 to 1555  cut
  1555 to 2065  log 500 cm x 25 cm   21.56 EUR  Sägewerk Huber, Fichte C
  2065 to 2066  cut
  2066 to 2266  log 200 cm x 16 cm    1.44 EUR  Paletten Moser, Industrieholz
  2266 to 2267  cut
  2267 to 2400  waste
Sägewerk Huber has had 4531 of 50000 liters
Schreinerholz Gruber has had 566 of 800 liters
Paletten Moser has had 417 of 20000 liters
