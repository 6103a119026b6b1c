Trunk 1: 296.21 EUR
     0 to  520  log 500 cm x 48 cm  149.33 EUR  Schreinerholz Gruber, Fichte A
   520 to  521  cut
   521 to 1031  log 500 cm x 42 cm   69.99 EUR  Sägewerk Huber, Fichte B
  1031 to 1032  cut
  1032 to 1542  log 500 cm x 35 cm   51.95 EUR  Sägewerk Huber, Fichte B
  1542 to 1543  cut
  1543 to 2053  log 500 cm x 26 cm   23.32 EUR  Sägewerk Huber, Fichte C
  2053 to 2054  cut
  2054 to 2254  log 200 cm x 17 cm    1.62 EUR  Paletten Moser, Industrieholz
  2254 to 2255  cut
  2255 to 2400  waste
Trunk 2:  66.56 EUR
     0 to   79  waste
    79 to   80  cut
    80 to  325  log 240 cm x 33 cm   11.89 EUR  Paletten Moser, Palette
   325 to  326  cut
   326 to  836  log 500 cm x 29 cm   35.64 EUR  Sägewerk Huber, Fichte B
   836 to  837  cut
   837 to 1082  log 240 cm x 25 cm    6.84 EUR  Paletten Moser, Palette
  1082 to 1083  cut
  1083 to 1593  log 500 cm x 19 cm   11.36 EUR  Sägewerk Huber, Fichte B
  1593 to 1594  cut
  1594 to 1794  log 200 cm x 12 cm    0.83 EUR  Paletten Moser, Industrieholz
  1794 to 1795  cut
  1795 to 1900  waste
Trunk 3: 233.43 EUR
     0 to   21  waste
    21 to   22  cut
    22 to  532  log 500 cm x 48 cm   91.41 EUR  Sägewerk Huber, Fichte B
   532 to  533  cut
   533 to 1043  log 500 cm x 42 cm   69.99 EUR  Sägewerk Huber, Fichte B
  1043 to 1044  cut
  1044 to 1554  log 500 cm x 34 cm   49.03 EUR  Sägewerk Huber, Fichte B
  1554 to 1555  cut
  1555 to 2065  log 500 cm x 25 cm   21.56 EUR  Sägewerk Huber, Fichte C
  2065 to 2066  cut
  2066 to 2266  log 200 cm x 16 cm    1.44 EUR  Paletten Moser, Industrieholz
  2266 to 2267  cut
  2267 to 2400  waste
