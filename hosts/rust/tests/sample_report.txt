A swarm's first year, with no harvest
(o young, : pollen, + honey, # ripe, - mostly empty, . bare bar)

day  adults  honey kg  combs                     in flower, and signs
 60    7786       0.0  o.......................  Albizia, Banana, Black-jack, [LowStores]
 74    5510       1.5  o+......................  Albizia, Banana, Black-jack
 88    4391       3.8  o+++....................  Albizia, Banana, Black-jack, Coffee (first rains)
102    5548       5.4  oo##+...................  Albizia, Banana, Black-jack, Coffee (first rains), Eucalyptus
116    8787       8.5  oo+##++.................  Banana, Black-jack, Coffee (first rains), Eucalyptus, Maize (first rains)
130   12807      13.8  oo-#####++..............  Banana, Black-jack, Coffee (first rains), Eucalyptus, Maize (first rains)
144   17100      18.5  ooo+#######++...........  Banana, Black-jack, Eucalyptus, Maize (first rains)
158   22594      20.3  ooo-##########+.........  Banana, Black-jack, Eucalyptus, Maize (first rains)
172   25403      18.7  oo---##########.........  Banana, Black-jack, Eucalyptus
186   23369      15.3  oo-----########.........  Banana, Black-jack
200   19321      12.5  o-------#######.........  Banana, Black-jack
214   14278      10.3  o--------######.........  Banana, Black-jack
228   10153       9.0  o---------#####.........  Banana, Black-jack
242    7781       8.6  o---------#####.........  Banana, Black-jack, Calliandra
256    6702      10.4  o--------+#####.........  Banana, Black-jack, Calliandra
270    6928      14.4  oo-----+#######.........  Banana, Black-jack, Calliandra, Coffee (second rains)
284    8223      22.0  oo-++##########.........  Banana, Black-jack, Calliandra, Coffee (second rains)
298   12317      26.9  ooo+###########++.......  Banana, Black-jack, Calliandra, Coffee (second rains), Maize (second rains), Vernonia
312   18957      31.5  ooo-###############++...  Banana, Black-jack, Calliandra, Coffee (second rains), Maize (second rains), Vernonia
326   26804      33.1  ooo--################+..  Banana, Black-jack, Calliandra, Maize (second rains), Vernonia, [QueenCells]
340   17897      35.4  ooo-##################..  Banana, Black-jack, Vernonia, [Swarmed]
354   18306      35.9  o---##################..  Banana, Black-jack, Vernonia
  3   14775      33.9  oo---#################..  Banana, Black-jack
 17   15238      31.5  oo----################..  Banana, Black-jack
 31   11958      29.5  oo-----###############..  Banana, Black-jack
 45   16220      27.5  o-------##############..  Banana, Black-jack
 59   16216      25.5  o--------#############..  Albizia, Banana, Black-jack

Its second year, with a harvest for each rainy season
(mid-flow is days 115 and 290, end of flow is days 165 and 345, dry season is days 205 and 20, whatever the notes say)

harvest at   leave kg  cut kg  expect kg  wax costs kg  lowest kg  swarms  may leave
mid-flow            0    59.2       57.8          18.8        3.2       1        12%
mid-flow            5    55.3       54.1          17.6        6.2       1        10%
mid-flow           10    49.3       48.5          15.7        9.5       1         7%
mid-flow           15    42.6       42.1          13.6       11.4       1         5%
mid-flow           20    39.4       39.0          12.5       21.6       4         4%
end of flow         0    53.3       47.2          17.0        0.0       2        94%
end of flow         5    54.3       53.3          17.3        0.0       2        77%
end of flow        10    50.5       49.6          16.1        0.8       2        44%
end of flow        15    44.5       43.9          14.2        4.0       2         5%
end of flow        20    45.5       44.9          14.5       14.7       4         5%
dry season          0    52.0       46.0          16.6        0.0       2        83%
dry season          5    45.4       44.9          14.5        2.4       2        14%
dry season         10    41.0       40.6          13.1        4.7       2         5%
dry season         15    50.2       49.5          16.0       12.0       4         6%
dry season         20    43.6       43.1          13.9       17.6       4         5%
