name                              | kcal |  fat | saturated | carbs | fiber | sugars | protein | sodium |   cup | piece
Almonds                           |  579 | 49.9 |       3.8 |  21.6 |  12.5 |    4.4 |    21.2 |      1 |   143 |
Apple                             |   52 |  0.2 |         0 |  13.8 |   2.4 |   10.4 |     0.3 |      1 |   125 | 182 whole
Avocado                           |  160 | 14.7 |       2.1 |   8.5 |   6.7 |    0.7 |       2 |      7 |   150 | 136 whole
Bacon                             |  417 | 39.7 |      13.3 |   1.3 |     0 |      1 |    12.6 |    662 |       | 28 slice
Baking powder                     |   53 |    0 |         0 |  27.7 |   0.2 |      0 |       0 |  10600 |   221 |
Baking soda                       |    0 |    0 |         0 |     0 |     0 |      0 |       0 |  27360 |   221 |
Banana                            |   89 |  0.3 |       0.1 |  22.8 |   2.6 |   12.2 |     1.1 |      1 |   150 | 118 whole
Beef chuck                        |  244 |   18 |       7.3 |     0 |     0 |      0 |    19.2 |     62 |       |
Bell pepper                       |   31 |  0.3 |         0 |     6 |   2.1 |    4.2 |       1 |      4 |   149 | 119 whole
Black beans, canned and drained   |  114 |  0.5 |       0.1 |    20 |   7.5 |    0.3 |     7.5 |    230 |   172 | 250 can
Black pepper                      |  251 |  3.3 |       1.4 |    64 |  25.3 |    0.6 |    10.4 |     20 |   110 |
Bread, white                      |  266 |  3.3 |       0.7 |  49.4 |   2.7 |    5.7 |     8.9 |    490 |       | 29 slice
Breadcrumbs                       |  395 |  5.3 |       1.2 |    72 |   4.5 |    6.2 |    13.4 |    732 |   108 |
Broccoli                          |   34 |  0.4 |         0 |   6.6 |   2.6 |    1.7 |     2.8 |     33 |    91 |
Brown sugar                       |  380 |    0 |         0 |  98.1 |     0 |     97 |     0.1 |     28 |   220 |
Butter, unsalted                  |  717 | 81.1 |      51.4 |   0.1 |     0 |    0.1 |     0.9 |     11 |   227 | 113 stick
Buttermilk                        |   40 |  0.9 |       0.5 |   4.8 |     0 |    4.8 |     3.3 |    190 |   245 |
Cabbage                           |   25 |  0.1 |         0 |   5.8 |   2.5 |    3.2 |     1.3 |     18 |    89 |
Carrot                            |   41 |  0.2 |         0 |   9.6 |   2.8 |    4.7 |     0.9 |     69 |   128 | 61 whole
Celery                            |   16 |  0.2 |         0 |     3 |   1.6 |    1.3 |     0.7 |     80 |   101 | 40 stalk
Cheddar                           |  403 | 33.1 |      21.1 |   1.3 |     0 |    0.5 |    24.9 |    621 |   113 |
Chicken breast, skinless          |  120 |  2.6 |       0.6 |     0 |     0 |      0 |    22.5 |     45 |       | 200 whole
Chicken stock                     |    6 |  0.2 |         0 |   0.4 |     0 |    0.4 |     0.6 |    371 |   240 |
Chicken thigh, boneless with skin |  221 | 16.6 |       4.5 |   0.3 |     0 |      0 |    16.5 |     81 |       | 130 whole
Chickpeas, canned and drained     |  139 |  2.8 |       0.2 |  22.5 |   6.4 |      4 |     7.1 |    246 |   164 | 253 can
Chili powder                      |  282 | 14.3 |       2.5 |  49.7 |  34.8 |    7.2 |    13.5 |   2867 |   128 |
Chocolate, dark                   |  598 | 42.6 |      24.5 |  45.9 |  10.9 |     24 |     7.8 |     20 |   170 |
Coconut milk                      |  197 | 21.3 |      18.9 |   2.8 |     ? |      ? |       2 |     13 |   226 | 400 can
Cod                               |   82 |  0.7 |       0.1 |     0 |     0 |      0 |    17.8 |     54 |       |
Cornstarch                        |  381 |  0.1 |         0 |  91.3 |   0.9 |      0 |     0.3 |      9 |   128 |
Cream, heavy                      |  340 | 36.1 |        23 |   2.9 |     0 |    2.9 |     2.8 |     27 |   238 |
Cumin                             |  375 | 22.3 |       1.5 |  44.2 |  10.5 |    2.3 |    17.8 |    168 |    96 |
Duck, boneless with skin          |  404 | 39.3 |      13.2 |     0 |     0 |      0 |    11.5 |     63 |       |
Egg, large                        |  143 |  9.5 |       3.1 |   0.7 |     0 |    0.4 |    12.6 |    142 |   243 | 50 whole
Eggplant                          |   25 |  0.2 |         0 |   5.9 |     3 |    3.5 |       1 |      2 |    82 | 458 whole
Feta                              |  264 | 21.3 |      14.9 |   4.1 |     0 |    4.1 |    14.2 |   1116 |   150 |
Fish sauce                        |   35 |    0 |         0 |   3.6 |     0 |    3.6 |     5.1 |   7851 |   288 |
Flour, all-purpose                |  364 |    1 |       0.2 |  76.3 |   2.7 |    0.3 |    10.3 |      2 |   125 |
Garam masala                      |  379 |   15 |         ? |    45 |     ? |      ? |      15 |      ? |    96 |
Garlic                            |  149 |  0.5 |       0.1 |  33.1 |   2.1 |      1 |     6.4 |     17 |   136 | 3 clove
Ginger                            |   80 |  0.8 |       0.2 |  17.8 |     2 |    1.7 |     1.8 |     13 |    96 |
Ground beef, 20% fat              |  254 |   20 |       7.6 |     0 |     0 |      0 |    17.2 |     66 |       |
Ground pork                       |  263 | 21.2 |       7.9 |     0 |     0 |      0 |    16.9 |     56 |       |
Ground turkey                     |  150 |  8.3 |       2.2 |     0 |     0 |      0 |    18.7 |     69 |       |
Honey                             |  304 |    0 |         0 |  82.4 |   0.2 |   82.1 |     0.3 |      4 |   339 |
Kidney beans, canned and drained  |  124 |  1.1 |       0.2 |  21.5 |   5.5 |    3.8 |       8 |    231 |   177 | 266 can
Lamb shoulder                     |  264 | 21.5 |       9.3 |     0 |     0 |      0 |    16.6 |     61 |       |
Lemon juice                       |   22 |  0.2 |         0 |   6.9 |   0.3 |    2.5 |     0.4 |      1 |   244 |
Lentils, dry                      |  352 |  1.1 |       0.2 |  63.4 |  10.7 |      2 |    24.6 |      6 |   192 |
Maple syrup                       |  260 |  0.1 |         0 |    67 |     0 |   60.5 |       0 |     12 |   315 |
Mayonnaise                        |  680 | 74.9 |      11.7 |   0.6 |     0 |    0.6 |       1 |    635 |   220 |
Milk, whole                       |   61 |  3.3 |       1.9 |   4.8 |     0 |    4.8 |     3.2 |     43 |   244 |
Mirin                             |  241 |    0 |         0 |  43.2 |     0 |      ? |     0.3 |      3 |   288 |
Miso                              |  198 |    6 |         1 |  25.4 |   5.4 |    6.2 |    12.8 |   3728 |   275 |
Mozzarella                        |  300 | 22.4 |      13.2 |   2.2 |     0 |      1 |    22.2 |    627 |   112 |
Mushrooms                         |   22 |  0.3 |       0.1 |   3.3 |     1 |      2 |     3.1 |      5 |    70 | 18 whole
Mustard                           |   60 |  3.3 |       0.2 |   5.8 |     4 |    0.9 |     3.7 |   1104 |   249 |
Oats                              |  379 |  6.5 |       1.1 |  67.7 |  10.1 |      1 |    13.2 |      6 |    81 |
Olive oil                         |  884 |  100 |      13.8 |     0 |     0 |      0 |       0 |      2 |   216 |
Onion                             |   40 |  0.1 |         0 |   9.3 |   1.7 |    4.2 |     1.1 |      4 |   160 | 110 whole
Paprika                           |  282 | 12.9 |       2.1 |    54 |  34.9 |   10.3 |    14.1 |     68 |   109 |
Parmesan                          |  392 | 25.8 |      16.4 |   3.2 |     0 |    0.8 |    35.8 |   1376 |   100 |
Parsley                           |   36 |  0.8 |       0.1 |   6.3 |   3.3 |    0.9 |       3 |     56 |    60 |
Pasta, dry                        |  371 |  1.5 |       0.3 |  74.7 |   3.2 |    2.7 |      13 |      6 |       |
Peanut butter                     |  598 | 51.4 |      10.3 |  22.3 |     5 |   10.5 |    22.2 |    426 |   258 |
Peas                              |   77 |  0.4 |       0.1 |  13.6 |   4.5 |      5 |     5.2 |    108 |   134 |
Pork belly                        |  518 |   53 |      19.3 |     0 |     0 |      0 |     9.3 |     32 |       |
Pork shoulder                     |  236 |   18 |       6.2 |     0 |     0 |      0 |    17.2 |     65 |       |
Potato                            |   77 |  0.1 |         0 |  17.5 |   2.1 |    0.8 |     2.1 |      6 |   150 | 213 whole
Rice, white and dry               |  365 |  0.7 |       0.2 |    80 |   1.3 |    0.1 |     7.1 |      5 |   185 |
Salmon                            |  208 | 13.4 |       3.1 |     0 |     0 |      0 |    20.4 |     59 |       |
Salt                              |    0 |    0 |         0 |     0 |     0 |      0 |       0 |  38758 |   292 |
Scallion                          |   32 |  0.2 |         0 |   7.3 |   2.6 |    2.3 |     1.8 |     16 |   100 | 15 stalk
Sesame oil                        |  884 |  100 |      14.2 |     0 |     0 |      0 |       0 |      0 |   218 |
Shrimp, peeled                    |   85 |  0.5 |       0.1 |     0 |     0 |      0 |    20.1 |    119 |       |
Sour cream                        |  198 | 19.4 |      10.1 |   4.6 |     0 |    3.4 |     2.4 |     31 |   230 |
Soy sauce                         |   53 |  0.6 |       0.1 |   4.9 |   0.8 |    0.4 |     8.1 |   5493 |   255 |
Spinach                           |   23 |  0.4 |       0.1 |   3.6 |   2.2 |    0.4 |     2.9 |     79 |    30 |
Sugar                             |  387 |    0 |         0 |   100 |     0 |   99.8 |       0 |      1 |   200 |
Sweet potato                      |   86 |  0.1 |         0 |  20.1 |     3 |    4.2 |     1.6 |     55 |   133 | 130 whole
Tofu, firm                        |  144 |  8.7 |       1.3 |   2.8 |   2.3 |      ? |    17.3 |     14 |   252 |
Tomato                            |   18 |  0.2 |         0 |   3.9 |   1.2 |    2.6 |     0.9 |      5 |   180 | 123 whole
Tomato paste                      |   82 |  0.5 |       0.1 |  18.9 |   4.1 |   12.2 |     4.3 |     59 |   262 |
Tomatoes, canned                  |   16 |  0.3 |         0 |   3.5 |   1.9 |    2.6 |     0.8 |    115 |   240 | 400 can
Vegetable oil                     |  884 |  100 |       7.4 |     0 |     0 |      0 |       0 |      0 |   218 |
Vinegar                           |   21 |    0 |         0 |   0.9 |     0 |    0.4 |       0 |      5 |   239 |
Water                             |    0 |    0 |         0 |     0 |     0 |      0 |       0 |      0 | 236.6 |
Wine, red                         |   85 |    0 |         0 |   2.6 |     0 |    0.6 |     0.1 |      4 |   235 |
Yogurt, plain                     |   61 |  3.3 |       2.1 |   4.7 |     0 |    4.7 |     3.5 |     46 |   245 |
Zucchini                          |   17 |  0.3 |       0.1 |   3.1 |     1 |    2.5 |     1.2 |      8 |   124 | 196 whole
