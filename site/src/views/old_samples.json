{"foods":[{"id":1,"name":"Almonds","per_100_g":[["energy",579000000],["fat",49900000],["saturated_fat",3800000],["carbohydrate",21600000],["fiber",12500000],["sugars",4400000],["protein",21200000],["sodium",1000000]],"cup_weight":143000000,"piece":"whole"},{"id":2,"name":"Apple","per_100_g":[["energy",52000000],["fat",200000],["saturated_fat",0],["carbohydrate",13800000],["fiber",2400000],["sugars",10400000],["protein",300000],["sodium",1000000]],"cup_weight":125000000,"piece":"whole","piece_weight":182000000},{"id":3,"name":"Avocado","per_100_g":[["energy",160000000],["fat",14700000],["saturated_fat",2100000],["carbohydrate",8500000],["fiber",6700000],["sugars",700000],["protein",2000000],["sodium",7000000]],"cup_weight":150000000,"piece":"whole","piece_weight":136000000},{"id":4,"name":"Bacon","per_100_g":[["energy",417000000],["fat",39700000],["saturated_fat",13300000],["carbohydrate",1300000],["fiber",0],["sugars",1000000],["protein",12600000],["sodium",662000000]],"piece":"slice","piece_weight":28000000},{"id":5,"name":"Baking powder","per_100_g":[["energy",53000000],["fat",0],["saturated_fat",0],["carbohydrate",27700000],["fiber",200000],["sugars",0],["protein",0],["sodium",10600000000]],"cup_weight":221000000,"piece":"whole"},{"id":6,"name":"Baking soda","per_100_g":[["energy",0],["fat",0],["saturated_fat",0],["carbohydrate",0],["fiber",0],["sugars",0],["protein",0],["sodium",27360000000]],"cup_weight":221000000,"piece":"whole"},{"id":7,"name":"Banana","per_100_g":[["energy",89000000],["fat",300000],["saturated_fat",100000],["carbohydrate",22800000],["fiber",2600000],["sugars",12200000],["protein",1100000],["sodium",1000000]],"cup_weight":150000000,"piece":"whole","piece_weight":118000000},{"id":8,"name":"Beef chuck","per_100_g":[["energy",244000000],["fat",18000000],["saturated_fat",7300000],["carbohydrate",0],["fiber",0],["sugars",0],["protein",19200000],["sodium",62000000]],"piece":"whole"},{"id":9,"name":"Bell pepper","per_100_g":[["energy",31000000],["fat",300000],["saturated_fat",0],["carbohydrate",6000000],["fiber",2100000],["sugars",4200000],["protein",1000000],["sodium",4000000]],"cup_weight":149000000,"piece":"whole","piece_weight":119000000},{"id":10,"name":"Black beans, canned and drained","per_100_g":[["energy",114000000],["fat",500000],["saturated_fat",100000],["carbohydrate",20000000],["fiber",7500000],["sugars",300000],["protein",7500000],["sodium",230000000]],"cup_weight":172000000,"piece":"can","piece_weight":250000000},{"id":11,"name":"Black pepper","per_100_g":[["energy",251000000],["fat",3300000],["saturated_fat",1400000],["carbohydrate",64000000],["fiber",25300000],["sugars",600000],["protein",10400000],["sodium",20000000]],"cup_weight":110000000,"piece":"whole"},{"id":12,"name":"Bread, white","per_100_g":[["energy",266000000],["fat",3300000],["saturated_fat",700000],["carbohydrate",49400000],["fiber",2700000],["sugars",5700000],["protein",8900000],["sodium",490000000]],"piece":"slice","piece_weight":29000000},{"id":13,"name":"Breadcrumbs","per_100_g":[["energy",395000000],["fat",5300000],["saturated_fat",1200000],["carbohydrate",72000000],["fiber",4500000],["sugars",6200000],["protein",13400000],["sodium",732000000]],"cup_weight":108000000,"piece":"whole"},{"id":14,"name":"Broccoli","per_100_g":[["energy",34000000],["fat",400000],["saturated_fat",0],["carbohydrate",6600000],["fiber",2600000],["sugars",1700000],["protein",2800000],["sodium",33000000]],"cup_weight":91000000,"piece":"whole"},{"id":15,"name":"Brown sugar","per_100_g":[["energy",380000000],["fat",0],["saturated_fat",0],["carbohydrate",98100000],["fiber",0],["sugars",97000000],["protein",100000],["sodium",28000000]],"cup_weight":220000000,"piece":"whole"},{"id":16,"name":"Butter, unsalted","per_100_g":[["energy",717000000],["fat",81100000],["saturated_fat",51400000],["carbohydrate",100000],["fiber",0],["sugars",100000],["protein",900000],["sodium",11000000]],"cup_weight":227000000,"piece":"stick","piece_weight":113000000},{"id":17,"name":"Buttermilk","per_100_g":[["energy",40000000],["fat",900000],["saturated_fat",500000],["carbohydrate",4800000],["fiber",0],["sugars",4800000],["protein",3300000],["sodium",190000000]],"cup_weight":245000000,"piece":"whole"},{"id":18,"name":"Cabbage","per_100_g":[["energy",25000000],["fat",100000],["saturated_fat",0],["carbohydrate",5800000],["fiber",2500000],["sugars",3200000],["protein",1300000],["sodium",18000000]],"cup_weight":89000000,"piece":"whole"},{"id":19,"name":"Carrot","per_100_g":[["energy",41000000],["fat",200000],["saturated_fat",0],["carbohydrate",9600000],["fiber",2800000],["sugars",4700000],["protein",900000],["sodium",69000000]],"cup_weight":128000000,"piece":"whole","piece_weight":61000000},{"id":20,"name":"Celery","per_100_g":[["energy",16000000],["fat",200000],["saturated_fat",0],["carbohydrate",3000000],["fiber",1600000],["sugars",1300000],["protein",700000],["sodium",80000000]],"cup_weight":101000000,"piece":"stalk","piece_weight":40000000},{"id":21,"name":"Cheddar","per_100_g":[["energy",403000000],["fat",33100000],["saturated_fat",21100000],["carbohydrate",1300000],["fiber",0],["sugars",500000],["protein",24900000],["sodium",621000000]],"cup_weight":113000000,"piece":"whole"},{"id":22,"name":"Chicken breast, skinless","per_100_g":[["energy",120000000],["fat",2600000],["saturated_fat",600000],["carbohydrate",0],["fiber",0],["sugars",0],["protein",22500000],["sodium",45000000]],"piece":"whole","piece_weight":200000000},{"id":23,"name":"Chicken stock","per_100_g":[["energy",6000000],["fat",200000],["saturated_fat",0],["carbohydrate",400000],["fiber",0],["sugars",400000],["protein",600000],["sodium",371000000]],"cup_weight":240000000,"piece":"whole"},{"id":24,"name":"Chicken thigh, boneless with skin","per_100_g":[["energy",221000000],["fat",16600000],["saturated_fat",4500000],["carbohydrate",300000],["fiber",0],["sugars",0],["protein",16500000],["sodium",81000000]],"piece":"whole","piece_weight":130000000},{"id":25,"name":"Chickpeas, canned and drained","per_100_g":[["energy",139000000],["fat",2800000],["saturated_fat",200000],["carbohydrate",22500000],["fiber",6400000],["sugars",4000000],["protein",7100000],["sodium",246000000]],"cup_weight":164000000,"piece":"can","piece_weight":253000000},{"id":26,"name":"Chili powder","per_100_g":[["energy",282000000],["fat",14300000],["saturated_fat",2500000],["carbohydrate",49700000],["fiber",34800000],["sugars",7200000],["protein",13500000],["sodium",2867000000]],"cup_weight":128000000,"piece":"whole"},{"id":27,"name":"Chocolate, dark","per_100_g":[["energy",598000000],["fat",42600000],["saturated_fat",24500000],["carbohydrate",45900000],["fiber",10900000],["sugars",24000000],["protein",7800000],["sodium",20000000]],"cup_weight":170000000,"piece":"whole"},{"id":28,"name":"Coconut milk","per_100_g":[["energy",197000000],["fat",21300000],["saturated_fat",18900000],["carbohydrate",2800000],["protein",2000000],["sodium",13000000]],"cup_weight":226000000,"piece":"can","piece_weight":400000000},{"id":29,"name":"Cod","per_100_g":[["energy",82000000],["fat",700000],["saturated_fat",100000],["carbohydrate",0],["fiber",0],["sugars",0],["protein",17800000],["sodium",54000000]],"piece":"whole"},{"id":30,"name":"Cornstarch","per_100_g":[["energy",381000000],["fat",100000],["saturated_fat",0],["carbohydrate",91300000],["fiber",900000],["sugars",0],["protein",300000],["sodium",9000000]],"cup_weight":128000000,"piece":"whole"},{"id":31,"name":"Cream, heavy","per_100_g":[["energy",340000000],["fat",36100000],["saturated_fat",23000000],["carbohydrate",2900000],["fiber",0],["sugars",2900000],["protein",2800000],["sodium",27000000]],"cup_weight":238000000,"piece":"whole"},{"id":32,"name":"Cumin","per_100_g":[["energy",375000000],["fat",22300000],["saturated_fat",1500000],["carbohydrate",44200000],["fiber",10500000],["sugars",2300000],["protein",17800000],["sodium",168000000]],"cup_weight":96000000,"piece":"whole"},{"id":33,"name":"Duck, boneless with skin","per_100_g":[["energy",404000000],["fat",39300000],["saturated_fat",13200000],["carbohydrate",0],["fiber",0],["sugars",0],["protein",11500000],["sodium",63000000]],"piece":"whole"},{"id":34,"name":"Egg, large","per_100_g":[["energy",143000000],["fat",9500000],["saturated_fat",3100000],["carbohydrate",700000],["fiber",0],["sugars",400000],["protein",12600000],["sodium",142000000]],"cup_weight":243000000,"piece":"whole","piece_weight":50000000},{"id":35,"name":"Eggplant","per_100_g":[["energy",25000000],["fat",200000],["saturated_fat",0],["carbohydrate",5900000],["fiber",3000000],["sugars",3500000],["protein",1000000],["sodium",2000000]],"cup_weight":82000000,"piece":"whole","piece_weight":458000000},{"id":36,"name":"Feta","per_100_g":[["energy",264000000],["fat",21300000],["saturated_fat",14900000],["carbohydrate",4100000],["fiber",0],["sugars",4100000],["protein",14200000],["sodium",1116000000]],"cup_weight":150000000,"piece":"whole"},{"id":37,"name":"Fish sauce","per_100_g":[["energy",35000000],["fat",0],["saturated_fat",0],["carbohydrate",3600000],["fiber",0],["sugars",3600000],["protein",5100000],["sodium",7851000000]],"cup_weight":288000000,"piece":"whole"},{"id":38,"name":"Flour, all-purpose","per_100_g":[["energy",364000000],["fat",1000000],["saturated_fat",200000],["carbohydrate",76300000],["fiber",2700000],["sugars",300000],["protein",10300000],["sodium",2000000]],"cup_weight":125000000,"piece":"whole"},{"id":39,"name":"Garam masala","per_100_g":[["energy",379000000],["fat",15000000],["carbohydrate",45000000],["protein",15000000]],"cup_weight":96000000,"piece":"whole"},{"id":40,"name":"Garlic","per_100_g":[["energy",149000000],["fat",500000],["saturated_fat",100000],["carbohydrate",33100000],["fiber",2100000],["sugars",1000000],["protein",6400000],["sodium",17000000]],"cup_weight":136000000,"piece":"clove","piece_weight":3000000},{"id":41,"name":"Ginger","per_100_g":[["energy",80000000],["fat",800000],["saturated_fat",200000],["carbohydrate",17800000],["fiber",2000000],["sugars",1700000],["protein",1800000],["sodium",13000000]],"cup_weight":96000000,"piece":"whole"},{"id":42,"name":"Ground beef, 20% fat","per_100_g":[["energy",254000000],["fat",20000000],["saturated_fat",7600000],["carbohydrate",0],["fiber",0],["sugars",0],["protein",17200000],["sodium",66000000]],"piece":"whole"},{"id":43,"name":"Ground pork","per_100_g":[["energy",263000000],["fat",21200000],["saturated_fat",7900000],["carbohydrate",0],["fiber",0],["sugars",0],["protein",16900000],["sodium",56000000]],"piece":"whole"},{"id":44,"name":"Ground turkey","per_100_g":[["energy",150000000],["fat",8300000],["saturated_fat",2200000],["carbohydrate",0],["fiber",0],["sugars",0],["protein",18700000],["sodium",69000000]],"piece":"whole"},{"id":45,"name":"Honey","per_100_g":[["energy",304000000],["fat",0],["saturated_fat",0],["carbohydrate",82400000],["fiber",200000],["sugars",82100000],["protein",300000],["sodium",4000000]],"cup_weight":339000000,"piece":"whole"},{"id":46,"name":"Kidney beans, canned and drained","per_100_g":[["energy",124000000],["fat",1100000],["saturated_fat",200000],["carbohydrate",21500000],["fiber",5500000],["sugars",3800000],["protein",8000000],["sodium",231000000]],"cup_weight":177000000,"piece":"can","piece_weight":266000000},{"id":47,"name":"Lamb shoulder","per_100_g":[["energy",264000000],["fat",21500000],["saturated_fat",9300000],["carbohydrate",0],["fiber",0],["sugars",0],["protein",16600000],["sodium",61000000]],"piece":"whole"},{"id":48,"name":"Lemon juice","per_100_g":[["energy",22000000],["fat",200000],["saturated_fat",0],["carbohydrate",6900000],["fiber",300000],["sugars",2500000],["protein",400000],["sodium",1000000]],"cup_weight":244000000,"piece":"whole"},{"id":49,"name":"Lentils, dry","per_100_g":[["energy",352000000],["fat",1100000],["saturated_fat",200000],["carbohydrate",63400000],["fiber",10700000],["sugars",2000000],["protein",24600000],["sodium",6000000]],"cup_weight":192000000,"piece":"whole"},{"id":50,"name":"Maple syrup","per_100_g":[["energy",260000000],["fat",100000],["saturated_fat",0],["carbohydrate",67000000],["fiber",0],["sugars",60500000],["protein",0],["sodium",12000000]],"cup_weight":315000000,"piece":"whole"},{"id":51,"name":"Mayonnaise","per_100_g":[["energy",680000000],["fat",74900000],["saturated_fat",11700000],["carbohydrate",600000],["fiber",0],["sugars",600000],["protein",1000000],["sodium",635000000]],"cup_weight":220000000,"piece":"whole"},{"id":52,"name":"Milk, whole","per_100_g":[["energy",61000000],["fat",3300000],["saturated_fat",1900000],["carbohydrate",4800000],["fiber",0],["sugars",4800000],["protein",3200000],["sodium",43000000]],"cup_weight":244000000,"piece":"whole"},{"id":53,"name":"Mirin","per_100_g":[["energy",241000000],["fat",0],["saturated_fat",0],["carbohydrate",43200000],["fiber",0],["protein",300000],["sodium",3000000]],"cup_weight":288000000,"piece":"whole"},{"id":54,"name":"Miso","per_100_g":[["energy",198000000],["fat",6000000],["saturated_fat",1000000],["carbohydrate",25400000],["fiber",5400000],["sugars",6200000],["protein",12800000],["sodium",3728000000]],"cup_weight":275000000,"piece":"whole"},{"id":55,"name":"Mozzarella","per_100_g":[["energy",300000000],["fat",22400000],["saturated_fat",13200000],["carbohydrate",2200000],["fiber",0],["sugars",1000000],["protein",22200000],["sodium",627000000]],"cup_weight":112000000,"piece":"whole"},{"id":56,"name":"Mushrooms","per_100_g":[["energy",22000000],["fat",300000],["saturated_fat",100000],["carbohydrate",3300000],["fiber",1000000],["sugars",2000000],["protein",3100000],["sodium",5000000]],"cup_weight":70000000,"piece":"whole","piece_weight":18000000},{"id":57,"name":"Mustard","per_100_g":[["energy",60000000],["fat",3300000],["saturated_fat",200000],["carbohydrate",5800000],["fiber",4000000],["sugars",900000],["protein",3700000],["sodium",1104000000]],"cup_weight":249000000,"piece":"whole"},{"id":58,"name":"Oats","per_100_g":[["energy",379000000],["fat",6500000],["saturated_fat",1100000],["carbohydrate",67700000],["fiber",10100000],["sugars",1000000],["protein",13200000],["sodium",6000000]],"cup_weight":81000000,"piece":"whole"},{"id":59,"name":"Olive oil","per_100_g":[["energy",884000000],["fat",100000000],["saturated_fat",13800000],["carbohydrate",0],["fiber",0],["sugars",0],["protein",0],["sodium",2000000]],"cup_weight":216000000,"piece":"whole"},{"id":60,"name":"Onion","per_100_g":[["energy",40000000],["fat",100000],["saturated_fat",0],["carbohydrate",9300000],["fiber",1700000],["sugars",4200000],["protein",1100000],["sodium",4000000]],"cup_weight":160000000,"piece":"whole","piece_weight":110000000},{"id":61,"name":"Paprika","per_100_g":[["energy",282000000],["fat",12900000],["saturated_fat",2100000],["carbohydrate",54000000],["fiber",34900000],["sugars",10300000],["protein",14100000],["sodium",68000000]],"cup_weight":109000000,"piece":"whole"},{"id":62,"name":"Parmesan","per_100_g":[["energy",392000000],["fat",25800000],["saturated_fat",16400000],["carbohydrate",3200000],["fiber",0],["sugars",800000],["protein",35800000],["sodium",1376000000]],"cup_weight":100000000,"piece":"whole"},{"id":63,"name":"Parsley","per_100_g":[["energy",36000000],["fat",800000],["saturated_fat",100000],["carbohydrate",6300000],["fiber",3300000],["sugars",900000],["protein",3000000],["sodium",56000000]],"cup_weight":60000000,"piece":"whole"},{"id":64,"name":"Pasta, dry","per_100_g":[["energy",371000000],["fat",1500000],["saturated_fat",300000],["carbohydrate",74700000],["fiber",3200000],["sugars",2700000],["protein",13000000],["sodium",6000000]],"piece":"whole"},{"id":65,"name":"Peanut butter","per_100_g":[["energy",598000000],["fat",51400000],["saturated_fat",10300000],["carbohydrate",22300000],["fiber",5000000],["sugars",10500000],["protein",22200000],["sodium",426000000]],"cup_weight":258000000,"piece":"whole"},{"id":66,"name":"Peas","per_100_g":[["energy",77000000],["fat",400000],["saturated_fat",100000],["carbohydrate",13600000],["fiber",4500000],["sugars",5000000],["protein",5200000],["sodium",108000000]],"cup_weight":134000000,"piece":"whole"},{"id":67,"name":"Pork belly","per_100_g":[["energy",518000000],["fat",53000000],["saturated_fat",19300000],["carbohydrate",0],["fiber",0],["sugars",0],["protein",9300000],["sodium",32000000]],"piece":"whole"},{"id":68,"name":"Pork shoulder","per_100_g":[["energy",236000000],["fat",18000000],["saturated_fat",6200000],["carbohydrate",0],["fiber",0],["sugars",0],["protein",17200000],["sodium",65000000]],"piece":"whole"},{"id":69,"name":"Potato","per_100_g":[["energy",77000000],["fat",100000],["saturated_fat",0],["carbohydrate",17500000],["fiber",2100000],["sugars",800000],["protein",2100000],["sodium",6000000]],"cup_weight":150000000,"piece":"whole","piece_weight":213000000},{"id":70,"name":"Rice, white and dry","per_100_g":[["energy",365000000],["fat",700000],["saturated_fat",200000],["carbohydrate",80000000],["fiber",1300000],["sugars",100000],["protein",7100000],["sodium",5000000]],"cup_weight":185000000,"piece":"whole"},{"id":71,"name":"Salmon","per_100_g":[["energy",208000000],["fat",13400000],["saturated_fat",3100000],["carbohydrate",0],["fiber",0],["sugars",0],["protein",20400000],["sodium",59000000]],"piece":"whole"},{"id":72,"name":"Salt","per_100_g":[["energy",0],["fat",0],["saturated_fat",0],["carbohydrate",0],["fiber",0],["sugars",0],["protein",0],["sodium",38758000000]],"cup_weight":292000000,"piece":"whole"},{"id":73,"name":"Scallion","per_100_g":[["energy",32000000],["fat",200000],["saturated_fat",0],["carbohydrate",7300000],["fiber",2600000],["sugars",2300000],["protein",1800000],["sodium",16000000]],"cup_weight":100000000,"piece":"stalk","piece_weight":15000000},{"id":74,"name":"Sesame oil","per_100_g":[["energy",884000000],["fat",100000000],["saturated_fat",14200000],["carbohydrate",0],["fiber",0],["sugars",0],["protein",0],["sodium",0]],"cup_weight":218000000,"piece":"whole"},{"id":75,"name":"Shrimp, peeled","per_100_g":[["energy",85000000],["fat",500000],["saturated_fat",100000],["carbohydrate",0],["fiber",0],["sugars",0],["protein",20100000],["sodium",119000000]],"piece":"whole"},{"id":76,"name":"Sour cream","per_100_g":[["energy",198000000],["fat",19400000],["saturated_fat",10100000],["carbohydrate",4600000],["fiber",0],["sugars",3400000],["protein",2400000],["sodium",31000000]],"cup_weight":230000000,"piece":"whole"},{"id":77,"name":"Soy sauce","per_100_g":[["energy",53000000],["fat",600000],["saturated_fat",100000],["carbohydrate",4900000],["fiber",800000],["sugars",400000],["protein",8100000],["sodium",5493000000]],"cup_weight":255000000,"piece":"whole"},{"id":78,"name":"Spinach","per_100_g":[["energy",23000000],["fat",400000],["saturated_fat",100000],["carbohydrate",3600000],["fiber",2200000],["sugars",400000],["protein",2900000],["sodium",79000000]],"cup_weight":30000000,"piece":"whole"},{"id":79,"name":"Sugar","per_100_g":[["energy",387000000],["fat",0],["saturated_fat",0],["carbohydrate",100000000],["fiber",0],["sugars",99800000],["protein",0],["sodium",1000000]],"cup_weight":200000000,"piece":"whole"},{"id":80,"name":"Sweet potato","per_100_g":[["energy",86000000],["fat",100000],["saturated_fat",0],["carbohydrate",20100000],["fiber",3000000],["sugars",4200000],["protein",1600000],["sodium",55000000]],"cup_weight":133000000,"piece":"whole","piece_weight":130000000},{"id":81,"name":"Tofu, firm","per_100_g":[["energy",144000000],["fat",8700000],["saturated_fat",1300000],["carbohydrate",2800000],["fiber",2300000],["protein",17300000],["sodium",14000000]],"cup_weight":252000000,"piece":"whole"},{"id":82,"name":"Tomato","per_100_g":[["energy",18000000],["fat",200000],["saturated_fat",0],["carbohydrate",3900000],["fiber",1200000],["sugars",2600000],["protein",900000],["sodium",5000000]],"cup_weight":180000000,"piece":"whole","piece_weight":123000000},{"id":83,"name":"Tomato paste","per_100_g":[["energy",82000000],["fat",500000],["saturated_fat",100000],["carbohydrate",18900000],["fiber",4100000],["sugars",12200000],["protein",4300000],["sodium",59000000]],"cup_weight":262000000,"piece":"whole"},{"id":84,"name":"Tomatoes, canned","per_100_g":[["energy",16000000],["fat",300000],["saturated_fat",0],["carbohydrate",3500000],["fiber",1900000],["sugars",2600000],["protein",800000],["sodium",115000000]],"cup_weight":240000000,"piece":"can","piece_weight":400000000},{"id":85,"name":"Vegetable oil","per_100_g":[["energy",884000000],["fat",100000000],["saturated_fat",7400000],["carbohydrate",0],["fiber",0],["sugars",0],["protein",0],["sodium",0]],"cup_weight":218000000,"piece":"whole"},{"id":86,"name":"Vinegar","per_100_g":[["energy",21000000],["fat",0],["saturated_fat",0],["carbohydrate",900000],["fiber",0],["sugars",400000],["protein",0],["sodium",5000000]],"cup_weight":239000000,"piece":"whole"},{"id":87,"name":"Water","per_100_g":[["energy",0],["fat",0],["saturated_fat",0],["carbohydrate",0],["fiber",0],["sugars",0],["protein",0],["sodium",0]],"cup_weight":236600000,"piece":"whole"},{"id":88,"name":"Wine, red","per_100_g":[["energy",85000000],["fat",0],["saturated_fat",0],["carbohydrate",2600000],["fiber",0],["sugars",600000],["protein",100000],["sodium",4000000]],"cup_weight":235000000,"piece":"whole"},{"id":89,"name":"Yogurt, plain","per_100_g":[["energy",61000000],["fat",3300000],["saturated_fat",2100000],["carbohydrate",4700000],["fiber",0],["sugars",4700000],["protein",3500000],["sodium",46000000]],"cup_weight":245000000,"piece":"whole"},{"id":90,"name":"Zucchini","per_100_g":[["energy",17000000],["fat",300000],["saturated_fat",100000],["carbohydrate",3100000],["fiber",1000000],["sugars",2500000],["protein",1200000],["sodium",8000000]],"cup_weight":124000000,"piece":"whole","piece_weight":196000000}],"recipes":[{"id":1,"title":"Soy and ginger chicken thighs","servings":4,"pot":{"ingredients":[{"id":1,"food":{"id":24,"name":"Chicken thigh, boneless with skin","per_100_g":[["energy",221000000],["fat",16600000],["saturated_fat",4500000],["carbohydrate",300000],["fiber",0],["sugars",0],["protein",16500000],["sodium",81000000]],"piece":"whole","piece_weight":130000000},"measure":{"quantity":2000000,"unit":"lb"}},{"id":2,"food":{"id":77,"name":"Soy sauce","per_100_g":[["energy",53000000],["fat",600000],["saturated_fat",100000],["carbohydrate",4900000],["fiber",800000],["sugars",400000],["protein",8100000],["sodium",5493000000]],"cup_weight":255000000,"piece":"whole"},"measure":{"quantity":500000,"unit":"cup"}},{"id":3,"food":{"id":53,"name":"Mirin","per_100_g":[["energy",241000000],["fat",0],["saturated_fat",0],["carbohydrate",43200000],["fiber",0],["protein",300000],["sodium",3000000]],"cup_weight":288000000,"piece":"whole"},"measure":{"quantity":250000,"unit":"cup"}},{"id":4,"food":{"id":15,"name":"Brown sugar","per_100_g":[["energy",380000000],["fat",0],["saturated_fat",0],["carbohydrate",98100000],["fiber",0],["sugars",97000000],["protein",100000],["sodium",28000000]],"cup_weight":220000000,"piece":"whole"},"measure":{"quantity":3000000,"unit":"tbsp"}},{"id":5,"food":{"id":74,"name":"Sesame oil","per_100_g":[["energy",884000000],["fat",100000000],["saturated_fat",14200000],["carbohydrate",0],["fiber",0],["sugars",0],["protein",0],["sodium",0]],"cup_weight":218000000,"piece":"whole"},"measure":{"quantity":1000000,"unit":"tbsp"}},{"id":6,"food":{"id":40,"name":"Garlic","per_100_g":[["energy",149000000],["fat",500000],["saturated_fat",100000],["carbohydrate",33100000],["fiber",2100000],["sugars",1000000],["protein",6400000],["sodium",17000000]],"cup_weight":136000000,"piece":"clove","piece_weight":3000000},"measure":{"quantity":4000000,"unit":"piece"}},{"id":7,"food":{"id":41,"name":"Ginger","per_100_g":[["energy",80000000],["fat",800000],["saturated_fat",200000],["carbohydrate",17800000],["fiber",2000000],["sugars",1700000],["protein",1800000],["sodium",13000000]],"cup_weight":96000000,"piece":"whole"},"measure":{"quantity":2000000,"unit":"tbsp"}},{"id":8,"food":{"id":73,"name":"Scallion","per_100_g":[["energy",32000000],["fat",200000],["saturated_fat",0],["carbohydrate",7300000],["fiber",2600000],["sugars",2300000],["protein",1800000],["sodium",16000000]],"cup_weight":100000000,"piece":"stalk","piece_weight":15000000},"measure":{"quantity":2000000,"unit":"piece"}}],"discards":[{"id":1,"label":"Marinade poured off","kind":"everything","sources":[2,3,4,5,6,7],"amount":{"percent":65000000}},{"id":2,"label":"Fat left in the pan","kind":"fat","sources":[1],"amount":{"weight":60000000}}]},"finished_weight":720000000,"method":"Stir together everything but the chicken and the scallions. Marinate the chicken in it overnight.\nLift out the chicken, and pour the marinade away.\nRoast skin side up at 425°F (220°C) for about 25 minutes, until it's 165°F (74°C) inside.\nLeave the fat in the pan, and serve under the sliced scallions."},{"id":2,"title":"Weeknight beef chili","servings":6,"pot":{"ingredients":[{"id":1,"food":{"id":42,"name":"Ground beef, 20% fat","per_100_g":[["energy",254000000],["fat",20000000],["saturated_fat",7600000],["carbohydrate",0],["fiber",0],["sugars",0],["protein",17200000],["sodium",66000000]],"piece":"whole"},"measure":{"quantity":1500000,"unit":"lb"}},{"id":2,"food":{"id":60,"name":"Onion","per_100_g":[["energy",40000000],["fat",100000],["saturated_fat",0],["carbohydrate",9300000],["fiber",1700000],["sugars",4200000],["protein",1100000],["sodium",4000000]],"cup_weight":160000000,"piece":"whole","piece_weight":110000000},"measure":{"quantity":2000000,"unit":"piece"}},{"id":3,"food":{"id":9,"name":"Bell pepper","per_100_g":[["energy",31000000],["fat",300000],["saturated_fat",0],["carbohydrate",6000000],["fiber",2100000],["sugars",4200000],["protein",1000000],["sodium",4000000]],"cup_weight":149000000,"piece":"whole","piece_weight":119000000},"measure":{"quantity":1000000,"unit":"piece"}},{"id":4,"food":{"id":26,"name":"Chili powder","per_100_g":[["energy",282000000],["fat",14300000],["saturated_fat",2500000],["carbohydrate",49700000],["fiber",34800000],["sugars",7200000],["protein",13500000],["sodium",2867000000]],"cup_weight":128000000,"piece":"whole"},"measure":{"quantity":2000000,"unit":"tbsp"}},{"id":5,"food":{"id":84,"name":"Tomatoes, canned","per_100_g":[["energy",16000000],["fat",300000],["saturated_fat",0],["carbohydrate",3500000],["fiber",1900000],["sugars",2600000],["protein",800000],["sodium",115000000]],"cup_weight":240000000,"piece":"can","piece_weight":400000000},"measure":{"quantity":2000000,"unit":"piece"}},{"id":6,"food":{"id":46,"name":"Kidney beans, canned and drained","per_100_g":[["energy",124000000],["fat",1100000],["saturated_fat",200000],["carbohydrate",21500000],["fiber",5500000],["sugars",3800000],["protein",8000000],["sodium",231000000]],"cup_weight":177000000,"piece":"can","piece_weight":266000000},"measure":{"quantity":2000000,"unit":"piece"}},{"id":7,"food":{"id":23,"name":"Chicken stock","per_100_g":[["energy",6000000],["fat",200000],["saturated_fat",0],["carbohydrate",400000],["fiber",0],["sugars",400000],["protein",600000],["sodium",371000000]],"cup_weight":240000000,"piece":"whole"},"measure":{"quantity":2000000,"unit":"cup"}},{"id":8,"food":{"id":72,"name":"Salt","per_100_g":[["energy",0],["fat",0],["saturated_fat",0],["carbohydrate",0],["fiber",0],["sugars",0],["protein",0],["sodium",38758000000]],"cup_weight":292000000,"piece":"whole"},"measure":{"quantity":500000,"unit":"tsp"}}],"discards":[{"id":1,"label":"Fat drained","kind":"fat","sources":[1],"amount":{"weight":55000000}},{"id":2,"label":"Fat skimmed","kind":"fat","sources":[1],"amount":{"weight":15000000}}]},"finished_weight":2100000000,"method":"Brown the beef, and drain off its fat.\nSoften the onions and the pepper with it, and then add everything else.\nSimmer uncovered for an hour, and skim the top before serving."},{"id":3,"title":"Spaghetti carbonara","servings":4,"pot":{"ingredients":[{"id":1,"food":{"id":64,"name":"Pasta, dry","per_100_g":[["energy",371000000],["fat",1500000],["saturated_fat",300000],["carbohydrate",74700000],["fiber",3200000],["sugars",2700000],["protein",13000000],["sodium",6000000]],"piece":"whole"},"measure":{"quantity":350000000,"unit":"g"}},{"id":2,"food":{"id":4,"name":"Bacon","per_100_g":[["energy",417000000],["fat",39700000],["saturated_fat",13300000],["carbohydrate",1300000],["fiber",0],["sugars",1000000],["protein",12600000],["sodium",662000000]],"piece":"slice","piece_weight":28000000},"measure":{"quantity":6000000,"unit":"piece"}},{"id":3,"food":{"id":34,"name":"Egg, large","per_100_g":[["energy",143000000],["fat",9500000],["saturated_fat",3100000],["carbohydrate",700000],["fiber",0],["sugars",400000],["protein",12600000],["sodium",142000000]],"cup_weight":243000000,"piece":"whole","piece_weight":50000000},"measure":{"quantity":3000000,"unit":"piece"}},{"id":4,"food":{"id":62,"name":"Parmesan","per_100_g":[["energy",392000000],["fat",25800000],["saturated_fat",16400000],["carbohydrate",3200000],["fiber",0],["sugars",800000],["protein",35800000],["sodium",1376000000]],"cup_weight":100000000,"piece":"whole"},"measure":{"quantity":60000000,"unit":"g"}},{"id":5,"food":{"id":11,"name":"Black pepper","per_100_g":[["energy",251000000],["fat",3300000],["saturated_fat",1400000],["carbohydrate",64000000],["fiber",25300000],["sugars",600000],["protein",10400000],["sodium",20000000]],"cup_weight":110000000,"piece":"whole"},"measure":{"quantity":1000000,"unit":"tsp"}}],"discards":[{"id":1,"label":"Bacon fat spooned off","kind":"fat","sources":[2],"amount":{"percent":50000000}}]},"finished_weight":1120000000,"method":"Boil the pasta. Meanwhile fry the bacon until it's crisp, and spoon off half of its fat.\nBeat the eggs with the Parmesan and the pepper.\nToss it all together off the heat, with a splash of the pasta water."}]}