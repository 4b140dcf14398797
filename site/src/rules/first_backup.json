{"foods":[{"id":1,"name":"Beef","per_100_g":[["energy",260000000],["fat",20000000],["saturated_fat",8000000],["protein",20000000],["sodium",60000000]],"piece":"whole"},{"id":2,"name":"Oil","per_100_g":[["energy",880000000],["fat",100000000],["saturated_fat",10000000],["protein",0],["sodium",2000000]],"cup_weight":216000000,"piece":"whole"},{"id":3,"name":"Soy sauce","per_100_g":[["energy",50000000],["fat",0],["protein",8000000],["sodium",5000000000]],"piece":"whole"},{"id":4,"name":"Garlic","per_100_g":[["energy",150000000]],"piece":"clove","piece_weight":3000000}],"recipes":[{"id":1,"title":"Stir-fry","servings":5,"pot":{"ingredients":[{"id":1,"food":{"id":1,"name":"Beef","per_100_g":[["energy",260000000],["fat",20000000],["saturated_fat",8000000],["protein",20000000],["sodium",60000000]],"piece":"whole"},"measure":{"quantity":500000000,"unit":"g"}},{"id":2,"food":{"id":2,"name":"Oil","per_100_g":[["energy",880000000],["fat",100000000],["saturated_fat",10000000],["protein",0],["sodium",2000000]],"cup_weight":216000000,"piece":"whole"},"measure":{"quantity":40000000,"unit":"g"}},{"id":3,"food":{"id":3,"name":"Soy sauce","per_100_g":[["energy",50000000],["fat",0],["protein",8000000],["sodium",5000000000]],"piece":"whole"},"measure":{"quantity":120000000,"unit":"g"}}],"discards":[{"id":1,"label":"Drained","kind":"everything","sources":[2,3],"amount":{"weight":100000000}},{"id":2,"label":"Drained","kind":"fat","sources":[1],"amount":{"weight":60000000}}]},"finished_weight":400000000,"method":""}]}
