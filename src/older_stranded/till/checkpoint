14be23dc {"state":{"role":"primary","position":{"number":4,"term":2,"id":3554513243955372104},"menu":{"dishes":{"Satay":{"price":8.50,"allergens":["soy"]},"Tart":{"price":5.00,"allergens":["egg"]}}},"stranded":[],"stranded_ever":0},"last":{"at":741,"size":225}}
