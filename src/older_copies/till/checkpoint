56b362df {"state":{"role":"replica","position":{"number":3,"term":1,"id":3372989667402826872},"menu":{"dishes":{"Satay":{"price":8.50,"allergens":["soy"]},"Tart":{"price":3.00,"allergens":["egg, milk"]}}},"stranded":[],"stranded_ever":0},"last":{"at":458,"size":291}}
