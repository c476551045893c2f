4e51e693 {"state":{"role":"replica","position":{"number":6,"term":1,"id":2338339914511344358},"menu":{"dishes":{"Satay":{"price":8.50,"allergens":["soy","peanut"]},"Tart":{"price":6.00,"allergens":["egg","milk"]},"Cake":{"price":3.00,"allergens":["egg"]}}},"stranded":[],"stranded_ever":0},"last":{"at":1372,"size":344}}
