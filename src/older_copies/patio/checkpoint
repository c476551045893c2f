2debe7f6 {"state":{"role":"primary","position":{"number":4,"term":2,"id":8902404161149207498},"menu":{"dishes":{"Satay":{"price":8.50,"allergens":["soy","peanut"]}}},"stranded":[],"stranded_ever":0},"last":{"at":683,"size":339}}
