75d093b7 {"state":{"role":"primary","position":{"number":4,"term":3,"id":6743886876292861966},"menu":{"dishes":{"Satay":{"price":8.50,"allergens":["peanut"]}}},"stranded":[],"stranded_ever":0},"last":{"at":776,"size":278}}
