ad7ed39d {"state":{"role":"primary","position":{"number":3,"term":2,"id":5595383964483993776},"menu":{"dishes":{"Satay":{"price":8.50,"allergens":[]}}},"stranded":[],"stranded_ever":0},"last":{"at":451,"size":225}}
