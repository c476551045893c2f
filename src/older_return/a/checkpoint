d28e9fdb {"state":{"role":"replica","position":{"number":4,"term":3,"id":6743886876292861966},"menu":{"dishes":{"Satay":{"price":8.50,"allergens":["peanut"]}}},"stranded":[{"number":1,"entry":{"position":{"number":3,"term":1,"id":8100818441704734},"follows":{"number":2,"term":1,"id":3538596186668983511},"time":"2027-01-06T06:41:28.983299Z","event":{"changed":{"name":"Satay","before":{"price":8.50,"allergens":[]},"after":{"price":8.50,"allergens":["peanut"]}}}}}],"stranded_ever":1},"last":{"at":1326,"size":279}}
