334517a9 {"state":{"role":"replica","position":{"number":4,"term":2,"id":3554513243955372104},"menu":{"dishes":{"Satay":{"price":8.50,"allergens":["soy"]},"Tart":{"price":5.00,"allergens":["egg"]}}},"stranded":[{"number":1,"entry":{"position":{"number":4,"term":1,"id":5369081878442927612},"follows":{"number":3,"term":1,"id":2223514226542735127},"time":"2027-01-06T13:00:24.298306Z","event":{"changed":{"name":"Satay","before":{"price":8.50,"allergens":["soy"]},"after":{"price":8.50,"allergens":["soy","peanut"]}}}}},{"number":2,"entry":{"position":{"number":5,"term":1,"id":4841908594491026882},"follows":{"number":4,"term":1,"id":5369081878442927612},"time":"2027-01-06T13:00:24.303442Z","event":{"changed":{"name":"Tart","before":{"price":5.00,"allergens":["egg"]}}}}},{"number":3,"entry":{"position":{"number":6,"term":1,"id":5678820723374492631},"follows":{"number":5,"term":1,"id":4841908594491026882},"time":"2027-01-06T13:00:24.308612Z","event":{"changed":{"name":"Satay","before":{"price":8.50,"allergens":["soy","peanut"]},"after":{"price":9.00,"allergens":["soy","peanut"]}}}}}],"stranded_ever":3},"last":{"at":1715,"size":225}}
