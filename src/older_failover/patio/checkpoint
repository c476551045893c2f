a494813d {"state":{"role":"primary","position":{"number":9,"term":3,"id":1394879154702278686},"menu":{"dishes":{"Satay":{"price":8.50,"allergens":["soy"]},"Tart":{"price":5.50,"allergens":["egg","milk"]},"Soup":{"price":4.50,"allergens":["celery"]}}},"stranded":[],"stranded_ever":0},"last":{"at":2174,"size":226}}
