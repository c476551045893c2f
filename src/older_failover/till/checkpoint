9f5cd4ce {"state":{"role":"primary","position":{"number":8,"term":2,"id":2783764516210414960},"menu":{"dishes":{"Satay":{"price":8.50,"allergens":["soy"]},"Tart":{"price":5.50,"allergens":["egg","milk"]},"Soup":{"price":4.50,"allergens":["celery"]}}},"stranded":[],"stranded_ever":0},"last":{"at":1885,"size":289}}
