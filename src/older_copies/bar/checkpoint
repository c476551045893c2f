a75b56f4 {"state":{"role":"primary","position":{"number":5,"term":3,"id":2465491360833337490},"menu":{"dishes":{"Satay":{"price":9.00,"allergens":["soy"]}}},"stranded":[],"stranded_ever":0},"last":{"at":908,"size":330}}
