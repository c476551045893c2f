3c424590 {"entry":{"position":{"number":1,"term":1,"id":4721551132098653526},"follows":{"number":0,"term":0,"id":0},"time":"2027-01-06T06:15:26.861732Z","event":"promoted"}}
e4d153f1 {"entry":{"position":{"number":2,"term":1,"id":3504790633236268904},"follows":{"number":1,"term":1,"id":4721551132098653526},"time":"2027-01-06T06:15:26.863606Z","event":{"changed":{"name":"Satax","after":{"price":8.50,"allergens":["soy"]}}}},"previous":{"at":0,"size":174}}
54c26290 {"entry":{"position":{"number":3,"term":1,"id":3372989667402826872},"follows":{"number":2,"term":1,"id":3504790633236268904},"time":"2027-01-06T06:15:26.864796Z","event":{"changed":{"name":"Tart","after":{"price":3.00,"allergens":["egg, milk"]}}}},"previous":{"at":174,"size":284}}
