b93df1cd {"entry":{"position":{"number":1,"term":1,"id":742685172219234387},"follows":{"number":0,"term":0,"id":0},"time":"2027-01-06T13:00:24.270494Z","event":"promoted"}}
54453d90 {"entry":{"position":{"number":2,"term":1,"id":5428019216753076095},"follows":{"number":1,"term":1,"id":742685172219234387},"time":"2027-01-06T13:00:24.276629Z","event":{"changed":{"name":"Satay","after":{"price":8.50,"allergens":["soy"]}}}},"previous":{"at":0,"size":173}}
4750d2f0 {"entry":{"position":{"number":3,"term":1,"id":2223514226542735127},"follows":{"number":2,"term":1,"id":5428019216753076095},"time":"2027-01-06T13:00:24.281627Z","event":{"changed":{"name":"Tart","after":{"price":5.00,"allergens":["egg"]}}}},"previous":{"at":173,"size":283}}
4fd9a81c {"entry":{"position":{"number":4,"term":1,"id":5369081878442927612},"follows":{"number":3,"term":1,"id":2223514226542735127},"time":"2027-01-06T13:00:24.298306Z","event":{"changed":{"name":"Satay","before":{"price":8.50,"allergens":["soy"]},"after":{"price":8.50,"allergens":["soy","peanut"]}}}},"previous":{"at":456,"size":285}}
8d47c38d {"entry":{"position":{"number":5,"term":1,"id":4841908594491026882},"follows":{"number":4,"term":1,"id":5369081878442927612},"time":"2027-01-06T13:00:24.303442Z","event":{"changed":{"name":"Tart","before":{"price":5.00,"allergens":["egg"]}}}},"previous":{"at":741,"size":339}}
3234cfa2 {"entry":{"position":{"number":6,"term":1,"id":5678820723374492631},"follows":{"number":5,"term":1,"id":4841908594491026882},"time":"2027-01-06T13:00:24.308612Z","event":{"changed":{"name":"Satay","before":{"price":8.50,"allergens":["soy","peanut"]},"after":{"price":9.00,"allergens":["soy","peanut"]}}}},"previous":{"at":1080,"size":286}}
997a4f44 {"entry":{"position":{"number":4,"term":2,"id":3554513243955372104},"follows":{"number":3,"term":1,"id":2223514226542735127},"time":"2027-01-06T13:00:24.313348Z","event":"promoted"},"previous":{"at":456,"size":285}}
