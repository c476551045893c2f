fbc1fd43 {"entry":{"position":{"number":1,"term":1,"id":731393814338585165},"follows":{"number":0,"term":0,"id":0},"time":"2027-01-06T06:41:28.973686Z","event":"promoted"}}
16061b69 {"entry":{"position":{"number":2,"term":1,"id":3538596186668983511},"follows":{"number":1,"term":1,"id":731393814338585165},"time":"2027-01-06T06:41:28.977006Z","event":{"changed":{"name":"Satay","after":{"price":8.50,"allergens":[]}}}},"previous":{"at":0,"size":173}}
e454b486 {"entry":{"position":{"number":3,"term":1,"id":8100818441704734},"follows":{"number":2,"term":1,"id":3538596186668983511},"time":"2027-01-06T06:41:28.983299Z","event":{"changed":{"name":"Satay","before":{"price":8.50,"allergens":[]},"after":{"price":8.50,"allergens":["peanut"]}}}},"previous":{"at":173,"size":278}}
bc8d8964 {"entry":{"position":{"number":4,"term":3,"id":6743886876292861966},"follows":{"number":3,"term":1,"id":8100818441704734},"time":"2027-01-06T06:41:28.994218Z","event":"promoted","over":[{"number":3,"term":2,"id":5595383964483993776}]},"previous":{"at":451,"size":325}}
