922978f2 {"entry":{"position":{"number":1,"term":1,"id":7128625259714618150},"follows":{"number":0,"term":0,"id":0},"time":"2027-01-06T06:15:26.841108Z","event":"promoted"}}
b2f6fd2f {"entry":{"position":{"number":2,"term":1,"id":3331667390062379504},"follows":{"number":1,"term":1,"id":7128625259714618150},"time":"2027-01-06T06:15:26.843690Z","event":{"changed":{"name":"Satay","after":{"price":8.50,"allergens":["soy"]}}}},"previous":{"at":0,"size":174}}
496af2b9 {"entry":{"position":{"number":3,"term":2,"id":5055597195821086312},"follows":{"number":2,"term":1,"id":3331667390062379504},"time":"2027-01-06T06:15:26.858261Z","event":"promoted"},"previous":{"at":174,"size":284}}
3557ac46 {"entry":{"position":{"number":4,"term":2,"id":8902404161149207498},"follows":{"number":3,"term":2,"id":5055597195821086312},"time":"2027-01-06T06:15:26.859959Z","event":{"changed":{"name":"Satay","before":{"price":8.50,"allergens":["soy"]},"after":{"price":8.50,"allergens":["soy","peanut"]}}}},"previous":{"at":458,"size":225}}
