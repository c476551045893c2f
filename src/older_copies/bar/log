922978f2 {"entry":{"position":{"number":1,"term":1,"id":7128625259714618150},"follows":{"number":0,"term":0,"id":0},"time":"2027-01-06T06:15:26.841108Z","event":"promoted"}}
b2f6fd2f {"entry":{"position":{"number":2,"term":1,"id":3331667390062379504},"follows":{"number":1,"term":1,"id":7128625259714618150},"time":"2027-01-06T06:15:26.843690Z","event":{"changed":{"name":"Satay","after":{"price":8.50,"allergens":["soy"]}}}},"previous":{"at":0,"size":174}}
60ae498b {"entry":{"position":{"number":3,"term":2,"id":2475873293621253986},"follows":{"number":2,"term":1,"id":3331667390062379504},"time":"2027-01-06T06:15:26.850754Z","event":"promoted"},"previous":{"at":174,"size":284}}
fbfc8521 {"entry":{"position":{"number":4,"term":3,"id":8842692026192718198},"follows":{"number":3,"term":2,"id":2475873293621253986},"time":"2027-01-06T06:15:26.854851Z","event":"promoted"},"previous":{"at":458,"size":225}}
a982f68b {"entry":{"position":{"number":5,"term":3,"id":2465491360833337490},"follows":{"number":4,"term":3,"id":8842692026192718198},"time":"2027-01-06T06:15:26.856774Z","event":{"changed":{"name":"Satay","before":{"price":8.50,"allergens":["soy"]},"after":{"price":9.00,"allergens":["soy"]}}}},"previous":{"at":683,"size":225}}
