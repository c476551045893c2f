09034122 {"entry":{"position":{"number":1,"term":1,"id":9003410336891963097},"follows":{"number":0,"term":0,"id":0},"time":"2027-01-06T06:30:45.653969Z","event":"promoted"}}
afb73e38 {"entry":{"position":{"number":2,"term":1,"id":281157533039078070},"follows":{"number":1,"term":1,"id":9003410336891963097},"time":"2027-01-06T06:30:45.656397Z","event":{"changed":{"name":"Satay","after":{"price":8.50,"allergens":["soy"]}}}},"previous":{"at":0,"size":174}}
9d7a115e {"entry":{"position":{"number":3,"term":1,"id":4634445580612356159},"follows":{"number":2,"term":1,"id":281157533039078070},"time":"2027-01-06T06:30:45.658207Z","event":{"changed":{"name":"Tart","after":{"price":5.00,"allergens":["egg","milk"]}}}},"previous":{"at":174,"size":283}}
78e37b43 {"entry":{"position":{"number":4,"term":1,"id":7893637204868711310},"follows":{"number":3,"term":1,"id":4634445580612356159},"time":"2027-01-06T06:30:45.659687Z","event":{"changed":{"name":"Cake","after":{"price":3.00,"allergens":["egg"]}}}},"previous":{"at":457,"size":291}}
3654b7ad {"entry":{"position":{"number":5,"term":1,"id":9172684628826227164},"follows":{"number":4,"term":1,"id":7893637204868711310},"time":"2027-01-06T06:30:45.663544Z","event":{"changed":{"name":"Satay","before":{"price":8.50,"allergens":["soy"]},"after":{"price":8.50,"allergens":["soy","peanut"]}}}},"previous":{"at":748,"size":285}}
f4403394 {"entry":{"position":{"number":6,"term":1,"id":2338339914511344358},"follows":{"number":5,"term":1,"id":9172684628826227164},"time":"2027-01-06T06:30:45.665479Z","event":{"changed":{"name":"Tart","before":{"price":5.00,"allergens":["egg","milk"]},"after":{"price":6.00,"allergens":["egg","milk"]}}}},"previous":{"at":1033,"size":339}}
