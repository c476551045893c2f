09034122 {"entry":{"position":{"number":1,"term":1,"id":9003410336891963097},"follows":{"number":0,"term":0,"id":0},"time":"2027-01-06T06:30:45.653969Z","event":"promoted"}}
afb73e38 {"entry":{"position":{"number":2,"term":1,"id":281157533039078070},"follows":{"number":1,"term":1,"id":9003410336891963097},"time":"2027-01-06T06:30:45.656397Z","event":{"changed":{"name":"Satay","after":{"price":8.50,"allergens":["soy"]}}}},"previous":{"at":0,"size":174}}
9d7a115e {"entry":{"position":{"number":3,"term":1,"id":4634445580612356159},"follows":{"number":2,"term":1,"id":281157533039078070},"time":"2027-01-06T06:30:45.658207Z","event":{"changed":{"name":"Tart","after":{"price":5.00,"allergens":["egg","milk"]}}}},"previous":{"at":174,"size":283}}
78e37b43 {"entry":{"position":{"number":4,"term":1,"id":7893637204868711310},"follows":{"number":3,"term":1,"id":4634445580612356159},"time":"2027-01-06T06:30:45.659687Z","event":{"changed":{"name":"Cake","after":{"price":3.00,"allergens":["egg"]}}}},"previous":{"at":457,"size":291}}
3f95013b {"entry":{"position":{"number":5,"term":2,"id":7125859437438563349},"follows":{"number":4,"term":1,"id":7893637204868711310},"time":"2027-01-06T06:30:45.678355Z","event":"promoted"},"previous":{"at":748,"size":285}}
8dbc4528 {"entry":{"position":{"number":6,"term":2,"id":76641118750557802},"follows":{"number":5,"term":2,"id":7125859437438563349},"time":"2027-01-06T06:30:45.679928Z","event":{"changed":{"name":"Tart","before":{"price":5.00,"allergens":["egg","milk"]},"after":{"price":5.50,"allergens":["egg","milk"]}}}},"previous":{"at":1033,"size":225}}
725a24e8 {"entry":{"position":{"number":7,"term":2,"id":3277713125047190701},"follows":{"number":6,"term":2,"id":76641118750557802},"time":"2027-01-06T06:30:45.681425Z","event":{"changed":{"name":"Cake","before":{"price":3.00,"allergens":["egg"]}}}},"previous":{"at":1258,"size":342}}
6f3d2a90 {"entry":{"position":{"number":8,"term":2,"id":2783764516210414960},"follows":{"number":7,"term":2,"id":3277713125047190701},"time":"2027-01-06T06:30:45.683041Z","event":{"changed":{"name":"Soup","after":{"price":4.50,"allergens":["celery"]}}}},"previous":{"at":1600,"size":285}}
