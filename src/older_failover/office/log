09034122 {"entry":{"position":{"number":1,"term":1,"id":9003410336891963097},"follows":{"number":0,"term":0,"id":0},"time":"2027-01-06T06:30:45.653969Z","event":"promoted"}}
afb73e38 {"entry":{"position":{"number":2,"term":1,"id":281157533039078070},"follows":{"number":1,"term":1,"id":9003410336891963097},"time":"2027-01-06T06:30:45.656397Z","event":{"changed":{"name":"Satay","after":{"price":8.50,"allergens":["soy"]}}}},"previous":{"at":0,"size":174}}
9d7a115e {"entry":{"position":{"number":3,"term":1,"id":4634445580612356159},"follows":{"number":2,"term":1,"id":281157533039078070},"time":"2027-01-06T06:30:45.658207Z","event":{"changed":{"name":"Tart","after":{"price":5.00,"allergens":["egg","milk"]}}}},"previous":{"at":174,"size":283}}
78e37b43 {"entry":{"position":{"number":4,"term":1,"id":7893637204868711310},"follows":{"number":3,"term":1,"id":4634445580612356159},"time":"2027-01-06T06:30:45.659687Z","event":{"changed":{"name":"Cake","after":{"price":3.00,"allergens":["egg"]}}}},"previous":{"at":457,"size":291}}
3654b7ad {"entry":{"position":{"number":5,"term":1,"id":9172684628826227164},"follows":{"number":4,"term":1,"id":7893637204868711310},"time":"2027-01-06T06:30:45.663544Z","event":{"changed":{"name":"Satay","before":{"price":8.50,"allergens":["soy"]},"after":{"price":8.50,"allergens":["soy","peanut"]}}}},"previous":{"at":748,"size":285}}
f4403394 {"entry":{"position":{"number":6,"term":1,"id":2338339914511344358},"follows":{"number":5,"term":1,"id":9172684628826227164},"time":"2027-01-06T06:30:45.665479Z","event":{"changed":{"name":"Tart","before":{"price":5.00,"allergens":["egg","milk"]},"after":{"price":6.00,"allergens":["egg","milk"]}}}},"previous":{"at":1033,"size":339}}
13d4a3fc {"entry":{"position":{"number":7,"term":1,"id":8367998260777538419},"follows":{"number":6,"term":1,"id":2338339914511344358},"time":"2027-01-06T06:30:45.669550Z","event":{"changed":{"name":"Tart","before":{"price":6.00,"allergens":["egg","milk"]},"after":{"price":6.00,"allergens":["egg"]}}}},"previous":{"at":1372,"size":344}}
e76876ac {"entry":{"position":{"number":8,"term":1,"id":2106305586037229738},"follows":{"number":7,"term":1,"id":8367998260777538419},"time":"2027-01-06T06:30:45.671494Z","event":{"changed":{"name":"soup","after":{"price":4.00,"allergens":["celery"]}}}},"previous":{"at":1716,"size":337}}
3e49bf93 {"entry":{"position":{"number":9,"term":1,"id":5447820717124000751},"follows":{"number":8,"term":1,"id":2106305586037229738},"time":"2027-01-06T06:30:45.673387Z","event":{"changed":{"name":"Cake","before":{"price":3.00,"allergens":["egg"]},"after":{"price":3.00,"allergens":["egg","almond"]}}}},"previous":{"at":2053,"size":289}}
bb1cbddb {"entry":{"position":{"number":10,"term":1,"id":4443436106315293128},"follows":{"number":9,"term":1,"id":5447820717124000751},"time":"2027-01-06T06:30:45.674853Z","event":{"changed":{"name":"Rice","after":{"price":2.00,"allergens":[]}}}},"previous":{"at":2342,"size":339}}
7ac04e91 {"entry":{"position":{"number":11,"term":1,"id":6321454847552077021},"follows":{"number":10,"term":1,"id":4443436106315293128},"time":"2027-01-06T06:30:45.676608Z","event":{"changed":{"name":"Satay","before":{"price":8.50,"allergens":["soy","peanut"]},"after":{"price":9.00,"allergens":["soy","peanut"]}}}},"previous":{"at":2681,"size":282}}
3f95013b {"entry":{"position":{"number":5,"term":2,"id":7125859437438563349},"follows":{"number":4,"term":1,"id":7893637204868711310},"time":"2027-01-06T06:30:45.678355Z","event":"promoted"},"previous":{"at":748,"size":285}}
4768bb44 {"entry":{"position":{"number":6,"term":2,"id":76641118750557802},"follows":{"number":5,"term":2,"id":7125859437438563349},"time":"2027-01-06T06:30:45.679928Z","event":{"changed":{"name":"Tart","before":{"price":5.00,"allergens":["egg","milk"]},"after":{"price":5.50,"allergens":["egg","milk"]}}}},"previous":{"at":3314,"size":225}}
18a27dff {"entry":{"position":{"number":7,"term":2,"id":3277713125047190701},"follows":{"number":6,"term":2,"id":76641118750557802},"time":"2027-01-06T06:30:45.681425Z","event":{"changed":{"name":"Cake","before":{"price":3.00,"allergens":["egg"]}}}},"previous":{"at":3539,"size":342}}
18a55ab2 {"entry":{"position":{"number":8,"term":2,"id":2783764516210414960},"follows":{"number":7,"term":2,"id":3277713125047190701},"time":"2027-01-06T06:30:45.683041Z","event":{"changed":{"name":"Soup","after":{"price":4.50,"allergens":["celery"]}}}},"previous":{"at":3881,"size":285}}
