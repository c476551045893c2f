86c5c940 {"state":{"role":"replica","position":{"number":8,"term":2,"id":2783764516210414960},"menu":{"dishes":{"Satay":{"price":8.50,"allergens":["soy"]},"Tart":{"price":5.50,"allergens":["egg","milk"]},"Soup":{"price":4.50,"allergens":["celery"]}}},"stranded":[{"number":1,"entry":{"position":{"number":5,"term":1,"id":9172684628826227164},"follows":{"number":4,"term":1,"id":7893637204868711310},"time":"2027-01-06T06:30:45.663544Z","event":{"changed":{"name":"Satay","before":{"price":8.50,"allergens":["soy"]},"after":{"price":8.50,"allergens":["soy","peanut"]}}}}},{"number":2,"entry":{"position":{"number":6,"term":1,"id":2338339914511344358},"follows":{"number":5,"term":1,"id":9172684628826227164},"time":"2027-01-06T06:30:45.665479Z","event":{"changed":{"name":"Tart","before":{"price":5.00,"allergens":["egg","milk"]},"after":{"price":6.00,"allergens":["egg","milk"]}}}}},{"number":3,"entry":{"position":{"number":7,"term":1,"id":8367998260777538419},"follows":{"number":6,"term":1,"id":2338339914511344358},"time":"2027-01-06T06:30:45.669550Z","event":{"changed":{"name":"Tart","before":{"price":6.00,"allergens":["egg","milk"]},"after":{"price":6.00,"allergens":["egg"]}}}}},{"number":4,"entry":{"position":{"number":8,"term":1,"id":2106305586037229738},"follows":{"number":7,"term":1,"id":8367998260777538419},"time":"2027-01-06T06:30:45.671494Z","event":{"changed":{"name":"soup","after":{"price":4.00,"allergens":["celery"]}}}}},{"number":5,"entry":{"position":{"number":9,"term":1,"id":5447820717124000751},"follows":{"number":8,"term":1,"id":2106305586037229738},"time":"2027-01-06T06:30:45.673387Z","event":{"changed":{"name":"Cake","before":{"price":3.00,"allergens":["egg"]},"after":{"price":3.00,"allergens":["egg","almond"]}}}}},{"number":6,"entry":{"position":{"number":10,"term":1,"id":4443436106315293128},"follows":{"number":9,"term":1,"id":5447820717124000751},"time":"2027-01-06T06:30:45.674853Z","event":{"changed":{"name":"Rice","after":{"price":2.00,"allergens":[]}}}}},{"number":7,"entry":{"position":{"number":11,"term":1,"id":6321454847552077021},"follows":{"number":10,"term":1,"id":4443436106315293128},"time":"2027-01-06T06:30:45.676608Z","event":{"changed":{"name":"Satay","before":{"price":8.50,"allergens":["soy","peanut"]},"after":{"price":9.00,"allergens":["soy","peanut"]}}}}}],"stranded_ever":7},"last":{"at":4166,"size":289}}
