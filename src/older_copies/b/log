cce14eff {"entry":{"position":{"number":1,"term":1,"id":8683942742818032742},"follows":{"number":0,"term":0,"id":0},"time":"2027-01-06T06:19:12.853226Z","event":"promoted"}}
67649a18 {"entry":{"position":{"number":2,"term":2,"id":5262546141840012670},"follows":{"number":1,"term":1,"id":8683942742818032742},"time":"2027-01-06T06:19:12.858426Z","event":"promoted"},"previous":{"at":0,"size":174}}
