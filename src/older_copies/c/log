cce14eff {"entry":{"position":{"number":1,"term":1,"id":8683942742818032742},"follows":{"number":0,"term":0,"id":0},"time":"2027-01-06T06:19:12.853226Z","event":"promoted"}}
9ce284da {"entry":{"position":{"number":2,"term":3,"id":7734134028378399777},"follows":{"number":1,"term":1,"id":8683942742818032742},"time":"2027-01-06T06:19:12.859729Z","event":"promoted"},"previous":{"at":0,"size":174}}
