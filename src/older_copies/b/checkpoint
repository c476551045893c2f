2d905f0a {"state":{"role":"primary","position":{"number":2,"term":2,"id":5262546141840012670},"menu":{"dishes":{}},"stranded":[],"stranded_ever":0},"last":{"at":174,"size":223}}
