c88c420f {"state":{"role":"primary","position":{"number":2,"term":3,"id":7734134028378399777},"menu":{"dishes":{}},"stranded":[],"stranded_ever":0},"last":{"at":174,"size":223}}
