id,name
OAK,Oak Primary
ELM,Elm Middle
