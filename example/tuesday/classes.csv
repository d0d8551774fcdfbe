id,school_id,name
ART,OAK,Art
BIO,ELM,Biology
