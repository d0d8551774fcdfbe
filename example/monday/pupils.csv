id,school_id,given_name,family_name,grade
P1,OAK,Ann,Lee,3
P2,OAK,Bo,Ito,4
P3,ELM,Cy,Fox,7
