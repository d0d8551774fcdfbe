id,school_id,given_name,family_name,grade
P1,OAK,Ann,Lee-Park,3
P3,ELM,Cy,Fox,7
P4,ELM,Di,,6
