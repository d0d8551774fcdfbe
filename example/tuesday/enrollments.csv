id,class_id,pupil_id
N1,ART,P1
N3,BIO,P3
N4,BIO,P4
