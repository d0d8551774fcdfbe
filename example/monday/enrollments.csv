id,class_id,pupil_id
N1,ART,P1
N2,ART,P2
N3,BIO,P3
