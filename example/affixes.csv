slot,meaning,form,gloss
negation,not,bi,not
person,i,zo,I
person,you,ru,you
person,they,a,they
repetition,again,rep,again
tense,present,,now
tense,past,ef,in the past
tense,future,pu,will
