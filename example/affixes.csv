slot,meaning,form,gloss,when
negation,not,bi,not,
person,i,ar,I,state
person,i,zo,,
person,you,ru,you,
person,they,a,they,
repetition,again,rep,again,!state
tense,present,,now,
tense,past,ef,in the past,
tense,future,pu,will,
