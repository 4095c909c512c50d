stem,form,gloss,classes,when
walk,pira,walk,,
sing,ombe,sing,,
sleep,zub,be asleep,state,
eat,farn,eat,,past
eat,fe,,,
