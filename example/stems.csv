stem,form,gloss
walk,pira,walk
sing,ombe,sing
sleep,zub,be asleep
