word,stem,meanings,speaker,pieces,notes
zumo,eat,i past,Speaker A,,Irregular. The rules would give zofarnef.
zomef,eat,i past,Speaker B,zo-m-ef,Another community's form.
rupiréf,walk,you past,Speaker A,,Regular.
