rule,left,right,becomes,after,before,left_piece,right_piece
n comes between they and a vowel,,,n,,a e i o u,they,
a and e merge,a,e,é,,,,
a vowel drops before a vowel,a e i o u,,,,a e i o u,,
p softens after b,,p,b,b,,,
