410001+UNITS 42....+M 43....+GON
110002+S1 84....+01000000 85....+02000000 86....+00050000 88....+00001500
410003+REF 21....+00000000 44....+00000000
410004+POLE 87....+00001800
410005+BEGIN 42....+12/3
110006+A 21....+00000000 22....+10000000 31....+00030000
110007+B 21....+10000000 22....+10000000 31....+00040000
110008+C 21....+20000000 22....+10000000 31....+00033000 87....+00002500
110009+D 21....+30000000 22....+10000000 31....+00040000
410010+CLOSE
410011+VOID 42....+00000008
110012+C 21....+20000000 22....+10000000 31....+00030000
