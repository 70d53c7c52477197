410001+UNITS 42....+M 43....+GON
110002+S1 84....+01000000 85....+02000000 86....+00050000 88....+00001500
410003+REF 21....+00000000 44....+10000000
410004+POLE 87....+00001800
410005+BEGIN 42....+12/3
110006+007 21....+00000000 22....+10000000 31....+00020000
110007+008 21....+30000000 22....+10000000 31....+00030000
110008+S2 84....+01050000 85....+02050000 86....+00051000 88....+00001600
110009+009 21....+05000000 22....+10000000 31....+00025000
410010+REF 21....+00000000 81....+01000000 82....+02000000
410011+CLOSE
410012+FIXPOLE 42....+00000007 87....+00002500
