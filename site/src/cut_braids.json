{"locks":[{"spots":[{"x":-4,"y":-98},{"x":-72,"y":-92},{"x":-114,"y":-20},{"x":-122,"y":110},{"x":-146,"y":290}],"dye":"blond","haircut":[null,null,null,null,null,null,null,null,null,null,null,null,null,null,null,null,null,null,null,null,null,null,null,null,null,null,null,null,null,null,null,null,null,null,null,null,null,null,null,null,null,null,null,null,null,null,null,null,null,null,null,null,null,null,null,null,null,null,null,null,null,null,null,null,null,null,null,null,null,null,null,null,null,null,null,null,null,null,null,null,null,null,null,null,null,null,null,null,null,null,null,null,null,null,null,null,null,null,null,null,null,null,null,null,null,null,null,null,null,null,null,null,null,null,null,null,null,null,null,null,null,null,null,null,null,null,null,null,null,null,null,null,null,null,null,null,null,null,null,null,null,null,null,null,null,null,null,null,null,null,null,null,null,null,null,null,null,null,null,null,null,null,null,null,null,null,null,null,null,null,null,null,null,null,null,null,null,null,null,null,null,null,null,null,null,null,null,null,null,null,null,null,null,null,null,null,null,null,null,null,null,null,null,null,null,null,null,null,null,null,null,null,null,null,null,null,null,null,null,null,null,null,null,null,null,null,null,null,null,null,null,null,null,null,null,null,null,null,null,null,null,null,null,null,null,null,null,null,null,null,null,null,null,null,null,null,null,null,null,null,null,null,null,null,null,null,null,null,null,null,null,null,null,null,null,null,null,null,null,null,null,null,null,null,null,null,null,null,null,null,null,null,null,null,null,null,null,null,null,null,null,null,null,null,null,null,18881,null,null,null,20373,null,null,null,null,null,null,null,null,18994,null,null,null,20413,null,null,null,null,null,null,null,18435,null,19063,19541,19719,null,null,null,null,null,null,null,null,18798,null,null,19206,null,null,null,null,null,null,16791,null,null,null,null,null,null,null,null,null,null,null,16635,null,null,17978,null,null,null,null,null,null,null,null,null,16937,null,null,18009,null,null,null,null,null,null,null,16004,null,17116,null,17476,null,null,null,null,null,null,14251,null,16157,16266,null,16881,null,null,null,null,null,null,14301,null,null,15817,null,null,null,null,null,null,null,null,null,14900,null,15388,null,null,null,null,null,null,null,13344,null,null,null,null,15130,null,null,null,null,null,12683,13153,null,null,14069,14211,14687,14537,null,null,null,null,12748,12903,null,null,null,null,null,null,null,null,null,12048,12277,12190,12416,null,12562,null,12849,null,13510,null,null,null,null,11970,null,null,12275,12440,null,null,13121,null,null,null,11274,11159,11245,11774,null,null,null,12263,null,10850,10586,null,10819,null,10916,null,null,11321,null,11308,11596,10189,9946,10117,null,10154,null,10220,10448,null,null,10740,null,9791,null,null,null,9461,9520,9323,9429,null,null,null,null,null,null,8783,null,8492,null,null,null,null,null,null,8924,8043,7852,7941,7783,null,null,7844,null,8021,null,8288,7964,null,null,null,null,7273,null,null,6908,null,7645,7474,7541,null,6341,6596,6447,6577,null,null,null,null,null,null,6097,null,null,5101,5390,null,null,null,null,5253,null,5443,4998]},{"spots":[{"x":4,"y":-98},{"x":72,"y":-92},{"x":114,"y":-20},{"x":122,"y":110},{"x":146,"y":290}],"dye":"blond","haircut":[null,null,null,null,null,null,null,null,null,null,null,null,null,null,null,null,null,null,null,null,null,null,null,null,null,null,null,null,null,null,null,null,null,null,null,null,null,null,null,null,null,null,null,null,null,null,null,null,null,null,null,null,null,null,null,null,null,null,null,null,null,null,null,null,null,null,null,null,null,null,null,null,null,null,null,null,null,null,null,null,null,null,null,null,null,null,null,null,null,null,null,null,null,null,null,null,null,null,null,null,null,null,null,null,null,null,null,null,null,null,null,null,null,null,null,null,null,null,null,null,null,null,null,null,null,null,null,null,null,null,null,null,null,null,null,null,null,null,null,null,null,null,null,null,null,null,null,null,null,null,null,null,null,null,null,null,null,null,null,null,null,null,null,null,null,null,null,null,null,null,null,null,null,null,null,null,null,null,null,null,null,null,null,null,null,null,null,null,null,null,null,null,null,null,null,null,null,null,null,null,null,null,null,null,null,null,null,null,null,null,null,null,null,null,null,null,null,null,null,null,null,null,null,null,null,null,null,null,null,null,null,null,null,null,null,null,null,null,null,null,null,null,null,null,null,null,null,null,null,null,null,null,null,null,null,null,null,null,null,null,null,null,null,null,null,null,null,null,null,null,null,null,null,null,null,null,null,null,null,null,null,null,null,null,null,null,null,null,null,null,null,null,null,null,null,null,null,null,null,null,null,null,null,null,null,null,18881,null,null,null,20373,null,null,null,null,null,null,null,null,18994,null,null,null,20413,null,null,null,null,null,null,null,18435,null,19063,19541,19719,null,null,null,null,null,null,null,null,18798,null,null,19206,null,null,null,null,null,null,16791,null,null,null,null,null,null,null,null,null,null,null,16635,null,null,17978,null,null,null,null,null,null,null,null,null,16937,null,null,18009,null,null,null,null,null,null,null,16004,null,17116,null,17476,null,null,null,null,null,null,14251,null,16157,16266,null,16881,null,null,null,null,null,null,14301,null,null,15817,null,null,null,null,null,null,null,null,null,14900,null,15388,null,null,null,null,null,null,null,13344,null,null,null,null,15130,null,null,null,null,null,12683,13153,null,null,14069,14211,14687,14537,null,null,null,null,12748,12903,null,null,null,null,null,null,null,null,null,12048,12277,12190,12416,null,12562,null,12849,null,13510,null,null,null,null,11970,null,null,12275,12440,null,null,13121,null,null,null,11274,11159,11245,11774,null,null,null,12263,null,10850,10586,null,10819,null,10916,null,null,11321,null,11308,11596,10189,9946,10117,null,10154,null,10220,10448,null,null,10740,null,9791,null,null,null,9461,9520,9323,9429,null,null,null,null,null,null,8783,null,8492,null,null,null,null,null,null,8924,8043,7852,7941,7783,null,null,7844,null,8021,null,8288,7964,null,null,null,null,7273,null,null,6908,null,7645,7474,7541,null,6341,6596,6447,6577,null,null,null,null,null,null,6097,null,null,5101,5390,null,null,null,null,5253,null,5443,4998]},{"spots":[{"x":0,"y":-62},{"x":0,"y":-22}],"dye":"blond","haircut":[null,null,null,null,null,null,null,null,null,null,null,null,null,null,null,null,null,null,null,null,null,null,null,null,null,null,null,null,null,null,null,null,null,null,null,null,null,null,null,null,null,null,null,null,null,null,null,null,null,null,null,null,null,null,null,null,null,null,null,null,null,null,null,null,null,null,null,null,null,null,null,null,null,null,null,null,null,null,null,null,null,null,null,null,null,null,null,null,null,null,null,null,null,null,null,null,null,null,null,null,null,null,null,null,null,null,null,null,null,null,null,null,null,null,null,null,null,null,null,null,null,null,null,null,null,null,null,null,null,null,null,null,null,null,null,null,null,null,null,null,null,null,null,null,null,null,null,null,null,null,null,null,null,null,null,null,null,null,null,null,null,null,null,null,null,null,null,null,null,null,null,null,null,null,null,null,null,null,null,null,null,null,null,null,null,null,null,null,null,null,null,null,null,null,null,null,null,null,null,null,null,null,null,null,null,null,null,null,null,null,null,null,null,null,null,null,null,null,null,null,null,null,null,null,null,null,null,null,null,null,null,null,null,null,null,null,null,null,null,null,null,null,null,null,null,null,null,null,null,null,null,null,null,null,null,null,null,null,null,null,null,null,null,null,null,null,null,null,null,null,null,null,null,null,null,null,null,null,null,null,null,null,null,null,null,null,null,null,null,null,null,null,null,null,null,null,null,null,null,null,null,null,null,null,null,null,18881,null,null,null,20373,null,null,null,null,null,null,null,null,18994,null,null,null,20413,null,null,null,null,null,null,null,18435,null,19063,19541,19719,null,null,null,null,null,null,null,null,18798,null,null,19206,null,null,null,null,null,null,16791,null,null,null,null,null,null,null,null,null,null,null,16635,null,null,17978,null,null,null,null,null,null,null,null,null,16937,null,null,18009,null,null,null,null,null,null,null,16004,null,17116,null,17476,null,null,null,null,null,null,14251,null,16157,16266,null,16881,null,null,null,null,null,null,14301,null,null,15817,null,null,null,null,null,null,null,null,null,14900,null,15388,null,null,null,null,null,null,null,13344,null,null,null,null,15130,null,null,null,null,null,12683,13153,null,null,14069,14211,14687,14537,null,null,null,null,12748,12903,null,null,null,null,null,null,null,null,null,12048,12277,12190,12416,null,12562,null,12849,null,13510,null,null,null,null,11970,null,null,12275,12440,null,null,13121,null,null,null,11274,11159,11245,11774,null,null,null,12263,null,10850,10586,null,10819,null,10916,null,null,11321,null,11308,11596,10189,9946,10117,null,10154,null,10220,10448,null,null,10740,null,9791,null,null,null,9461,9520,9323,9429,null,null,null,null,null,null,8783,null,8492,null,null,null,null,null,null,8924,8043,7852,7941,7783,null,null,7844,null,8021,null,8288,7964,null,null,null,null,7273,null,null,6908,null,7645,7474,7541,null,6341,6596,6447,6577,null,null,null,null,null,null,6097,null,null,5101,5390,null,null,null,null,5253,null,5443,4998]}],"ties":[{"at":{"x":-116,"y":36},"kind":"braid","found":[]},{"at":{"x":116,"y":36},"kind":"braid","found":[null,null,null,null,null,null,null,null,null,null,null,null,null,null,null,null,null,null,null,null,null,null,null,null,null,null,null,null,null,null,null,null,null,null,null,null,null,null,null,null,null,null,null,null,null,null,null,null,null,null,null,null,null,null,null,null,null,null,null,null,null,null,null,null,null,null,null,null,null,null,null,null,null,null,null,null,null,null,null,null,null,null,null,null,null,null,null,null,null,null,null,null,null,null,null,null,null,null,null,null,null,null,null,null,null,null,null,null,null,null,null,null,null,null,null,null,null,null,null,null,null,null,null,null,null,null,null,null,null,null,null,null,null,null,null,null,null,null,null,null,null,null,null,null,null,null,null,null,null,null,null,null,null,null,null,null,null,null,null,null,null,null,null,null,null,null,null,null,null,null,null,null,null,null,null,null,null,null,null,null,null,null,null,null,null,null,null,null,null,null,null,null,null,null,null,null,null,null,null,null,null,null,null,null,null,null,null,null,null,null,null,null,null,null,null,null,null,null,null,null,null,null,null,null,null,null,null,null,null,null,null,null,null,null,null,null,null,null,null,null,null,null,null,null,null,null,null,null,null,null,null,null,null,null,null,null,null,null,null,null,null,null,null,null,null,null,null,null,null,null,null,null,null,null,null,null,null,null,null,null,null,null,null,null,null,null,null,null,null,null,null,null,null,null,null,null,null,null,null,null,null,null,null,null,null,null,"uncut",null,null,null,"uncut",null,null,null,null,null,null,null,null,"uncut",null,null,null,"uncut",null,null,null,null,null,null,null,"uncut",null,"uncut","uncut","uncut",null,null,null,null,null,null,null,null,"uncut",null,null,"uncut",null,null,null,null,null,null,"uncut",null,null,null,null,null,null,null,null,null,null,null,"uncut",null,null,"uncut",null,null,null,null,null,null,null,null,null,"uncut",null,null,"uncut",null,null,null,null,null,null,null,"uncut",null,"uncut",null,"uncut",null,null,null,null,null,null,"uncut",null,"uncut","uncut",null,"uncut",null,null,null,null,null,null,"uncut",null,null,"uncut",null,null,null,null,null,null,null,null,null,"uncut",null,"uncut",null,null,null,null,null,null,null,"uncut",null,null,null,null,"uncut",null,null,null,null,null,"uncut","uncut",null,null,"uncut","uncut","uncut","uncut",null,null,null,null,"uncut","uncut",null,null,null,null,null,null,null,null,null,"uncut","uncut","uncut","uncut",null,"uncut",null,"uncut",null,"uncut",null,null,null,null,"uncut",null,null,"uncut","uncut",null,null,"uncut",null,null,null,"uncut","uncut","uncut","uncut",null,null,null,"uncut",null,"uncut","uncut",null,"uncut",null,"uncut",null,null,"uncut",null,"uncut","uncut","uncut","uncut","uncut",null,"uncut",null,"uncut","uncut",null,null,"uncut",null,"uncut",null,null,null,"uncut","uncut","uncut","uncut",null,null,null,null,null,null,"uncut",null,"uncut",null,null,null,null,null,null,"uncut","uncut","uncut","uncut","uncut",null,null,"uncut",null,"uncut",null,"uncut","uncut",null,null,null,null,"uncut",null,null,"uncut",null,"uncut","uncut","uncut",null,"uncut","uncut","uncut","uncut",null,null,null,null,null,null,"uncut",null,null,"uncut","uncut",null,null,null,null,"uncut",null,"uncut","uncut"],"most_plaited":7}],"skin":"tan","is_flipped":true}