cycle    = 4
notes    = 1 2 3 5 6
gongs    = G P
rest     = .
overline = _
pair     = polos sangsih

         ___ ___
polos:   3 3 3 1 . 2
         ___ ___
sangsih: 5 5 5 . . 1
gong:    .   P   . G
