title    = Small study
cycle    = 4
notes    = 1 2 3 5 6
gongs    = G P
rest     = .
hold     = -
bar      = |
high     = .
low      = .
overline = _
pair     = polos sangsih
together = 1+1 3+1^

         _______   _______   _______   _______
         _______   _______   _______   ___
polos:   6 1 . 6 | 1 . 6 1 | 3 5 . 3 | 5 . 3
         .     .       .
         _______   _______   _______   _______
         _______   _______   _______   ___
                             .     .
sangsih: . 1 2 . | 1 2 . 1 | 1 . 6 1 | . . 5

jublag:  6         -         3         -
         .
gong:    .         P         .         G
