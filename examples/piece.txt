title    = Small piece
cycle    = 4
notes    = 1 2 3 5 6
gongs    = G P
rest     = .
hold     = -
overline = _
pair     = polos sangsih
together = 3+6
order    = pengawak*2 pengecet*3 pengawak

section = pengawak
polos:   - 1 . 3
sangsih: . . 2 .
jublag:  1 - 3 -
gong:    . P . G

section = pengecet 2
         ___ ___
polos:   - 5 . 5
         ___ ___
sangsih: 6 . . .
gong:    .   G
