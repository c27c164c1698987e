NOBODY EDIBLE CAME

 0:00  She calls dinner.
       ><(((">--------------------*  lovely: in tune, rings 2.2 s

 0:01  Enter sea pig (150 g, softness 85), taking seat 26.
       Inedible: no bacon whatsoever.
       ><(((">-----@--------------*  a thud: 4 semitones flat, rings 0.1 s

 0:03  Enter sea cucumber (120 g, softness 100), taking seat 9.
       Inedible: neither a cucumber nor food.
       ><(((">-@---@--------------*  a thud: 5 semitones flat, rings 0.1 s

 0:06  Exit sea pig. She tries a note.
       ><(((">-@------------------*  a thud: 45 cents flat, rings 0.4 s

 0:07  Exit sea cucumber. She waits, and calls dinner.
       ><(((">--------------------*  lovely: in tune, rings 2.2 s

 0:10  Guests: 2. Edible: 0.
