NOBODY EDIBLE CAME

 0:00  She calls dinner.
       ><(((">--------------------*  lovely: in tune, rings 2.2 s

 0:06  Enter limpet (3 g, softness 5), taking seat 70.
       Inedible: all hat.
       ><(((">-------------o------*  sour: 38 cents flat, rings 2.3 s

 0:12  Enter crab (70 g, softness 0), taking seat 88.
       Inedible: armored, and pinches going down.
       ><(((">-------------o---O--*  a gong: 8 semitones flat, rings 4.6 s

 0:17  Enter barnacle (2 g, softness 0), taking seat 95.
       Inedible: a small house with nobody worth having in it.
       ><(((">-------------o---Oo-*  a gong: 8 semitones flat, rings 4.6 s

 0:21  Enter sea cucumber (120 g, softness 100), taking seat 50.
       Inedible: neither a cucumber nor food.
       ><(((">---------@---o---Oo-*  a thud: 11 semitones flat, rings 0.1 s

 0:36  Now crab moves from seat 88 to 20.
       ><(((">---O-----@---o----o-*  a thud: 8 semitones flat, rings 0.1 s

 0:42  Exit limpet. She tries a note.
       ><(((">---O-----@--------o-*  a thud: 8 semitones flat, rings 0.1 s

 0:43  Exit crab. She tries a note.
       ><(((">---------@--------o-*  a thud: 7 semitones flat, rings 0.1 s

 0:44  Exit barnacle. She tries a note.
       ><(((">---------@----------*  a thud: 7 semitones flat, rings 0.1 s

 0:45  Exit sea cucumber. She waits, and calls dinner.
       ><(((">--------------------*  lovely: in tune, rings 2.2 s

 0:52  Guests: 4. Edible: 0.
