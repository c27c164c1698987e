NOBODY EDIBLE CAME

 0:00  She calls dinner.
       ><(((">--------------------*  lovely: in tune, rings 2.2 s

 0:01  Enter crab (334 g, softness 48), taking seat 13.
       Inedible: armored, and pinches going down.
       ><(((">--@-----------------*  a thud: 4 semitones flat, rings 0.3 s

 0:04  Enter sea cucumber (188 g, softness 100), taking seat 8.
       Inedible: neither a cucumber nor food.
       ><(((">-@@-----------------*  a thud: 5 semitones flat, rings 0.1 s

 0:06  Exit crab. She tries a note.
       ><(((">-@------------------*  a thud: 62 cents flat, rings 0.3 s

 0:07  Exit sea cucumber. She waits, and calls dinner.
       ><(((">--------------------*  lovely: in tune, rings 2.2 s

 0:10  Guests: 2. Edible: 0.
