NOBODY EDIBLE CAME

 0:00  She calls dinner.
       ><(((">--------------------*  lovely: in tune, rings 2.2 s

 0:01  Enter limpet (3 g, softness 5), taking seat 70.
       Inedible: all hat.
       ><(((">-------------o------*  sour: 38 cents flat, rings 2.3 s

 0:03  Enter crab (70 g, softness 0), taking seat 88.
       Inedible: armored, and pinches going down.
       ><(((">-------------o---O--*  a gong: 8 semitones flat, rings 4.6 s

 0:05  Exit limpet. She tries a note.
       ><(((">-----------------O--*  a gong: 7 semitones flat, rings 4.5 s

 0:06  Exit crab. She waits, and calls dinner.
       ><(((">--------------------*  lovely: in tune, rings 2.2 s

 0:09  Guests: 2. Edible: 0.
