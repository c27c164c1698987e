NOBODY EDIBLE CAME

 0:00  She calls dinner.
       ><(((">--------------------*  lovely: in tune, rings 2.2 s

 0:06  Enter limpet (3 g, softness 5), taking seat 70.
       Inedible: all hat.
       ><(((">-------------o------*  sour: 38 cents flat, rings 2.3 s

 0:12  Enter crab (70 g, softness 0), taking seat 88.
       Inedible: armored, and pinches going down.
       ><(((">-------------o---O--*  a gong: 8 semitones flat, rings 4.6 s

 0:19  Exit crab. She tries a note.
       ><(((">-------------o------*  sour: 38 cents flat, rings 2.3 s

 0:20  Exit limpet. She waits, and calls dinner.
       ><(((">--------------------*  lovely: in tune, rings 2.2 s

 0:28  Enter crab (70 g, softness 0), taking seat 88.
       Inedible: armored, and pinches going down.
       ><(((">-----------------O--*  a gong: 7 semitones flat, rings 4.5 s

 0:38  Enter sea cucumber (120 g, softness 100), taking seat 50.
       Inedible: neither a cucumber nor food.
       ><(((">---------@-------O--*  a thud: 11 semitones flat, rings 0.1 s

 0:45  Exit crab. She tries a note.
       ><(((">---------@----------*  a thud: 7 semitones flat, rings 0.1 s

 0:46  Exit sea cucumber. She waits, and calls dinner.
       ><(((">--------------------*  lovely: in tune, rings 2.2 s

 0:53  Guests: 4. Edible: 0.
