NOBODY EDIBLE CAME

 0:00  She calls dinner.
       ><(((">--------------------*  lovely: in tune, rings 2.2 s

 0:01  Enter limpet (3 g, softness 5), taking seat 70.
       Inedible: all hat.
       ><(((">-------------o------*  sour: 38 cents flat, rings 2.3 s

 0:07  Enter crab (70 g, softness 0), taking seat 88.
       Inedible: armored, and pinches going down.
       ><(((">-------------o---O--*  a gong: 8 semitones flat, rings 4.6 s

 0:13  Exit crab. She tries a note.
       ><(((">-------------o------*  sour: 38 cents flat, rings 2.3 s

 0:14  Now limpet moves from seat 70 to 95.
       ><(((">------------------o-*  sour: 48 cents flat, rings 2.3 s

 0:19  Enter urchin (90 g, softness 6), taking seat 45.
       Inedible: tried one once.
       ><(((">--------O---------o-*  a gong: 5 semitones flat, rings 3.3 s

 0:22  Exit limpet. She tries a note.
       ><(((">--------O-----------*  a gong: 5 semitones flat, rings 3.3 s

 0:23  Exit urchin. She waits, and calls dinner.
       ><(((">--------------------*  lovely: in tune, rings 2.2 s

 0:26  Guests: 3. Edible: 0.
