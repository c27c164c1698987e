NOBODY EDIBLE CAME

 0:00  She calls dinner.
       ><(((">--------------------*  lovely: in tune, rings 2.2 s

 0:03  Enter crab (70 g, softness 0), taking seat 88.
       Inedible: armored, and pinches going down.
       ><(((">-----------------O--*  a gong: 7 semitones flat, rings 4.5 s

 0:08  Now crab creeps from seat 88 to 20.
       ><(((">---O----------------*  a clang: 1 semitone flat, rings 2.6 s

 0:27  Now crab moves from seat 20 to 100.
       ><(((">-------------------O*  a gong: 8 semitones flat, rings 4.8 s

 0:28  Enter limpet (3 g, softness 5), taking seat 70.
       Inedible: all hat.
       ><(((">-------------o-----O*  a gong: 8 semitones flat, rings 4.8 s

 0:32  Exit crab. She tries a note.
       ><(((">-------------o------*  sour: 38 cents flat, rings 2.3 s

 0:33  Exit limpet. She waits, and calls dinner.
       ><(((">--------------------*  lovely: in tune, rings 2.2 s

 0:38  Guests: 2. Edible: 0.
