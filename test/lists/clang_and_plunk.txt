NOBODY EDIBLE CAME

 0:00  She calls dinner.
       ><(((">--------------------*  lovely: in tune, rings 2.2 s

 0:04  Enter crab (70 g, softness 0), taking seat 2.
       Inedible: armored, and pinches going down.
       ><(((">O-------------------*  a clang: 1 cent flat, rings 2.2 s

 0:09  Enter Aunt Maud (12 g, softness 60), taking seat 40.
       Inedible: she doesn't eat strangers.
       ><(((">O------o------------*  a plunk: 66 cents flat, rings 0.8 s

 0:14  Enter brittle star (19 g, softness 12), taking seat 100.
       Inedible: five arms and no middle to speak of.
       ><(((">O------o-----------o*  a plunk: 3 semitones flat, rings 1.0 s

 0:18  Exit crab. She tries a note.
       ><(((">-------o-----------o*  a plunk: 3 semitones flat, rings 1.0 s

 0:19  Exit Aunt Maud. She tries a note.
       ><(((">-------------------o*  sour: 3 semitones flat, rings 2.1 s

 0:20  Exit brittle star. She waits, and calls dinner.
       ><(((">--------------------*  lovely: in tune, rings 2.2 s

 0:26  Guests: 3. Edible: 0.
