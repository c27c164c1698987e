NOBODY EDIBLE CAME

 0:00  She calls dinner.
       ><(((">--------------------*  lovely: in tune, rings 2.2 s

 0:01  Enter crab (70 g, softness 0), taking seat 30.
       Inedible: armored, and pinches going down.
       ><(((">-----O--------------*  a gong: 2 semitones flat, rings 3.0 s

 0:04  Enter Aunt Maud (20 g, softness 10), taking seat 60.
       Inedible: she doesn't eat strangers.
       ><(((">-----O-----O--------*  a gong: 4 semitones flat, rings 2.9 s

 0:06  Enter crab (10 g, softness 0), taking seat 90.
       Inedible: armored, and pinches going down.
       ><(((">-----O-----O-----o--*  a gong: 5 semitones flat, rings 3.2 s

 0:09  Now crab moves from seat 30 to 95.
       ><(((">-----------O-----oO-*  a gong: 9 semitones flat, rings 4.7 s

 0:11  Now Aunt Maud creeps from seat 60 to 60.
       ><(((">-----------O-----oO-*  a gong: 9 semitones flat, rings 4.7 s

 0:13  Exit crab. She tries a note.
       ><(((">-----------O-----o--*  a gong: 3 semitones flat, rings 2.6 s

 0:14  Now crab moves from seat 90 to 10.
       ><(((">-o---------O--------*  sour: 2 semitones flat, rings 2.3 s

 0:16  Exit Aunt Maud. She tries a note.
       ><(((">-o------------------*  sour: 4 cents flat, rings 2.2 s

 0:17  Exit crab. She waits, and calls dinner.
       ><(((">--------------------*  lovely: in tune, rings 2.2 s

 0:20  Guests: 3. Edible: 0.
