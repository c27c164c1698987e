NOBODY EDIBLE CAME

 0:00  She calls dinner.
       ><(((">--------------------*  lovely: in tune, rings 2.2 s

 0:06  Enter barnacle (2 g, softness 0), taking seat 78.
       Inedible: a small house with nobody worth having in it.
       ><(((">---------------o----*  sour: 28 cents flat, rings 2.3 s

 0:12  Enter sea spider (3 g, softness 8), taking seat 76.
       Inedible: legs, joined to other legs.
       ><(((">---------------o----*  sour: 68 cents flat, rings 2.3 s

 0:19  Enter urchin (71 g, softness 6), taking seat 90.
       Inedible: tried one once.
       ><(((">---------------o-O--*  a gong: 8 semitones flat, rings 3.6 s

 0:26  Enter hagfish (103 g, softness 90), taking seat 36.
       Inedible: mostly slime, and makes more if asked.
       ><(((">-------@-------o-O--*  a thud: 9 semitones flat, rings 0.2 s

 0:33  Exit barnacle. She tries a note.
       ><(((">-------@-------o-O--*  a thud: 9 semitones flat, rings 0.2 s

 0:34  Exit sea spider. She tries a note.
       ><(((">-------@---------O--*  a thud: 9 semitones flat, rings 0.2 s

 0:35  Exit urchin. She tries a note.
       ><(((">-------@------------*  a thud: 4 semitones flat, rings 0.1 s

 0:35  Exit hagfish. She waits, and calls dinner.
       ><(((">--------------------*  lovely: in tune, rings 2.2 s

 0:43  Guests: 4. Edible: 0.
