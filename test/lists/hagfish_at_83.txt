NOBODY EDIBLE CAME

 0:00  She calls dinner.
       ><(((">--------------------*  lovely: in tune, rings 2.2 s

 0:03  Enter hagfish (110 g, softness 90), taking seat 83.
       Inedible: mostly slime, and makes more if asked.
       ><(((">----------------@---*  a thud: 10 semitones flat, rings 0.1 s

 0:07  Exit hagfish. She waits, and calls dinner.
       ><(((">--------------------*  lovely: in tune, rings 2.2 s

 0:11  Guests: 1. Edible: 0.
