NOBODY EDIBLE CAME

 0:00  She calls dinner.
       ><(((">--------------------*  lovely: in tune, rings 2.2 s

 0:01  Enter sea cucumber (120 g, softness 100), taking seat 59.
       Inedible: neither a cucumber nor food.
       ><(((">-----------@--------*  a thud: 8 semitones flat, rings 0.1 s

 0:03  Exit sea cucumber. She waits, and calls dinner.
       ><(((">--------------------*  lovely: in tune, rings 2.2 s

 0:06  Guests: 1. Edible: 0.
NOBODY EDIBLE CAME

 0:00  She calls dinner.
       ><(((">--------------------*  lovely: in tune, rings 2.2 s

 0:06  Enter sponge (130 g, softness 85), taking seat 90.
       Inedible: a cleaning product.
       ><(((">-----------------@--*  a thud: 11 semitones flat, rings 0.1 s

 0:13  Exit sponge. She waits, and calls dinner.
       ><(((">--------------------*  lovely: in tune, rings 2.2 s

 0:20  Guests: 1. Edible: 0.
NOBODY EDIBLE CAME

 0:00  She calls dinner.
       ><(((">--------------------*  lovely: in tune, rings 2.2 s

 0:01  Enter sea pig (150 g, softness 85), taking seat 69.
       Inedible: no bacon whatsoever.
       ><(((">-------------@------*  a thud: 10 semitones flat, rings 0.1 s

 0:03  Exit sea pig. She waits, and calls dinner.
       ><(((">--------------------*  lovely: in tune, rings 2.2 s

 0:06  Guests: 1. Edible: 0.
NOBODY EDIBLE CAME

 0:00  She calls dinner.
       ><(((">--------------------*  lovely: in tune, rings 2.2 s

 0:03  Enter hagfish (110 g, softness 90), taking seat 83.
       Inedible: mostly slime, and makes more if asked.
       ><(((">----------------@---*  a thud: 10 semitones flat, rings 0.1 s

 0:07  Exit hagfish. She waits, and calls dinner.
       ><(((">--------------------*  lovely: in tune, rings 2.2 s

 0:11  Guests: 1. Edible: 0.
NOBODY EDIBLE CAME

 0:00  She calls dinner.
       ><(((">--------------------*  lovely: in tune, rings 2.2 s

 0:01  Enter sea cucumber (120 g, softness 100), taking seat 41.
       Inedible: neither a cucumber nor food.
       ><(((">--------@-----------*  a thud: 6 semitones flat, rings 0.1 s

 0:03  Exit sea cucumber. She waits, and calls dinner.
       ><(((">--------------------*  lovely: in tune, rings 2.2 s

 0:06  Guests: 1. Edible: 0.
