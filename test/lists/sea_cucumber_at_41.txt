NOBODY EDIBLE CAME

 0:00  She calls dinner.
       ><(((">--------------------*  lovely: in tune, rings 2.2 s

 0:01  Enter sea cucumber (120 g, softness 100), taking seat 41.
       Inedible: neither a cucumber nor food.
       ><(((">--------@-----------*  a thud: 6 semitones flat, rings 0.1 s

 0:03  Exit sea cucumber. She waits, and calls dinner.
       ><(((">--------------------*  lovely: in tune, rings 2.2 s

 0:06  Guests: 1. Edible: 0.
