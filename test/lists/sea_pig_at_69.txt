NOBODY EDIBLE CAME

 0:00  She calls dinner.
       ><(((">--------------------*  lovely: in tune, rings 2.2 s

 0:01  Enter sea pig (150 g, softness 85), taking seat 69.
       Inedible: no bacon whatsoever.
       ><(((">-------------@------*  a thud: 10 semitones flat, rings 0.1 s

 0:03  Exit sea pig. She waits, and calls dinner.
       ><(((">--------------------*  lovely: in tune, rings 2.2 s

 0:06  Guests: 1. Edible: 0.
