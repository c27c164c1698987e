NOBODY EDIBLE CAME

 0:00  She calls dinner.
       ><(((">--------------------*  lovely: in tune, rings 2.2 s

 0:06  Enter sponge (130 g, softness 85), taking seat 90.
       Inedible: a cleaning product.
       ><(((">-----------------@--*  a thud: 11 semitones flat, rings 0.1 s

 0:13  Exit sponge. She waits, and calls dinner.
       ><(((">--------------------*  lovely: in tune, rings 2.2 s

 0:20  Guests: 1. Edible: 0.
