NOBODY EDIBLE CAME

 0:00  She calls dinner.
       ><(((">--------------------*  lovely: in tune, rings 2.2 s

 0:01  Enter limpet (3 g, softness 5), taking seat 70.
       Inedible: all hat.
       ><(((">-------------o------*  sour: 38 cents flat, rings 2.3 s

 0:03  Enter limpet (3 g, softness 5), taking seat 70.
       Inedible: all hat.
       ><(((">-------------o------*  sour: 74 cents flat, rings 2.4 s

 0:05  Enter sea cucumber (120 g, softness 100), taking seat 50.
       Inedible: neither a cucumber nor food.
       ><(((">---------@---o------*  a thud: 7 semitones flat, rings 0.1 s

 0:07  Exit sea cucumber. She tries a note.
       ><(((">-------------o------*  sour: 74 cents flat, rings 2.4 s

 0:08  Exit limpet. She tries a note.
       ><(((">-------------o------*  sour: 38 cents flat, rings 2.3 s

 0:09  Exit limpet. She waits, and calls dinner.
       ><(((">--------------------*  lovely: in tune, rings 2.2 s

 0:12  Guests: 3. Edible: 0.
