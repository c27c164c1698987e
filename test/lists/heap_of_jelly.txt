NOBODY EDIBLE CAME

 0:00  She calls dinner.
       ><(((">--------------------*  lovely: in tune, rings 2.2 s

 0:01  Enter sea cucumber (500 g, softness 100), taking seat 100.
       Inedible: neither a cucumber nor food.
       ><(((">-------------------@*  a thud: 22 semitones flat, rings 0.1 s

 0:04  Enter sea cucumber (500 g, softness 100), taking seat 100.
       Inedible: neither a cucumber nor food.
       ><(((">-------------------@*  a thud: 27 semitones flat, rings 0.1 s

 0:07  Enter sea cucumber (500 g, softness 100), taking seat 100.
       Inedible: neither a cucumber nor food.
       ><(((">-------------------@*  a thud: 31 semitones flat, rings 0.1 s

 0:10  Enter sea cucumber (500 g, softness 100), taking seat 100.
       Inedible: neither a cucumber nor food.
       ><(((">-------------------@*  a thud: 33 semitones flat, rings 0.2 s

 0:13  Exit sea cucumber. She tries a note.
       ><(((">-------------------@*  a thud: 31 semitones flat, rings 0.1 s

 0:14  Exit sea cucumber. She tries a note.
       ><(((">-------------------@*  a thud: 27 semitones flat, rings 0.1 s

 0:15  Exit sea cucumber. She tries a note.
       ><(((">-------------------@*  a thud: 22 semitones flat, rings 0.1 s

 0:15  Exit sea cucumber. She waits, and calls dinner.
       ><(((">--------------------*  lovely: in tune, rings 2.2 s

 0:18  Guests: 4. Edible: 0.
