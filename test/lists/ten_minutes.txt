NOBODY EDIBLE CAME

 0:00  She calls dinner.
       ><(((">--------------------*  lovely: in tune, rings 2.2 s

 0:01  Enter urchin (90 g, softness 6), taking seat 45.
       Inedible: tried one once.
       ><(((">--------O-----------*  a gong: 5 semitones flat, rings 3.3 s

 0:04  Now urchin moves from seat 45 to 5.
       ><(((">O-------------------*  a clang: 10 cents flat, rings 2.3 s

 1:05  Now urchin moves from seat 5 to 45.
       ><(((">--------O-----------*  a gong: 5 semitones flat, rings 3.3 s

 2:07  Now urchin moves from seat 45 to 5.
       ><(((">O-------------------*  a clang: 10 cents flat, rings 2.3 s

 3:09  Now urchin moves from seat 5 to 45.
       ><(((">--------O-----------*  a gong: 5 semitones flat, rings 3.3 s

 4:10  Now urchin moves from seat 45 to 5.
       ><(((">O-------------------*  a clang: 10 cents flat, rings 2.3 s

 5:12  Now urchin moves from seat 5 to 45.
       ><(((">--------O-----------*  a gong: 5 semitones flat, rings 3.3 s

 6:14  Now urchin moves from seat 45 to 5.
       ><(((">O-------------------*  a clang: 10 cents flat, rings 2.3 s

 7:15  Now urchin moves from seat 5 to 45.
       ><(((">--------O-----------*  a gong: 5 semitones flat, rings 3.3 s

 8:17  Now urchin moves from seat 45 to 5.
       ><(((">O-------------------*  a clang: 10 cents flat, rings 2.3 s

 9:19  Now urchin moves from seat 5 to 45.
       ><(((">--------O-----------*  a gong: 5 semitones flat, rings 3.3 s

10:20  Exit urchin. She waits, and calls dinner.
       ><(((">--------------------*  lovely: in tune, rings 2.2 s

10:23  Guests: 1. Edible: 0.
