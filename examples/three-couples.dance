# A longways set of three couples. The band is at the left, and the men's line is at the top.
# One time through takes the first couple to the bottom, and the others move up.

music 16 16 16 16  # 32 bars of two beats
idle 16

opening
  1Mv 2Mv 3Mv
  .   .   .
  1W^ 2W^ 3W^

finish
  2Mv 3Mv 1Mv
  .   .   .
  2W^ 3W^ 1W^

formation proper lines
  Mv Mv Mv
  .  .  .
  W^ W^ W^

formation ones at the top
  1v *v *v
  .  .  .
  1^ *^ *^

formation ones in the middle
  *v 1v *v
  .  .  .
  *^ 1^ *^

formation ones facing corners
  *v .  *v
  1< .  1>
  *^ .  *^

figure Set and cross over
  beats 8
  from ones at the top, ones in the middle
  A B C  =>  Dv Ev Fv
  . . .  =>  .  .  .
  D E F  =>  A^ B^ C^
  meet A D, B E, C F

figure Back to back with partner
  beats 8
  from proper lines
  A B C  =>  A B C
  . . .  =>  . . .
  D E F  =>  D E F
  meet A D, B E, C F

figure Ones cast off one place
  beats 8
  from ones at the top
  A B -  =>  Bv Av -
  . . .  =>  .  .  .
  D E -  =>  E^ D^ -

figure Ones cross and cast off
  beats 8
  from ones at the top
  A B -  =>  Bv Dv -
  . . .  =>  .  .  .
  D E -  =>  E^ A^ -
  meet A D

figure Half right hands across at the top
  beats 8
  Av Bv -  =>  Ev Dv -
  .  .  .  =>  .  .  .
  D^ E^ -  =>  B^ A^ -
  meet A B D E

figure Half rights and lefts at the bottom
  beats 8
  - Bv Cv  =>  - Fv Ev
  . .  .   =>  . .  .
  - E^ F^  =>  - C^ B^
  meet B E, C F, B C, E F

figure Ones turn to face their corners
  beats 8
  from ones in the middle
  - B -  =>  -  . -
  . . .  =>  E< . B>
  - E -  =>  -  . -
  meet B E

figure Turn corners and partner
  beats 16
  from ones facing corners
  A . C  =>  Av Gv Cv
  G . H  =>  .  .  .
  D . F  =>  D^ H^ F^
  meet G A, G D, H C, H F, G H

figure Poussette at the bottom
  beats 16
  from proper lines
  - B C  =>  - Cv Bv
  . . .  =>  . .  .
  - E F  =>  - F^ E^
  meet B E, C F

figure Six hands round and back
  beats 16
  from proper lines
  A B C  =>  A B C
  . . .  =>  . . .
  D E F  =>  D E F
  meet A B, B C, C F, F E, E D, D A
