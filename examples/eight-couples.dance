# A longways set of eight couples, which is as large as a set can be. The band is at the left. One
# time through takes the first couple to the bottom, and the others move up.

music 16 16 16 16
idle 8

opening
  1Mv 2Mv 3Mv 4Mv 5Mv 6Mv 7Mv 8Mv
  1W^ 2W^ 3W^ 4W^ 5W^ 6W^ 7W^ 8W^

finish
  2Mv 3Mv 4Mv 5Mv 6Mv 7Mv 8Mv 1Mv
  2W^ 3W^ 4W^ 5W^ 6W^ 7W^ 8W^ 1W^

formation proper lines
  Mv Mv Mv Mv Mv Mv Mv Mv
  W^ W^ W^ W^ W^ W^ W^ W^

formation facing across
  *v *v *v *v *v *v *v *v
  *^ *^ *^ *^ *^ *^ *^ *^

formation facing neighbors
  *> *< *> *< *> *< *> *<
  *> *< *> *< *> *< *> *<

figure Cross over
  beats 4
  from facing across
  A B C D E F G H  =>  Jv Kv Lv Mv Nv Pv Qv Rv
  J K L M N P Q R  =>  A^ B^ C^ D^ E^ F^ G^ H^
  meet A J, B K, C L, D M, E N, F P, G Q, H R

figure Set, and turn to your neighbor
  beats 4
  from facing across
  A B C D E F G H  =>  A> B< C> D< E> F< G> H<
  J K L M N P Q R  =>  J> K< L> M< N> P< Q> R<

figure Change with your neighbor
  beats 4
  from facing neighbors
  A B C D E F G H  =>  Bv Av Dv Cv Fv Ev Hv Gv
  J K L M N P Q R  =>  K^ J^ M^ L^ P^ N^ R^ Q^
  meet A B, C D, E F, G H, J K, L M, N P, Q R

figure Swing your neighbor
  beats 8
  from facing neighbors
  A B C D E F G H  =>  Av Bv Cv Dv Ev Fv Gv Hv
  J K L M N P Q R  =>  J^ K^ L^ M^ N^ P^ Q^ R^
  meet A B, C D, E F, G H, J K, L M, N P, Q R

figure Inside couples change on the sides
  beats 4
  from facing across
  - B C D E F G -  =>  -  Cv Bv Ev Dv Gv Fv -
  - K L M N P Q -  =>  -  L^ K^ N^ M^ Q^ P^ -
  meet B C, D E, F G, K L, M N, P Q

figure Half star in fours
  beats 4
  from facing across
  A B C D E F G H  =>  Kv Jv Mv Lv Pv Nv Rv Qv
  J K L M N P Q R  =>  B^ A^ D^ C^ F^ E^ H^ G^
  meet A B J K, C D L M, E F N P, G H Q R

figure Corners cross in fours
  beats 4
  from facing across
  A - C - E - G -  =>  Kv -  Mv -  Pv -  Rv -
  - K - M - P - R  =>  -  A^ -  C^ -  E^ -  G^
  meet A K, C M, E P, G R

figure Circle one place in fours
  beats 4
  from facing across
  A B C D E F G H  =>  Jv Av Lv Cv Nv Ev Qv Gv
  J K L M N P Q R  =>  K^ B^ M^ D^ P^ F^ R^ H^
  meet A B J K, C D L M, E F N P, G H Q R

figure Whole set circles one place
  beats 4
  from facing across
  A B C D E F G H  =>  Jv Av Bv Cv Dv Ev Fv Gv
  J K L M N P Q R  =>  K^ L^ M^ N^ P^ Q^ R^ H^

figure Tops gallop to the middle
  beats 8
  from proper lines
  A B C D - - - -  =>  Bv Cv Dv Av -  -  -  -
  J K L M - - - -  =>  K^ L^ M^ J^ -  -  -  -
  meet A J

figure Middles arch to the bottom
  beats 8
  from proper lines
  - - - D E F G H  =>  -  -  -  Ev Fv Gv Hv Dv
  - - - M N P Q R  =>  -  -  -  N^ P^ Q^ R^ M^
  meet D M

figure Top half casts, and leads up
  beats 8
  from facing across
  A B C D - - - -  =>  Dv Cv Bv Av -  -  -  -
  J K L M - - - -  =>  M^ L^ K^ J^ -  -  -  -
  meet A J, B K, C L, D M

figure Bottom half casts, and leads down
  beats 8
  from facing across
  - - - - E F G H  =>  -  -  -  -  Hv Gv Fv Ev
  - - - - N P Q R  =>  -  -  -  -  R^ Q^ P^ N^
  meet E N, F P, G Q, H R

figure Back to back
  beats 8
  from facing across
  A B C D E F G H  =>  Av Bv Cv Dv Ev Fv Gv Hv
  J K L M N P Q R  =>  J^ K^ L^ M^ N^ P^ Q^ R^
  meet A J, B K, C L, D M, E N, F P, G Q, H R

figure Grand chain halfway
  beats 16
  from proper lines
  A B C D E F G H  =>  Rv Qv Pv Nv Mv Lv Kv Jv
  J K L M N P Q R  =>  H^ G^ F^ E^ D^ C^ B^ A^
  meet A J, B C, D E, F G, H R, K L, M N, P Q
