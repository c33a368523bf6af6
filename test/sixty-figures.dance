# A caller's whole book, for eight couples.
# A caller's whole book, for eight couples.
music 16 16 16 16
idle 16
opening
  1Mv 2Mv 3Mv 4Mv 5Mv 6Mv 7Mv 8Mv
  1W^ 2W^ 3W^ 4W^ 5W^ 6W^ 7W^ 8W^
finish
  2Mv 3Mv 4Mv 5Mv 6Mv 7Mv 8Mv 1Mv
  2W^ 3W^ 4W^ 5W^ 6W^ 7W^ 8W^ 1W^
formation proper lines
  Mv Mv Mv Mv Mv Mv Mv Mv
  W^ W^ W^ W^ W^ W^ W^ W^
formation facing across
  *v *v *v *v *v *v *v *v 
  *^ *^ *^ *^ *^ *^ *^ *^ 
figure Tops gallop to the bottom
  beats 8
  from facing across
  A B C D E F G H => Bv Cv Dv Ev Fv Gv Hv Av
  J K L M N P Q R => K^ L^ M^ N^ P^ Q^ R^ J^
figure Half rights and lefts, all
  beats 8
  from facing across
  A B C D E F G H => Kv Jv Mv Lv Pv Nv Rv Qv
  J K L M N P Q R => B^ A^ D^ C^ F^ E^ H^ G^
  meet A J, B K, A B, J K, C L, D M, C D, L M, E N, F P, E F, N P, G Q, H R, G H, Q R
figure Ladies' chain, all
  beats 8
  from proper lines
  A B C D E F G H => Av Bv Cv Dv Ev Fv Gv Hv
  J K L M N P Q R => K^ J^ M^ L^ P^ N^ R^ Q^
  meet J K, A K, B J, L M, C M, D L, N P, E P, F N, Q R, G R, H Q
figure Cast off, all
  beats 8
  from proper lines
  A B C D E F G H => Bv Av Dv Cv Fv Ev Hv Gv
  J K L M N P Q R => K^ J^ M^ L^ P^ N^ R^ Q^
figure Poussette, all
  beats 16
  from proper lines
  A B C D E F G H => Bv Av Dv Cv Fv Ev Hv Gv
  J K L M N P Q R => K^ J^ M^ L^ P^ N^ R^ Q^
  meet A J, B K, C L, D M, E N, F P, G Q, H R
figure Right hands across, all
  beats 8
  from facing across
  A B C D E F G H => Av Bv Cv Dv Ev Fv Gv Hv
  J K L M N P Q R => J^ K^ L^ M^ N^ P^ Q^ R^
  meet A B J K, C D L M, E F N P, G H Q R
figure Half star, all
  beats 4
  from facing across
  A B C D E F G H => Kv Jv Mv Lv Pv Nv Rv Qv
  J K L M N P Q R => B^ A^ D^ C^ F^ E^ H^ G^
  meet A B J K, C D L M, E F N P, G H Q R
figure Circle one place, all
  beats 4
  from facing across
  A B C D E F G H => Jv Av Lv Cv Nv Ev Qv Gv
  J K L M N P Q R => K^ B^ M^ D^ P^ F^ R^ H^
  meet A B J K, C D L M, E F N P, G H Q R
figure Circle three places, all
  beats 8
  from facing across
  A B C D E F G H => Bv Kv Dv Mv Fv Pv Hv Rv
  J K L M N P Q R => A^ J^ C^ L^ E^ N^ G^ Q^
  meet A B J K, C D L M, E F N P, G H Q R
figure First corners cross, all
  beats 4
  from facing across
  A - C - E - G - => Kv - Mv - Pv - Rv -
  - K - M - P - R => - A^ - C^ - E^ - G^
  meet A K, C M, E P, G R
figure Second corners cross, all
  beats 4
  from facing across
  - B - D - F - H => - Jv - Lv - Nv - Qv
  J - L - N - Q - => B^ - D^ - F^ - H^ -
  meet B J, D L, F N, H Q
figure Change on the sides, all
  beats 4
  from facing across
  A B C D E F G H => Bv Av Dv Cv Fv Ev Hv Gv
  J K L M N P Q R => K^ J^ M^ L^ P^ N^ R^ Q^
  meet A B, J K, C D, L M, E F, N P, G H, Q R
figure Cross over, all
  beats 4
  from facing across
  A B C D E F G H => Jv Kv Lv Mv Nv Pv Qv Rv
  J K L M N P Q R => A^ B^ C^ D^ E^ F^ G^ H^
  meet A J, B K, C L, D M, E N, F P, G Q, H R
figure Half figure of eight, all
  beats 8
  from facing across
  A - C - E - G - => Jv - Lv - Nv - Qv -
  J - L - N - Q - => A^ - C^ - E^ - G^ -
  meet A J, C L, E N, G Q
figure Hey for four, all
  beats 16
  from facing across
  A B C D E F G H => Av Bv Cv Dv Ev Fv Gv Hv
  J K L M N P Q R => J^ K^ L^ M^ N^ P^ Q^ R^
  meet A B J K, C D L M, E F N P, G H Q R
figure Back to back with neighbor, all
  beats 8
  from facing across
  A B C D E F G H => Av Bv Cv Dv Ev Fv Gv Hv
  J K L M N P Q R => J^ K^ L^ M^ N^ P^ Q^ R^
  meet A B, J K, C D, L M, E F, N P, G H, Q R
figure Half rights and lefts, inside couples
  beats 8
  from facing across
  - B C D E F G - => - Lv Kv Nv Mv Qv Pv -
  - K L M N P Q - => - C^ B^ E^ D^ G^ F^ -
  meet B K, C L, B C, K L, D M, E N, D E, M N, F P, G Q, F G, P Q
figure Ladies' chain, inside couples
  beats 8
  from proper lines
  - B C D E F G - => - Bv Cv Dv Ev Fv Gv -
  - K L M N P Q - => - L^ K^ N^ M^ Q^ P^ -
  meet K L, B L, C K, M N, D N, E M, P Q, F Q, G P
figure Cast off, inside couples
  beats 8
  from proper lines
  - B C D E F G - => - Cv Bv Ev Dv Gv Fv -
  - K L M N P Q - => - L^ K^ N^ M^ Q^ P^ -
figure Poussette, inside couples
  beats 16
  from proper lines
  - B C D E F G - => - Cv Bv Ev Dv Gv Fv -
  - K L M N P Q - => - L^ K^ N^ M^ Q^ P^ -
  meet B K, C L, D M, E N, F P, G Q
figure Right hands across, inside couples
  beats 8
  from facing across
  - B C D E F G - => - Bv Cv Dv Ev Fv Gv -
  - K L M N P Q - => - K^ L^ M^ N^ P^ Q^ -
  meet B C K L, D E M N, F G P Q
figure Half star, inside couples
  beats 4
  from facing across
  - B C D E F G - => - Lv Kv Nv Mv Qv Pv -
  - K L M N P Q - => - C^ B^ E^ D^ G^ F^ -
  meet B C K L, D E M N, F G P Q
figure Circle one place, inside couples
  beats 4
  from facing across
  - B C D E F G - => - Kv Bv Mv Dv Pv Fv -
  - K L M N P Q - => - L^ C^ N^ E^ Q^ G^ -
  meet B C K L, D E M N, F G P Q
figure Circle three places, inside couples
  beats 8
  from facing across
  - B C D E F G - => - Cv Lv Ev Nv Gv Qv -
  - K L M N P Q - => - B^ K^ D^ M^ F^ P^ -
  meet B C K L, D E M N, F G P Q
figure First corners cross, inside couples
  beats 4
  from facing across
  - B - D - F - - => - Lv - Nv - Qv - -
  - - L - N - Q - => - - B^ - D^ - F^ -
  meet B L, D N, F Q
figure Second corners cross, inside couples
  beats 4
  from facing across
  - - C - E - G - => - - Kv - Mv - Pv -
  - K - M - P - - => - C^ - E^ - G^ - -
  meet C K, E M, G P
figure Change on the sides, inside couples
  beats 4
  from facing across
  - B C D E F G - => - Cv Bv Ev Dv Gv Fv -
  - K L M N P Q - => - L^ K^ N^ M^ Q^ P^ -
  meet B C, K L, D E, M N, F G, P Q
figure Cross over, inside couples
  beats 4
  from facing across
  - B C D E F G - => - Kv Lv Mv Nv Pv Qv -
  - K L M N P Q - => - B^ C^ D^ E^ F^ G^ -
  meet B K, C L, D M, E N, F P, G Q
figure Half figure of eight, inside couples
  beats 8
  from facing across
  - B - D - F - - => - Kv - Mv - Pv - -
  - K - M - P - - => - B^ - D^ - F^ - -
  meet B K, D M, F P
figure Hey for four, inside couples
  beats 16
  from facing across
  - B C D E F G - => - Bv Cv Dv Ev Fv Gv -
  - K L M N P Q - => - K^ L^ M^ N^ P^ Q^ -
  meet B C K L, D E M N, F G P Q
figure Back to back with neighbor, inside couples
  beats 8
  from facing across
  - B C D E F G - => - Bv Cv Dv Ev Fv Gv -
  - K L M N P Q - => - K^ L^ M^ N^ P^ Q^ -
  meet B C, K L, D E, M N, F G, P Q
figure Circle one place, tops
  beats 4
  from facing across
  A B - - - - - - => Jv Av - - - - - -
  J K - - - - - - => K^ B^ - - - - - -
  meet A B J K
figure First corners cross, bottom half
  beats 4
  from facing across
  - - - - E - G - => - - - - Pv - Rv -
  - - - - - P - R => - - - - - E^ - G^
  meet E P, G R
figure Change on the sides, ends
  beats 4
  from facing across
  A B - - - - G H => Bv Av - - - - Hv Gv
  J K - - - - Q R => K^ J^ - - - - R^ Q^
  meet A B, J K, G H, Q R
figure Poussette, bottom half
  beats 16
  from proper lines
  - - - - E F G H => - - - - Fv Ev Hv Gv
  - - - - N P Q R => - - - - P^ N^ R^ Q^
  meet E N, F P, G Q, H R
figure Half star, tops
  beats 4
  from facing across
  A B - - - - - - => Kv Jv - - - - - -
  J K - - - - - - => B^ A^ - - - - - -
  meet A B J K
figure Cross over, bottoms
  beats 4
  from facing across
  - - - - - - G H => - - - - - - Qv Rv
  - - - - - - Q R => - - - - - - G^ H^
  meet G Q, H R
figure Cast off, top half
  beats 8
  from proper lines
  A B C D - - - - => Bv Av Dv Cv - - - -
  J K L M - - - - => K^ J^ M^ L^ - - - -
figure Right hands across, top half
  beats 8
  from facing across
  A B C D - - - - => Av Bv Cv Dv - - - -
  J K L M - - - - => J^ K^ L^ M^ - - - -
  meet A B J K, C D L M
figure Ladies' chain, bottom half
  beats 8
  from proper lines
  - - - - E F G H => - - - - Ev Fv Gv Hv
  - - - - N P Q R => - - - - P^ N^ R^ Q^
  meet N P, E P, F N, Q R, G R, H Q
figure Right hands across, ends
  beats 8
  from facing across
  A B - - - - G H => Av Bv - - - - Gv Hv
  J K - - - - Q R => J^ K^ - - - - Q^ R^
  meet A B J K, G H Q R
figure Cast off, bottoms
  beats 8
  from proper lines
  - - - - - - G H => - - - - - - Hv Gv
  - - - - - - Q R => - - - - - - R^ Q^
figure Hey for four, ends
  beats 16
  from facing across
  A B - - - - G H => Av Bv - - - - Gv Hv
  J K - - - - Q R => J^ K^ - - - - Q^ R^
  meet A B J K, G H Q R
figure Circle three places, bottom half
  beats 8
  from facing across
  - - - - E F G H => - - - - Fv Pv Hv Rv
  - - - - N P Q R => - - - - E^ N^ G^ Q^
  meet E F N P, G H Q R
figure Half rights and lefts, tops
  beats 8
  from facing across
  A B - - - - - - => Kv Jv - - - - - -
  J K - - - - - - => B^ A^ - - - - - -
  meet A J, B K, A B, J K
figure Change on the sides, bottom half
  beats 4
  from facing across
  - - - - E F G H => - - - - Fv Ev Hv Gv
  - - - - N P Q R => - - - - P^ N^ R^ Q^
  meet E F, N P, G H, Q R
figure Change on the sides, top half
  beats 4
  from facing across
  A B C D - - - - => Bv Av Dv Cv - - - -
  J K L M - - - - => K^ J^ M^ L^ - - - -
  meet A B, J K, C D, L M
figure Right hands across, bottom half
  beats 8
  from facing across
  - - - - E F G H => - - - - Ev Fv Gv Hv
  - - - - N P Q R => - - - - N^ P^ Q^ R^
  meet E F N P, G H Q R
figure Half star, ends
  beats 4
  from facing across
  A B - - - - G H => Kv Jv - - - - Rv Qv
  J K - - - - Q R => B^ A^ - - - - H^ G^
  meet A B J K, G H Q R
figure Half star, top half
  beats 4
  from facing across
  A B C D - - - - => Kv Jv Mv Lv - - - -
  J K L M - - - - => B^ A^ D^ C^ - - - -
  meet A B J K, C D L M
figure Poussette, top half
  beats 16
  from proper lines
  A B C D - - - - => Bv Av Dv Cv - - - -
  J K L M - - - - => K^ J^ M^ L^ - - - -
  meet A J, B K, C L, D M
figure Half star, bottoms
  beats 4
  from facing across
  - - - - - - G H => - - - - - - Rv Qv
  - - - - - - Q R => - - - - - - H^ G^
  meet G H Q R
figure Circle one place, bottoms
  beats 4
  from facing across
  - - - - - - G H => - - - - - - Qv Gv
  - - - - - - Q R => - - - - - - R^ H^
  meet G H Q R
figure Ladies' chain, ends
  beats 8
  from proper lines
  A B - - - - G H => Av Bv - - - - Gv Hv
  J K - - - - Q R => K^ J^ - - - - R^ Q^
  meet J K, A K, B J, Q R, G R, H Q
figure Change on the sides, tops
  beats 4
  from facing across
  A B - - - - - - => Bv Av - - - - - -
  J K - - - - - - => K^ J^ - - - - - -
  meet A B, J K
figure Second corners cross, top half
  beats 4
  from facing across
  - B - D - - - - => - Jv - Lv - - - -
  J - L - - - - - => B^ - D^ - - - - -
  meet B J, D L
figure Cross over, ends
  beats 4
  from facing across
  A B - - - - G H => Jv Kv - - - - Qv Rv
  J K - - - - Q R => A^ B^ - - - - G^ H^
  meet A J, B K, G Q, H R
figure Second corners cross, tops
  beats 4
  from facing across
  - B - - - - - - => - Jv - - - - - -
  J - - - - - - - => B^ - - - - - - -
  meet B J
figure Back to back with neighbor, bottom half
  beats 8
  from facing across
  - - - - E F G H => - - - - Ev Fv Gv Hv
  - - - - N P Q R => - - - - N^ P^ Q^ R^
  meet E F, N P, G H, Q R
figure Circle one place, bottom half
  beats 4
  from facing across
  - - - - E F G H => - - - - Nv Ev Qv Gv
  - - - - N P Q R => - - - - P^ F^ R^ H^
  meet E F N P, G H Q R
