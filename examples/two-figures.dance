music 8 8    # the beats in each phrase
idle 8       # the longest that anyone may stand; leave it out for no limit

opening
  1Mv 2Mv 3Mv
  1W^ 2W^ 3W^

finish
  2Mv 3Mv 1Mv
  2W^ 3W^ 1W^

formation proper lines
  Mv Mv Mv
  W^ W^ W^

figure Cast off one place
  beats 8
  from proper lines
  A B -  =>  Bv Av -
  C D -  =>  D^ C^ -

figure Poussette at the bottom
  beats 8
  from proper lines
  - A B  =>  - Bv Av
  - C D  =>  - D^ C^
  meet A C, B D
