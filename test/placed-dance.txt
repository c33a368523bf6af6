Found 1 dance.

=== Dance 1 ===
Phrase 1
  Beats 1-4: Second corners cross, all (from facing across)
      1Mv 2Mv 3Mv 4Mv 5Mv 6Mv 7Mv 8Mv  =>  1Mv 1Wv 3Mv 3Wv 5Mv 5Wv 7Mv 7Wv
      1W^ 2W^ 3W^ 4W^ 5W^ 6W^ 7W^ 8W^  =>  2M^ 2W^ 4M^ 4W^ 6M^ 6W^ 8M^ 8W^
      Meet: 2M & 1W, 4M & 3W, 6M & 5W, 8M & 7W
      Idle: 1M 3M 5M 7M 2W 4W 6W 8W

  Beats 5-8: Half star, all (from facing across)
      1Mv 1Wv 3Mv 3Wv 5Mv 5Wv 7Mv 7Wv  =>  2Wv 2Mv 4Wv 4Mv 6Wv 6Mv 8Wv 8Mv
      2M^ 2W^ 4M^ 4W^ 6M^ 6W^ 8M^ 8W^  =>  1W^ 1M^ 3W^ 3M^ 5W^ 5M^ 7W^ 7M^
      Meet: 1M & 1W & 2M & 2W, 3M & 3W & 4M & 4W, 5M & 5W & 6M & 6W, 7M & 7W & 8M & 8W

  Beats 9-12: Circle one place, all (from facing across)
      2Wv 2Mv 4Wv 4Mv 6Wv 6Mv 8Wv 8Mv  =>  1Wv 2Wv 3Wv 4Wv 5Wv 6Wv 7Wv 8Wv
      1W^ 1M^ 3W^ 3M^ 5W^ 5M^ 7W^ 7M^  =>  1M^ 2M^ 3M^ 4M^ 5M^ 6M^ 7M^ 8M^
      Meet: 2W & 2M & 1W & 1M, 4W & 4M & 3W & 3M, 6W & 6M & 5W & 5M, 8W & 8M & 7W & 7M

  Beats 13-16: Half star, inside couples (from facing across)
      1Wv 2Wv 3Wv 4Wv 5Wv 6Wv 7Wv 8Wv  =>  1Wv 3Mv 2Mv 5Mv 4Mv 7Mv 6Mv 8Wv
      1M^ 2M^ 3M^ 4M^ 5M^ 6M^ 7M^ 8M^  =>  1M^ 3W^ 2W^ 5W^ 4W^ 7W^ 6W^ 8M^
      Meet: 2W & 3W & 2M & 3M, 4W & 5W & 4M & 5M, 6W & 7W & 6M & 7M
      Idle: 1M 8M 1W 8W

Phrase 2
  Beats 17-32: Hey for four, all (from facing across)
      1Wv 3Mv 2Mv 5Mv 4Mv 7Mv 6Mv 8Wv  =>  1Wv 3Mv 2Mv 5Mv 4Mv 7Mv 6Mv 8Wv
      1M^ 3W^ 2W^ 5W^ 4W^ 7W^ 6W^ 8M^  =>  1M^ 3W^ 2W^ 5W^ 4W^ 7W^ 6W^ 8M^
      Meet: 1W & 3M & 1M & 3W, 2M & 5M & 2W & 5W, 4M & 7M & 4W & 7W, 6M & 8W & 6W & 8M

Phrase 3
  Beats 33-40: Tops gallop to the bottom (from facing across)
      1Wv 3Mv 2Mv 5Mv 4Mv 7Mv 6Mv 8Wv  =>  3Mv 2Mv 5Mv 4Mv 7Mv 6Mv 8Wv 1Wv
      1M^ 3W^ 2W^ 5W^ 4W^ 7W^ 6W^ 8M^  =>  3W^ 2W^ 5W^ 4W^ 7W^ 6W^ 8M^ 1M^

  Beats 41-44: Change on the sides, all (from facing across)
      3Mv 2Mv 5Mv 4Mv 7Mv 6Mv 8Wv 1Wv  =>  2Mv 3Mv 4Mv 5Mv 6Mv 7Mv 1Wv 8Wv
      3W^ 2W^ 5W^ 4W^ 7W^ 6W^ 8M^ 1M^  =>  2W^ 3W^ 4W^ 5W^ 6W^ 7W^ 1M^ 8M^
      Meet: 3M & 2M, 3W & 2W, 5M & 4M, 5W & 4W, 7M & 6M, 7W & 6W, 8W & 1W, 8M & 1M

  Beats 45-48: Cross over, ends (from facing across)
      2Mv 3Mv 4Mv 5Mv 6Mv 7Mv 1Wv 8Wv  =>  2Wv 3Wv 4Mv 5Mv 6Mv 7Mv 1Mv 8Mv
      2W^ 3W^ 4W^ 5W^ 6W^ 7W^ 1M^ 8M^  =>  2M^ 3M^ 4W^ 5W^ 6W^ 7W^ 1W^ 8W^
      Meet: 2M & 2W, 3M & 3W, 1W & 1M, 8W & 8M
      Idle: 4M 5M 6M 7M 4W 5W 6W 7W

Phrase 4
  Beats 49-56: Right hands across, inside couples (from facing across)
      2Wv 3Wv 4Mv 5Mv 6Mv 7Mv 1Mv 8Mv  =>  2Wv 3Wv 4Mv 5Mv 6Mv 7Mv 1Mv 8Mv
      2M^ 3M^ 4W^ 5W^ 6W^ 7W^ 1W^ 8W^  =>  2M^ 3M^ 4W^ 5W^ 6W^ 7W^ 1W^ 8W^
      Meet: 3W & 4M & 3M & 4W, 5M & 6M & 5W & 6W, 7M & 1M & 7W & 1W
      Idle: 2M 8M 2W 8W

  Beats 57-60: Half star, tops (from facing across)
      2Wv 3Wv 4Mv 5Mv 6Mv 7Mv 1Mv 8Mv  =>  3Mv 2Mv 4Mv 5Mv 6Mv 7Mv 1Mv 8Mv
      2M^ 3M^ 4W^ 5W^ 6W^ 7W^ 1W^ 8W^  =>  3W^ 2W^ 4W^ 5W^ 6W^ 7W^ 1W^ 8W^
      Meet: 2W & 3W & 2M & 3M
      Idle: 1M 4M 5M 6M 7M 1W 4W 5W 6W 7W
      Idle: 8M 8W, making 12 beats on end

  Beats 61-64: Change on the sides, ends (from facing across)
      3Mv 2Mv 4Mv 5Mv 6Mv 7Mv 1Mv 8Mv  =>  2Mv 3Mv 4Mv 5Mv 6Mv 7Mv 8Mv 1Mv
      3W^ 2W^ 4W^ 5W^ 6W^ 7W^ 1W^ 8W^  =>  2W^ 3W^ 4W^ 5W^ 6W^ 7W^ 8W^ 1W^
      Meet: 3M & 2M, 3W & 2W, 1M & 8M, 1W & 8W
      Idle: 4M 5M 6M 7M 4W 5W 6W 7W, making 8 beats on end

Dancer  Ends in     Longest wait  Idle in all  Meets
1M      8M's place             4           12  1W 2M 2W 3M 3W 8M 7M 7W
2M      1M's place             8            8  1W 1M 2W 3W 3M 5M 5W
3M      2M's place             4            4  3W 4M 4W 2W 2M 1W 1M
4M      3M's place             8           12  3W 3M 4W 5W 5M 7M 7W
5M      4M's place             8           16  5W 6M 6W 4W 4M 2M 2W
6M      5M's place             8           12  5W 5M 6W 7W 7M 8W 8M
7M      6M's place             8           16  7W 8M 8W 6W 6M 4M 4W 1M 1W
8M      7M's place            12           16  7W 7M 8W 6M 6W 1M
1W      8W's place             4            8  2M 1M 2W 3M 3W 8W 7M 7W
2W      1W's place             8           12  1M 1W 2M 3W 3M 5M 5W
3W      2W's place             0            0  4M 3M 4W 2W 2M 1W 1M
4W      3W's place             8           16  3M 3W 4M 5W 5M 7M 7W
5W      4W's place             8           12  6M 5M 6W 4W 4M 2M 2W
6W      5W's place             8           16  5M 5W 6M 7W 7M 8W 8M
7W      6W's place             8           12  8M 7M 8W 6W 6M 4M 4W 1M 1W
8W      7W's place            12           20  7M 7W 8M 6M 6W 1W
