import ./samples { book_of, dance_of, two_couples }

fn text_of(book_text: Str, figures: Str) -> Text {
  sample = book_of(book_text)
  card_text(Card.replay(sample, dance_of(sample, figures)))
}

test "a card has each figure's beats, diagram, meetings and waits" {
  text = two_couples.replace("music 8 8", "music 12 16").replace("idle 4", "idle 8")
  expect text_of(text, "Step in, Change and fall back, Men change, Men change, Cross, Cross") == """
    Phrase 1
      Beats 1-4: Step in
          1Mv  .  2Mv  =>   .  1M> 2Mv
          1W^  .  2W^  =>   .  1W> 2W^
          Idle: 2M 2W

      Beats 5-12: Change and fall back
           .  1M> 2Mv  =>  2Mv  .  1Mv
           .  1W> 2W^  =>  2W^  .  1W^
          Meet: 1M & 2M & 1W & 2W

    Phrase 2
      Beats 13-16: Men change (from proper)
          2Mv  .  1Mv  =>  1Mv  .  2Mv
          2W^  .  1W^  =>  2W^  .  1W^
          Meet: 2M & 1M
          Idle: 1W 2W

      Beats 17-20: Men change (from proper)
          1Mv  .  2Mv  =>  2Mv  .  1Mv
          2W^  .  1W^  =>  2W^  .  1W^
          Meet: 1M & 2M
          Idle: 1W 2W, making 8 beats on end

      Beats 21-24: Cross
          2Mv  .  1Mv  =>  2Wv  .  1Wv
          2W^  .  1W^  =>  2M^  .  1M^
          Meet: 2M & 2W, 1M & 1W

      Beats 25-28: Cross
          2Wv  .  1Wv  =>  2Mv  .  1Mv
          2M^  .  1M^  =>  2W^  .  1W^
          Meet: 2W & 2M, 1W & 1M

    Dancer  Ends in     Longest wait  Idle in all  Meets
    1M      2M's place             0            0  2M 1W 2W
    2M      1M's place             4            4  1M 1W 2W
    1W      2W's place             8            8  1M 2M 2W
    2W      1W's place             8           12  1M 2M 1W

    """
}

test "a dancer may end at home, or on a spot that began empty" {
  text =
    "music 1\nopening\n  1M^ 10W^ .\nfinish\n  1M . 10W\nfigure Slip\n  beats 1\n  - A . => - . A"
  expect text_of(text, "Slip") == """
    Phrase 1
      Beat 1: Slip
          1M^  10W^  .    =>  1M^   .   10W^
          Idle: 1M

    Dancer  Ends in        Longest wait  Idle in all  Meets
    1M      own place                 1            1  nobody
    10W     row 1, spot 3             0            0  nobody

    """
}
