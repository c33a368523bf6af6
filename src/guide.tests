import ./compact { Compact }
import ./plan { Plan }
import ./samples { book_of }

test "it keeps routes only if there are many nodes for each goal, and no more routes than nodes" {
  turns = ["A B C D", "B A C D", "A C B D", "A B D C", "D B C A"].flat_map(top => {
    ["E F G H", "F E G H", "E G F H", "E F H G"].map(bottom => "{top} {bottom}")
  })

  dancers = "1M 2M 3M 4M 1W 2W 3W 4W"
  var text = "music 4\nopening\n  {dancers.replace(" ", "^ ")}^\nfinish\n  {dancers}\n"
  for after in turns {
    text.add("figure To {after}\n  beats 4\n  A B C D E F G H => {after}\n")
  }

  plan = Plan.of(book_of(text).value)
  coding = Compact.of(plan) else panic("this book should be compact")

  // There's one goal, and each of the 20 figures gives it a route.
  var guide = Guide<Compact>.new(shards.only(coding.finish()))
  node_count = each(11, 19, 20)
  guide.prepare(coding, plan.families[4], node_count)
  expect guide.routes.values().map(routes => routes.size())
    == if node_count < 20 { [] } else { [20] }
}
