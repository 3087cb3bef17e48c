import ./bare_state { state_with }
import ./custody { Move, friday_at_five, played }

fn told_after(held: Custody) -> Text { message(state_with(none), held) }

test "someone who is too late is told the latest step" {
  (moves, step): (List<Move>, Str) = each(
    ([:offer("b")], "a offered this request to b"),
    ([:offer("b"), :withdraw], "a withdrew the offer"),
    ([:offer("b"), :accept], "b accepted this request"),
    ([:offer("b"), :decline], "b declined this request"),
    ([:offer("b"), :decline, :offer("b")], "a sent this request to the referee"),
    ([:call_referee], "the asker called the referee"),
    ([:call_referee, :assign("c")], "a referee assigned this request to c"),
    ([:resolve], "a resolved this request"),
    ([:resolve, :reopen], "this request was reopened"),
    ([:call_referee, :resolve, :reopen], "this request was reopened"),
    ([:cancel], "this request was canceled"),
  )
  expect told_after(played(moves)) == "Nothing was changed, because {step} first."
}

expect told_after(played([:offer("b")]).as_of(friday_at_five))
  == "Nothing was changed, because the offer expired first."

expect told_after(played([])) == "Your screen was out of date, so nothing was changed."
