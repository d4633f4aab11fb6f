fn gauge_text(pull: Int, grip: Int) -> Text { gauge(pull, grip, 12).map(run => run.text).join("") }

test gauge_text {
  0, 600     => "░░░░░░······"
  300, 600   => "███░░░······"
  600, 600   => "██████······"
  601, 600   => "██████!·····"
  2700, 600  => "██████!!!!!!"
  2700, 2000 => "███████████!"
}

fn lever_text(throttle: Throttle) -> Text {
  "{lever(throttle).map(run => run.text).join("").trim()}"
}

test lever_text {
  0   => "Throttle ··········|·········· brakes"
  3   => "Throttle ··········|>>>······· forward 3"
  -10 => "Throttle <<<<<<<<<<|·········· reverse 10"
}
