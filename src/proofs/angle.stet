// A lemma about ranges of angles.
part of angle

proof fn repeats(range: Range, steps: Int) {
  require steps >= 0
  claim range.after(steps) == range.after(steps % full_turn)

  prove range.step * steps
    == range.step * (steps % full_turn) + full_turn * (range.step * (steps / full_turn))
}
