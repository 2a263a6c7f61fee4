// The design that's on the workbench.
import ./rules/design { Design, Play }

pub var design = Design {}

pub fn set_play(play: Play) { @design.play = play }
