// The canvas's colors. The legend shows the same ones, from style.css.
import ../rules/blocks { Block }

pub data Inks { sheet: Text, grid: Text, bad: Text, doubtful: Text, groups: List<Text> }

pub const light = Inks {
  sheet: "#f8f9fc",
  grid: "#e3e7ef",
  bad: "#c81e45",
  doubtful: "#b86200",
  groups: ["#2b59c3", "#0b8f78", "#8447c9", "#48586e"],
}

pub const dark = Inks {
  sheet: "#0f131a",
  grid: "#252c39",
  bad: "#ff6b88",
  doubtful: "#f5b041",
  groups: ["#7aa5ff", "#45d0ae", "#c39bff", "#a9b6c9"],
}

pub fn Inks.of_group(self, group: Size) -> Str { @groups[group % @groups.size] }

pub fn Inks.of_block(self, block: Block) -> Str {
  if block.shape() == :square { @of_group(block.group) } else { @doubtful }
}
