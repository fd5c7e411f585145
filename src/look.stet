// The colors and marks that the plot and the sidebar share.
import extra/tui { Color, Run, Style }
import ./points { Group }

// Each group has a shape too, for those who can't tell the colors apart.
pub table mark(group: Group) -> Str {
  :blue   => "●"
  :orange => "▲"
  :green  => "■"
  :pink   => "◆"
}

pub table locked_mark(group: Group) -> Str {
  :blue   => "○"
  :orange => "△"
  :green  => "□"
  :pink   => "◇"
}

// A terminal with 16 colors shows the nearest of those, which mustn't be a shade's red or blue.
pub table color(group: Group) -> Color {
  :blue   => :numbered(39)
  :orange => :numbered(208)
  :green  => :numbered(41)
  :pink   => :numbered(206)
}

pub fn label(group: Group) -> Run {
  Run { text: "{mark(group)} {group.name}", style: Style { color: color(group) } }
}

pub const muted = Style { dim: true }
pub const strong = Style { bold: true }

// The shades for a point that would raise the slope, and for one that would lower it, weakest
// first.
pub const raising: [Color; 4] = [:numbered(52), :numbered(88), :numbered(124), :numbered(160)]

pub const lowering: [Color; 4] = [:numbered(17), :numbered(18), :numbered(19), :numbered(21)]

pub const star: Color = :numbered(226)
pub const white: Color = :numbered(231)
