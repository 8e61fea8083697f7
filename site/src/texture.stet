// Measures a sample from its grains alone. Nothing here knows of the dials that made it.
import ./grain { Grain, percent, rounded }
import ./recipe { Mineral }

pub data Texture {
  // The average width, in micrometers.
  width: Int,
  // How far a grain is from that width on average, as a percentage of it.
  spread: Int,
  roundness: Int,
  // Each ingredient's percentage of the grains.
  coral: Int,
  shell: Int,
  rock: Int,
}

// Every grain counts once, however big or bright it is.
pub fn measure(grains: [Grain]) -> Texture {
  require grains.size > 0

  widths = grains.map(grain => Int(grain.width))
  Texture {
    width: rounded(widths.sum(), widths.size),
    spread: spread_of(widths),
    roundness: rounded(grains.sum(grain => grain.roundness), grains.size),
    coral: share_of(grains, :coral),
    shell: share_of(grains, :shell),
    rock: share_of(grains, :rock),
  }
}

fn spread_of(widths: [Int]) -> Int {
  total = widths.sum()
  average = rounded(total, widths.size)
  percent(widths.sum(width => (width - average).abs()), total)
}

fn share_of(grains: [Grain], mineral: Mineral) -> Int {
  percent(grains.count(grain => grain.mineral == mineral), grains.size)
}

pub fn Texture.share(self, mineral: Mineral) -> Int {
  match mineral {
    :coral => @coral
    :shell => @shell
    :rock => @rock
  }
}
