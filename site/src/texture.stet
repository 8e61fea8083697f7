// Measures a sample from its grains alone. Nothing here knows of the dials that made it.
import ./grain { Grain, percent, rounded }
import ./recipe { Mineral }

pub data Texture {
  // The average width, in micrometers.
  width: Int,
  // How far a grain is from that width on average, as a percentage of it.
  spread: Int,
  roundness: Int,
  // Each ingredient's percentage of the grains.
  coral: Int,
  shell: Int,
  rock: Int,
}

// Every grain counts once, however big or bright it is.
pub fn measure(grains: [Grain]) -> Texture {
  require grains.size > 0

  widths = grains.map(grain => Int(grain.width))
  Texture {
    width: rounded(widths.sum(), widths.size),
    spread: spread_of(widths),
    roundness: rounded(grains.sum(grain => grain.roundness), grains.size),
    coral: share_of(grains, :coral),
    shell: share_of(grains, :shell),
    rock: share_of(grains, :rock),
  }
}

// Each measure is an average over all of the grains, to the nearest whole number.
pub proof fn every_grain_counts_once(grains: [Grain]) {
  require grains.size > 0
  claim if measure(grains) returns texture { is_texture_of(texture, grains) }
}

spec fn is_texture_of(texture: Texture, grains: [Grain]) -> Bool {
  total_width = grains.sum(grain => Int(grain.width))
  total_gap = grains.sum(grain => (grain.width - texture.width).abs())
  is_nearest(texture.width, total_width, grains.size)
    and is_nearest(texture.spread, 100 * total_gap, total_width)
    and is_nearest(texture.roundness, grains.sum(grain => grain.roundness), grains.size)
    and is_share_of(texture.coral, grains, :coral)
    and is_share_of(texture.shell, grains, :shell)
    and is_share_of(texture.rock, grains, :rock)
}

spec fn is_share_of(share: Int, grains: [Grain], mineral: Mineral) -> Bool {
  is_nearest(share, 100 * grains.count(grain => grain.mineral == mineral), grains.size)
}

// Whether `whole` is within a half of top / bottom. An exact half goes up.
spec fn is_nearest(whole: Int, top: Int, bottom: Int) -> Bool {
  -bottom < 2 * (whole * bottom - top) <= bottom
}

fn spread_of(widths: [Int]) -> Int {
  total = widths.sum()
  average = rounded(total, widths.size)
  percent(widths.sum(width => (width - average).abs()), total)
}

fn share_of(grains: [Grain], mineral: Mineral) -> Int {
  percent(grains.count(grain => grain.mineral == mineral), grains.size)
}

pub fn Texture.share(self, mineral: Mineral) -> Int {
  match mineral {
    :coral => @coral
    :shell => @shell
    :rock => @rock
  }
}
