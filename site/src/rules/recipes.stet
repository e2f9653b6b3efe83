// How each kind of bread is shaped. A recipe works round the origin, at about the board's scale.
import math { pi, tau }
import random { Rng }
import ./chance { between }
import ./dough { Lump, Roll }
import ./geometry { Point, Segment, heading, point }

pub table Bread | title: Str           | usual_grams: Int {
  braid         | "Poppy-seed braid"   | 800
  club          | "Lopsided club"      | 650
  ring          | "Sesame ring"        | 550
  crescent      | "Butter crescent"    | 400
  wheat_ear     | "Wheat ear"          | 450
  pretzel       | "Salted pretzel"     | 350
  country       | "Lumpy country loaf" | 1100
}

// The slashes are only for show. They take no weight away.
pub data Dough { rolls: List<Roll>, slashes: List<Segment> = [] }

pub fn shape(bread: Bread, edit rng: Rng) -> Dough {
  match bread {
    :braid => braid(edit rng)
    :club => club(edit rng)
    :ring => ring(edit rng)
    :crescent => crescent(edit rng)
    :wheat_ear => wheat_ear(edit rng)
    :pretzel => pretzel(edit rng)
    :country => country(edit rng)
  }
}

fn lump(at: Point, radius: F64) -> Lump { Lump { at, radius } }

// Rises from 0 to 1 and falls again as `progress` goes from 0 to 1. A `skew` under 1 peaks early.
fn swell(progress: F64, skew: F64) -> F64 { (pi * progress.pow(skew)).sin() }

fn braid(edit rng: Rng) -> Dough {
  count = rng.between(11, 14)
  skew = between(edit rng, 0.3, 0.5)
  var rolls = List<Roll>(), x = 0.0, side = 1.0
  for index in 0..count {
    radius = between(edit rng, 22.0, 27.0) + 46.0 * swell((F64(index) + 0.4) / F64(count), skew)
    outer = lump(point(x, side * radius * 0.95), radius)
    inner = lump(point(x + radius * 1.6, -side * radius * 0.1), radius * 0.72)
    rolls.push(Roll { lumps: [outer, inner] })
    x += radius * 1.15
    side = -side
  }

  Dough { rolls }
}

fn club(edit rng: Rng) -> Dough {
  (skew, bend) = (between(edit rng, 0.42, 0.7), between(edit rng, -60.0, 60.0))
  (girth, phase) = (between(edit rng, 72.0, 98.0), between(edit rng, 0.0, tau))
  lumps = List.filled_by(29, index => {
    progress = F64(index) / 28.0
    knobs = 5.0 * (phase + 19.0 * progress).sin()
    lump(
      point(760.0 * progress, bend * swell(progress, 1.0)),
      27.0 + knobs + girth * swell(progress, skew).powi(2),
    )
  })

  slashes = [3, 7, 11, 15, 19].map(index => {
    reach = point(0.62, -0.5).times(lumps[index].radius)
    Segment { from: lumps[index].at.minus(reach), to: lumps[index].at.plus(reach) }
  })

  Dough { rolls: [Roll { lumps }], slashes }
}

fn ring(edit rng: Rng) -> Dough {
  count = rng.between(11, 14)
  (width, fat_side) = (between(edit rng, 175.0, 250.0), between(edit rng, 0.0, tau))
  var rolls = List<Roll>()
  for index in 0..count {
    (from, to) = (tau * F64(index) / F64(count), tau * (F64(index) + 0.8) / F64(count))
    radius = between(edit rng, 53.0, 62.0) + 17.0 * (from - fat_side).cos()
    outer = lump(point((width + 12.0) * from.cos(), 162.0 * from.sin()), radius)
    inner = lump(point((width - 12.0) * to.cos(), 138.0 * to.sin()), radius * 0.85)
    rolls.push(Roll { lumps: [outer, inner] })
  }

  Dough { rolls }
}

fn crescent(edit rng: Rng) -> Dough {
  (skew, sweep) = (between(edit rng, 0.6, 0.85), between(edit rng, 3.7, 4.4))
  var rolls = List<Roll>()
  for index in 0..11 {
    progress = (F64(index) + 0.5) / 11.0
    radius = between(edit rng, 22.0, 27.0) + 72.0 * swell(progress, skew).powi(2)
    ends = [progress - 0.03, progress + 0.03].map(at => heading(sweep * (at - 0.5) - pi / 2.0))
    rolls.push(Roll { lumps: ends.map(end => lump(point(280.0 * end.x, 200.0 * end.y), radius)) })
  }

  // The fattest fold was rolled last, and lies on top.
  Dough { rolls: rolls.sorted_by(roll => roll.lumps[0].radius) }
}

fn wheat_ear(edit rng: Rng) -> Dough {
  count = rng.between(7, 9)
  step = 680.0 / F64(count)
  stalk = Roll { lumps: [lump(point(-70.0, 0.0), 27.0), lump(point(680.0 - step, 0.0), 22.0)] }
  var rolls: List<Roll> = [stalk], side = 1.0
  for index in reverse 0..count {
    radius = between(edit rng, 62.0, 74.0) - 28.0 * F64(index) / F64(count)
    base = point(step * F64(index), side * radius * 0.4)
    reach = heading(side * between(edit rng, 0.55, 0.85)).times(radius * 2.7)
    belly = lump(base.plus(reach.times(0.4)), radius * 0.8)
    rolls.push(Roll { lumps: [lump(base, radius * 0.9), belly, lump(base.plus(reach), 11.0)] })
    side = -side
  }

  Dough { rolls }
}

// Half of a pretzel's rope as x, y and radius, from the middle of its belly to the tip of an arm.
const pretzel_half = [
  (0.0, 150.0, 52.0), (70.0, 143.0, 50.0), (135.0, 118.0, 45.0), (190.0, 76.0, 39.0),
  (226.0, 20.0, 33.0), (236.0, -40.0, 29.0), (220.0, -98.0, 26.0), (182.0, -138.0, 25.0),
  (130.0, -152.0, 24.0), (78.0, -136.0, 23.0), (36.0, -100.0, 22.0), (0.0, -54.0, 22.0),
  (-70.0, 36.0, 20.0), (-128.0, 104.0, 20.0), (-186.0, 182.0, 26.0),
]

fn pretzel(edit rng: Rng) -> Dough {
  left = pretzel_side(-between(edit rng, 0.85, 1.05), between(edit rng, 1.1, 1.45))
  right = pretzel_side(between(edit rng, 1.05, 1.35), between(edit rng, 0.85, 1.0))
  Dough { rolls: [Roll { lumps: rounded(left[1..].reversed() + right) }] }
}

// Cuts each corner of a rope, so that it curves.
fn rounded(lumps: [Lump]) -> List<Lump> {
  var curve = List<Lump>()
  for index in 1..lumps.size {
    for fraction in [0.25, 0.75] { curve.push(lumps[index - 1].toward(lumps[index], fraction)) }
  }

  curve
}

fn pretzel_side(stretch: F64, plumpness: F64) -> List<Lump> {
  pretzel_half.map(((x, y, radius)) => {
    lump(point(x * stretch, y), radius * (1.0 + (plumpness - 1.0) * x.abs() / 236.0))
  })
}

fn country(edit rng: Rng) -> Dough {
  big_end = lump(point(-120.0, 0.0), between(edit rng, 155.0, 180.0))
  small_end = lump(point(between(edit rng, 120.0, 220.0), 0.0), between(edit rng, 90.0, 130.0))
  var rolls = List<Roll>()
  for index in 0..9 {
    outward = heading(tau * (F64(index) + between(edit rng, 0.0, 0.7)) / 9.0)
    progress = (0.5 + outward.x).clamp(0.0, 1.0)
    girth = big_end.radius + (small_end.radius - big_end.radius) * progress
    radius = girth * between(edit rng, 0.6, 0.85)
    reach = outward.times(girth - radius + between(edit rng, 12.0, 48.0))
    rolls.push(Roll {
      lumps: [lump(big_end.at.toward(small_end.at, progress).plus(reach), radius)],
    })
  }

  rolls.push(Roll { lumps: [big_end, small_end] })
  slashes = [(-180.0, 85.0), (-85.0, 110.0), (15.0, 95.0), (110.0, 65.0)].map(((x, reach)) => {
    Segment { from: point(x - reach * 0.4, reach), to: point(x + reach * 0.4, -reach) }
  })

  Dough { rolls, slashes }
}
