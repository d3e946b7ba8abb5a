// A combine on its way along a strip. It drives east along a row, and south along a column.
import browser
import math { tau }
import ../rules/plot { Pass }
import ./brush { Pen, noise }
import ./layout { Area, tile }

// The blade starts this far before the strip and ends this far past it, while the machine fades.
const run_up = 40.0

// `share` is how much of the drive is done, from 0 to 1.
pub data Drive { pass: Pass, share: F64 }

fn Drive.is_along_row(self) -> Bool { @pass.edge is :north | :south }

fn Drive.length(self) -> F64 { F64(@pass.strip().cells().size) * tile }

// How far along the strip the blade is.
fn Drive.blade(self) -> F64 { @share * (@length() + 2.0 * run_up) - run_up }

// The part of the strip that's still in front of the blade.
pub fn Drive.uncut(self) -> Area {
  strip = Area.of(@pass.strip())
  mown = @blade().clamp(0.0, @length())
  if @is_along_row() {
    Area { ..strip, left: strip.left + mown }
  } else {
    Area { ..strip, top: strip.top + mown }
  }
}

pub fn paint(pen: Pen, drive: Drive) {
  strip = Area.of(drive.pass.strip())
  blade = drive.blade()
  pen.save()
  if drive.is_along_row() {
    pen.translate(strip.left + blade, strip.middle().y)
  } else {
    pen.translate(strip.middle().x, strip.top + blade)
    pen.rotate(tau / 4.0)
  }

  pen.global_alpha = (1.0 + min(blade, drive.length() - blade) / run_up).clamp(0.0, 1.0)

  paint_chaff(pen, blade)
  paint_body(pen, if drive.is_along_row() { "#d2402c" } else { "#2f8a48" }, drive.share)
  paint_reel(pen, blade)
  pen.restore()
}

// The parts are painted facing east, with the blade at the origin.
fn paint_body(pen: Pen, color: Str, fullness: F64) {
  brush.block(pen, "rgb(20 12 0 / 0.35)", -124.0, -24.0, 110.0, 62.0, radius: 12.0)
  brush.block(pen, "#22201e", -62.0, -39.0, 32.0, 78.0, radius: 6.0)
  brush.block(pen, "#22201e", -112.0, -33.0, 20.0, 66.0, radius: 5.0)
  brush.block(pen, "#4a4744", -34.0, -13.0, 18.0, 26.0)
  brush.block(pen, color, -118.0, -26.0, 90.0, 52.0, radius: 8.0)

  // The cab has a windshield and a white roof.
  brush.block(pen, "#9fd8ee", -46.0, -19.0, 23.0, 38.0, radius: 7.0)
  brush.block(pen, "#f7f3e8", -52.0, -18.0, 22.0, 36.0, radius: 5.0)
  brush.disc(pen, "#ff9d1e", -45.0, -11.0, 3.5)

  // The grain heaps up in the tank, beside the engine's grille and the folded auger.
  brush.block(pen, "#38271a", -92.0, -18.0, 36.0, 36.0, radius: 4.0)
  brush.disc(pen, "#f5cf62", -74.0, 0.0, 3.0 + fullness * 14.0)
  brush.block(pen, "rgb(0 0 0 / 0.3)", -112.0, -14.0, 14.0, 28.0, radius: 3.0)
  brush.block(pen, "#e9e3d2", -134.0, 20.0, 76.0, 7.0, radius: 3.5)
}

fn paint_reel(pen: Pen, distance: F64) {
  brush.block(pen, "#35322f", -22.0, -50.0, 25.0, 100.0, radius: 3.0)
  brush.lines(pen, "#f4e9c9", 2.5, () => {
    for bar in 0..3 {
      x = ((distance + run_up) * 0.12 + F64(bar) * 7.0) % 21.0 - 19.0
      brush.add_line(pen, x, -46.0, 0.0, 92.0)
    }
  })

  for side in [-51.0, 46.0] {
    brush.block(pen, "#f2b21d", -22.0, side, 34.0, 5.0, radius: 2.5)
  }
}

fn paint_chaff(pen: Pen, distance: F64) {
  for speck in 0..26 {
    age = ((distance + run_up) / 160.0 + noise(speck, 11)) % 1.0
    y = (noise(speck, 12) - 0.5) * (30.0 + age * 70.0)
    color = "rgb(250 228 160 / {(0.55 * (1.0 - age)).to_fixed(2)})"
    brush.disc(pen, color, -118.0 - age * 90.0, y, 3.0 + age * 16.0 * noise(speck, 13))
  }
}
