// A friend's finished basket, which comes in a link. The link has strokes and no scores, so the
// page weighs the friend's pieces for itself.
import codec
import json { Json }
import ./baker { Name, read_name }
import ./basket { BasketCode, Job }
import ./knife { Stroke }
import ./outcome { errors_of }

pub data Rival { name: Name, code: BasketCode, loaves: List<List<Stroke>> }
pub Rival is Json

// Each loaf is a count of its strokes and then their coordinates, all in two bytes each.
pub fn write_cuts(loaves: [List<Stroke>]) -> Text {
  var bytes = List<u8>()
  for strokes in loaves {
    bytes.put_be16(u16(strokes.size))
    for stroke in strokes {
      for number in [stroke.x1, stroke.y1, stroke.x2, stroke.y2] {
        bytes.put_be16(u16.wrap(number))
      }
    }
  }

  codec.base64_url(bytes)
}

fn read_cuts(text: Str) -> List<List<Stroke>>? {
  claim never panics
  claim terminates

  bytes = try codec.from_base64_exact(text, codec.base64_url_safe)
  var loaves = List<List<Stroke>>(), at = 0
  while at < bytes.size {
    count = try bytes.be16(at)
    at += 2
    var strokes = List<Stroke>()
    for _ in 0..count {
      strokes.push(try read_stroke(bytes, at))
      at += 8
    }

    loaves.push(strokes)
  }

  loaves
}

fn read_stroke(bytes: [u8], at: Int) -> Stroke? {
  numbers = [0, 2, 4, 6].filter_map(offset => bytes.be16(at + offset)).map(word => i16.wrap(word))
  [x1, y1, x2, y2] = numbers else return none
  Stroke { x1, y1, x2, y2 }
}

// It's none unless the cuts serve every loaf of the basket.
pub fn read_rival(name: Str, cuts: Str, code: BasketCode, jobs: [Job]) -> Rival? {
  loaves = try read_cuts(cuts)
  if loaves.size != jobs.size or errors_of(jobs, loaves).size != jobs.size { return none }
  Rival { name: try read_name(name), code, loaves }
}
