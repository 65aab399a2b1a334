// The noise of it all, as a comic would show it: stars, and German sound words.
import math { tau }
import random
import ./alphabet { Style }
import ./clearance
import ./dash { Dash }
import ./dice
import ./geometry { Line, Point, Pose, point }
import ./lexicon { Noun }
import ./pratfall { Pratfall }
import ./sky { Sky }

table cry_of(noun: Noun) -> Str {
  :aunt         => "HUCH!"
  :cook         => "AUA!"
  :king         => "WACHE!"
  :witch        => "PFUI!"
  :sailor       => "AHOI!"
  :goose        => "GAAK!"
  :dachshund    => "WAU!"
  :pig          => "QUIEK!"
  :snail        => "FLUTSCH!"
  :elephant     => "TRÖÖT!"
  :frog         => "QUAK!"
  :owl          => "HUHU!"
  :ladder       => "KRACH!"
  :plum_cake    => "MATSCH!"
  :umbrella     => "RATSCH!"
  :piano        => "KLIMPER!"
  :cactus       => "PIKS!"
  :cuckoo_clock => "KUCKUCK!"
  :watering_can => "KLONG!"
  :pretzel      => "KNACK!"
  :sofa         => "WUMMS!"
  :bicycle      => "KLING!"
  :boot         => "RUMMS!"
  :bathtub      => "PLATSCH!"
}

table sound_of(pratfall: Pratfall) -> Str {
  :somersault => "hui!"
  :trip       => "hoppla!"
  :skid       => "quietsch!"
  :ricochet   => "boing!"
}

const cry_style = Style { scale: 0.22, slant: 0.15, is_bold: true, letter_gap: 4.2 }
const sound_style = Style { scale: 0.22, slant: 0.25, letter_gap: 3.4 }

// One sound word, or one star.
pub data Noise { lines: List<Line> }

pub fn of(run: Dash, edit sky: Sky, edit rng: random.Rng) -> List<Noise> {
  var noises = List<Noise>()
  for hit in run.hits {
    noises += caption(cry_of(hit.noun), cry_style, run.route[hit.at], 32, edit sky, edit rng)
    noises += stars(run.route[hit.at], 24, 3, edit sky, edit rng)
  }

  for knock in run.knocks {
    noises += caption(sound_of(knock.pratfall), sound_style, knock.at, 17, edit sky, edit rng)
    if knock.pratfall != :skid { noises += stars(knock.at, 9, 1, edit sky, edit rng) }
  }

  noises
}

fn caption(
  text: Str,
  style: Style,
  source: Point,
  reach: F64,
  edit sky: Sky,
  edit rng: random.Rng,
) -> List<Noise> {
  writing = style.write(text, point(0, 1.5), edit rng)
  find_room(writing, source, reach, edit sky, edit rng)
}

fn stars(
  source: Point,
  reach: F64,
  count: Int,
  edit sky: Sky,
  edit rng: random.Rng,
) -> List<Noise> {
  var noises = List<Noise>()
  for _ in 0..count {
    size = dice.between(edit rng, 1.5, 2.5)
    star = List.filled_by(
      11,
      tip => geometry.heading(tau * F64(tip) / 10) * size * if tip % 2 == 0 { 1 } else { 0.45 },
    )
    noises += find_room([star], source, reach, edit sky, edit rng)
  }

  noises
}

// Moves a drawing to a clear spot that's close to its source. In a crowd, it's left out.
fn find_room(
  drawing: [Line],
  source: Point,
  reach: F64,
  edit sky: Sky,
  edit rng: random.Rng,
) -> List<Noise> {
  tries = 70
  for attempt in 0..tries {
    away =
      geometry.heading(rng.float() * tau) * reach * geometry.mix(0.35, 1, F64(attempt) / F64(tries))
    lines = Pose { at: source + away, angle: dice.within(edit rng, 0.3) }.lines(drawing)
    box = geometry.bounds(lines.flat_map(line => line))
    if sky.row_with_room(box.grown(clearance.fineliner_to_letter)) is not none
        and sky.traffic_in(box.grown(2.5)) == 0 {
      sky.taken.push(box)
      return [Noise { lines }]
    }
  }

  []
}

test "the alphabet can spell every noise" {
  expect cry_style.width(cry_of(each(Noun.all))) > 0
  expect sound_style.width(sound_of(each(Pratfall.all))) > 0
}
