import random
import ./rgb { Rgb }

type NounCount = Int where 0 <= it <= 24
type MarkerCount = Int where 0 <= it <= 9

fn pale(edit rng: random.Rng) -> u8 { u8(240 + rng.below(16)) }

test "white markers change nothing, wherever they are in the file" (
  seed: Int,
  noun_count: NounCount,
  marker_count: MarkerCount,
  white_count: MarkerCount,
) {
  var rng = random.new(seed)
  nouns = rng.sample(Noun.all, noun_count)
  colored = List.filled_by(marker_count, at => Marker {
    name: "pen {at}",
    color: Rgb { red: u8(rng.below(256)), green: u8(rng.below(256)), blue: u8(rng.below(240)) },
  })

  var all = copy colored
  for at in 0..white_count {
    color = Rgb { red: pale(edit rng), green: pale(edit rng), blue: pale(edit rng) }
    all.insert(rng.below(all.size + 1), Marker { name: "white {at}", color })
  }

  expected = with_markers(nouns, colored) catch lack {
    has_white = white_count > 0
    expect with_markers(nouns, all) fails TooFew { needed: lack.needed, has_white }
    return
  }

  expect with_markers(nouns, all) == expected
}

test "too few markers are refused with the least number that would do" {
  (count, needed) =
    each((6, 3), (7, 4), (10, 4), (11, 5), (15, 5), (16, 6), (21, 6), (22, 7), (24, 7))
  nouns = Noun.all[..count]
  markers = List.filled_by(needed, at => Marker {
    name: "pen {at}",
    color: Rgb { red: u8(at), green: 0, blue: 0 },
  })

  drawn = Set.of(with_markers(nouns, markers).flat_map(layer => layer.inks))
  expect nouns.all(noun => drawn.has(:paint(noun)))
  expect with_markers(nouns, markers[..each(0, needed - 1)]) fails TooFew {
    needed,
    has_white: false,
  }
}
