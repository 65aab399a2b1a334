import random
import ./marker { Rgb }

type NounCount = Int where 0 <= it <= 24
type MarkerCount = Int where 0 <= it <= 9

fn pale(edit rng: random.Rng) -> u8 { u8(240 + rng.below(16)) }

test "white markers change nothing, wherever they are in the file" (
  seed: Int,
  noun_count: NounCount,
  marker_count: MarkerCount,
  white_count: MarkerCount,
) {
  var rng = random.new(seed)
  nouns = rng.sample(Noun.all, noun_count)
  colored = List.filled_by(marker_count, at => Marker {
    name: "pen {at}",
    color: Rgb { red: u8(rng.below(256)), green: u8(rng.below(256)), blue: u8(rng.below(240)) },
  })

  var all = copy colored
  for at in 0..white_count {
    color = Rgb { red: pale(edit rng), green: pale(edit rng), blue: pale(edit rng) }
    all.insert(rng.below(all.size + 1), Marker { name: "white {at}", color })
  }

  expected = with_markers(nouns, colored) catch lack {
    expect with_markers(nouns, all) fails palette.TooFew { needed: lack.needed }
    return
  }

  expect with_markers(nouns, all) == expected
}
