import random

fn markers_of(colors: [Rgb]) -> List<Marker> {
  List.filled_by(colors.size, at => Marker { name: "pen {at}", color: colors[at] })
}

fn box(hexes: Str) -> List<Marker> {
  markers_of(hexes.words().map(hex => rgb.read_hex(hex) else panic("it's hex")))
}

fn channels(hex: Str) -> List<F64> {
  [1, 3, 5].map(at => F64(hex[at..at + 2].parse_digits(16) else panic("it's hex")))
}

// A slow model of the rule in NOTES.md for sharing out markers. It ranks every pairing once, with
// the singles ahead of the mixes, and takes each whose noun and paint are both still free.
fn model(nouns: [Noun], markers: [Marker]) -> List<Paint?> {
  var ranking = List<(Bool, F64, Int, Int, Int)>()
  for at, noun in nouns {
    usual = channels(ink.color_of(noun).rgb.hex())
    for earlier in 0..markers.size {
      for later in earlier..markers.size {
        (one, other) =
          (channels(markers[earlier].color.hex()), channels(markers[later].color.hex()))
        far = [0, 1, 2].sum(i => (usual[i] - (one[i] + other[i]) / 2).powi(2))
        ranking.push((earlier != later, far, at, earlier, later))
      }
    }
  }

  var paints = List<Paint?>.filled(nouns.size, none)
  for (is_mix, _, at, earlier, later) in ranking.sorted_by(row => row) {
    paint: Paint = if is_mix { :mix(earlier, later) } else { :alone(earlier) }
    if paints[at] is none and not paints.has(paint) { paints[at] = paint }
  }

  paints
}

type NounCount = Int where 0 <= it <= 24
type MarkerCount = Int where 0 <= it <= 12

test "paints go out as in the slow model, and run out only when they do there" (
  seed: Int,
  noun_count: NounCount,
  marker_count: MarkerCount,
  is_coarse: Bool,
) {
  // With few levels, many markers and mixes tie.
  var rng = random.new(seed)
  (levels, step) = if is_coarse { (3, 127) } else { (256, 1) }
  markers = markers_of(List.filled_by(marker_count, _ => Rgb {
    red: u8(rng.below(levels) * step),
    green: u8(rng.below(levels) * step),
    blue: u8(rng.below(levels) * step),
  }))

  nouns = rng.sample(Noun.all, noun_count)
  expected = model(nouns, markers)
  are_too_few = markers.size < markers_needed(nouns.size)
  expect are_too_few == expected.has(none)
  if not are_too_few {
    expect share_out(nouns, markers) == expected.filter_map(paint => paint)
  }
}

test "the closest pair goes first, wherever its noun is in the sentence" {
  expect share_out([:goose, :ladder], box("#ff8000 #0000ff")) == [Paint.alone(1), :alone(0)]
}

test "every marker goes out alone before any mix does, however close that is" {
  // The mix is exactly the ladder's orange.
  expect share_out([:ladder, :goose], box("#ff0000 #fff400")) == [Paint.alone(0), :alone(1)]
}

test "a tie goes to the noun that's earlier in the sentence" {
  // #ff9c00 is halfway between their colors.
  nouns: List<Noun> = each([Noun.goose, :ladder], [Noun.ladder, :goose])
  expect share_out(nouns, box("#000000 #ff9c00")) == [Paint.alone(1), :alone(0)]
}

test "a tie for one noun goes to the marker that's earlier in the file" {
  expect share_out([:ladder], box(each("#ff7900 #ff7b00", "#ff7b00 #ff7900"))) == [Paint.alone(0)]
}

test "mixes that tie go by their earlier markers, then by their later ones" {
  // Four ladders use up the markers. Then two mixes are exactly orange, and two more are 1 away.
  paints = share_out(List.filled(8, Noun.ladder), box("#ff7600 #ff7800 #ff7c00 #ff7e00"))
  expect paints[4..] == [Paint.mix(0, 3), :mix(1, 2), :mix(0, 2), :mix(1, 3)]
}

test "a mix's mean isn't rounded" {
  // The first mix is half a step from orange, on either side, and the second is exact.
  markers = box(each("#ff7000 #ff8500 #ff8400", "#ff7000 #ff8300 #ff8400"))
  expect share_out(List.filled(4, Noun.ladder), markers)[3] == :mix(0, 2)
}
