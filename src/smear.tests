import ./author
import ./picture

test "each color is carried from its owner into the next victim, and drawn beside that stretch" (
  nesting: author.Nesting,
  seed: Int,
  load: Load,
) {
  var rng = random.new(seed)
  run = picture.compose(nesting, seed).dashes[nesting]
  end = run.route.size - 1
  smears = along(run.hits, end, load, edit rng)
  for index, hit in run.hits {
    own = smears.filter(smear => smear.noun == hit.noun)
    next = run.hits.get(index + 1)?.at else end
    expect own.any(smear => smear.from == hit.at and smear.to == next)
    if next < end and load != :faint {
      expect own.any(smear => smear.manner == :stain and smear.from < next < smear.to)
    }

    for smear in own {
      stroke = smear.mark(run.route)
      expect stroke.ink == :paint(hit.noun) and smear.from >= hit.at
      for step, at in stroke.line { expect at.distance(run.route[smear.from + step]) <= 5.01 }
    }
  }
}

test "a lighter load leaves less paint, and the faintest leaves no stain" (seed: Int) {
  var rng = random.new(seed)
  hits = List.filled_by(8, index => Hit { noun: Noun.all[index], at: 100 + 200 * index })
  full = along(hits, 2000, :full, edit rng)
  light = along(hits, 2000, :light, edit rng)
  faint = along(hits, 2000, :faint, edit rng)
  expect amount(full) > amount(light) > amount(faint)
  expect faint.all(smear => smear.manner != :stain)
}

fn amount(smears: [Smear]) -> Int { smears.sum(smear => smear.to - smear.from) }
