import ./author
import ./picture

test "each color is carried from its owner into the next victim, and drawn beside that stretch" (
  nesting: author.Nesting,
  seed: Int,
  load: Load,
) {
  var rng = random.new(seed)
  run = picture.compose(nesting, seed).dashes[nesting]
  end = run.route.size - 1
  smears = along(run.hits, end, load, edit rng)
  for index, hit in run.hits {
    own = smears.filter(smear => smear.noun == hit.noun)
    next = run.hits.get(index + 1)?.at else end
    expect own.any(smear => smear.from == hit.at and smear.to == next)
    if next < end and load != :faint {
      expect own.any(smear => smear.manner == :stain and smear.from < next < smear.to)
    }

    for smear in own {
      stroke = smear.mark(run.route)
      expect stroke.ink == :paint(hit.noun) and smear.from >= hit.at
      for step, at in stroke.line { expect at.distance(run.route[smear.from + step]) <= 5.01 }
    }
  }
}
