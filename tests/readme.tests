// Holds README.md to its word.
import random
import settle

const readme: [u8] = embed "../README.md"

test "the README's first example prints exactly what's shown" {
  var dice = random.new(1)
  options = settle.Options { source: :simulation, goal: :relative(0.02) }
  report = settle.measure(options, repetitions => {
    var total = 0
    for _ in 0..repetitions { total += max(1 + dice.below(6), 1 + dice.below(6)) }
    F64(total)
  })

  shown = "{report}".replace("\n", "\n    ")
  expect readme.contains("every time:\n\n    {shown}\n\n")
}
