test "garbage may beat a real version, lose to it, tie with it or be unrelated" {
  real = versions.first
  var noise = Noise { rng: random.new(1), real }
  garbage = List.filled_by(200, _ => noise.version())
  expect garbage.any(version => version.label != real.label and version.beats(real))
  expect garbage.any(version => real.beats(version))
  expect garbage.has(real) and garbage.has(Version { ..real, counter: max_counter })
  expect garbage.any(
    version => version != real and not version.beats(real) and not real.beats(version)
  )
}
