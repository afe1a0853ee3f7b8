import ./examples { SeasonParts, round_season }

test "any season comes back from its link" (parts: SeasonParts) {
  expect from_fragment(fragment(parts.build())) == parts.build()
}

test "a link that has been edited to break a rule is refused" {
  (honest, edited) = each(
    (`"floor":80.00`, `"floor":130.00`),
    (`"min_days":7`, `"min_days":21`),
    ("[90,80,", "[70,80,"),
    ("[700,", "["),
    (`"units":2000`, `"units":-1`),
  )
  text = json.encode(round_season())
  expect text.contains(honest)
  expect from_fragment(link_prefix + codec.base64_url(text.replace(honest, edited))) is none
}
