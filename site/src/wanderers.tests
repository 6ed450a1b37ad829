import codec
import sha256
import ./reunion { describe }

// An address that has been shared has to go on leading to its puzzle, so never update these to fit
// a change. Any change to what's drawn, or to what the solver finds within its effort, alters them.
table fingerprint(temper: Temper) -> Str {
  :gentle => "974d05acbaae456450ec219a69bc0f4f5079dad833327a67a74941620a64314f"
  :lively => "0077edfe56b06e9b55e62d17d0f55489b9e1433292dfb77b89c6c6b040aad587"
  :wild   => "a5b3c32a1d2e5d92015d75f63e21e041cfde91eec2d6cc7eb95e7d84b42704f6"
}

test "every wanderer starts with a clash, is as hard as its temper says, and has never changed" {
  set_time_limit(5m)
  temper = each(Temper.gentle, Temper.lively, Temper.wild)
  met = List.filled_by(200, i => meet(temper, i + 1))
  for reunion in met {
    pair = reunion.pair
    expect pair.opening.unison() == 0 and temper.least_par <= pair.par() <= temper.most_par
  }

  expect met.size == last_number
  expect codec.hex(sha256.sha256(met.map(it => describe(it)).join("\n"))) == fingerprint(temper)
}

test "a number always gives the same pair, and other numbers give others" {
  expect meet(:lively, 7) == meet(:lively, 7)
  expect Set.of(List.filled_by(50, i => meet(:lively, i + 1).pair.opening)).size == 50
}
