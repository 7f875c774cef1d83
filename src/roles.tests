import ./study

test "every setting is meaningful but the seed and the ignored ones" {
  roles = study.parse(`{"seed": "rng", "ignore": ["log"]}`).roles
  expect not roles.is_meaningful_name(each("rng", "log", "log.folder"))
  expect roles.is_meaningful_name(each("seed", "logit", "rng.kind"))
}
