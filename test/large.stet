// Splits and joins a catalog of 15 MB, into a few large parts and into many small ones, and then
// with a cap, at a limit that its bytes fit.

import ../bench/main as bench

fn main() {
  catalog = bench.catalog(200_000)
  for limit in [1 << 20, 1024] { bench.run(bench.catalog_schema(), catalog, limit) }
  bench.run(bench.catalog_schema(), catalog, 1 << 30, cap: 10)
}
