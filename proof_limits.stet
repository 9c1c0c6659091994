// Why some functions are written twice, and why some proofs test a size.
//
// Ordinary code has limits: an Int has 64 bits, and a list or a text has at most `Size.max_items()`
// items. A proof's numbers, lists and texts have none. So a spec function or a lemma may only pass
// a value to ordinary code once that value is known to fit. If nothing says so, the prover infers
// the limit as a precondition, and `stet prove` still passes here. But a user's release proves the
// claims again, may not infer the same limit, and can then fail. slow/publish.sh catches that.
//
// So claims keep away from the code where they can. A function `f` that they need has a twin,
// `f_spec`. The code calls `f`, and claims call `f_spec`. Never merge the two, however alike they
// look, since the proofs check the code against the twin, and one slip would then change both.
//
// Where a proof does have to call ordinary code, such as a hash or a generator, it first tests or
// requires one of the two conditions below. Every value that a program can hold meets them, so they
// leave out no real case, and it doesn't matter what a spec function gives for the others.

pub spec fn fits_int(n: Int) -> Bool { Int.min_value() <= n <= Int.max_value() }

// Whether a real list or text can be this long.
pub spec fn fits_size(size: Int) -> Bool { size <= Size.max_items() }
