// Names each number that a generator will give, so that claims can say which one is used where, and
// finds the way back to any of them.
import random { Rng }
import splitmix

// The number that `next` returns after `count` earlier calls.
pub spec fn nth_number(rng: Rng, count: Int) -> u64 { step(advanced(rng, count)).0 }

// The generator after `count` calls of `next`.
pub spec fn advanced(rng: Rng, count: Int) -> Rng {
  if count <= 0 { rng } else { step(advanced(rng, count - 1)).1 }
}

// The number that `next` would return.
pub fn first_number(rng: Rng) -> u64 { step(rng).0 }

// A claim can't make a call that edits its argument, so this makes it on a copy.
fn step(rng: Rng) -> (u64, Rng) {
  claim never panics
  claim terminates

  var after = copy rng
  number = after.next()
  (number, after)
}

// The generator of one of a seed's draws. The seed is scrambled, since a stream's index only adds a
// multiple of the golden ratio to it. Seeds that differ by such a multiple would otherwise have the
// same draws under other numbers.
pub inline fn stream(seed: Int, draw: Int) -> Rng {
  random.stream(splitmix.mix(u64.wrap(seed)), draw)
}

// Its twin for claims. No code calls it, but unlike the other twins it isn't a `spec fn`, since
// `random.stream` is inline, and each claim would then have to prove its state valid again, which
// is slow.
pub fn stream_spec(seed: Int, draw: Int) -> Rng {
  claim never panics
  claim terminates

  random.stream(splitmix.mix(u64.wrap(seed)), draw)
}

// Gives a generator as it was after any number of calls. A generator can't step backward, so this
// runs it again from its start, and keeps each state so that none is worked out twice. It costs
// nothing until it's asked.
pub type Rewinder { pub readonly start: Rng, states: List<Rng> }
  claim every count, state in @states { identical(state, advanced(@start, count)) }

pub fn Rewinder.new(start: Rng) -> Rewinder { Rewinder { start, states: [] } }

// The generator after `count` calls of `next`.
pub fn Rewinder.after(edit self, count: Size) -> Rng {
  claim identical(result, advanced(@start, count)) and identical(@start, old @start)

  while @states.size <= count {
    @states.push(if @states.last() is some(last) { step(last).1 } else { @start })
  }

  @states[count]
}
