// Groups a few values by pairs that belong together.

import graph { UnionFind }

pub type Components<T: Key + Copy + Owned> { values: Set<T>, joined: UnionFind }
  claim every at: Size {
    if at < @values.size {
      0 <= @joined.smallest_in_set(at) < @values.size
    } else {
      @joined.smallest_in_set(at) == at
    }
  }

// Two values have the same leader if they've been joined, directly or through others.
pub spec fn Components.leader(self, value: T) -> T {
  if @values.position(value) is some(at) {
    @values.key_at(@joined.smallest_in_set(at))
  } else {
    value
  }
}

pub fn Components.new() -> Components<T> {
  claim every value: T { result.leader(value) == value }

  Components { values: Set(), joined: UnionFind.new() }
}

pub fn Components.join(edit self, a: T, b: T) {
  spec first = (old self).leader(a)
  spec second = (old self).leader(b)
  claim @leader(a) == first or @leader(a) == second
  claim every value: T {
    @leader(value)
      == if (old self).leader(value) == first or (old self).leader(value) == second {
        @leader(a)
      } else {
        (old self).leader(value)
      }
  }

  _ = @joined.union(@index(a), @index(b))
}

pub fn Components.find(edit self, value: T) -> T {
  claim result == @leader(value)
  claim every other: T { @leader(other) == (old self).leader(other) }

  at = @values.position(value) else return value
  @values.key_at(@joined.find(at))
}

fn Components.index(edit self, value: T) -> Size {
  claim @values.position(value) == result
  claim every other: T {
    @leader(other) == (old self).leader(other)
      and (not (old @values).has(other) or @values.position(other) == (old @values).position(other))
  }

  @values.add(value)
  @values.position(value) else panic("it was just added")
}
