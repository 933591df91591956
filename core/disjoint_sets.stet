// Sorts a few values into sets, by pairs that belong together. Each set is known by its root, which
// is one of its values.

import graph { UnionFind }

pub type DisjointSets<T: Key + Copy + Owned> { values: Set<T>, joined: UnionFind }
  claim every at: Size {
    if at < @values.size {
      0 <= @joined.smallest_in_set(at) < @values.size
    } else {
      @joined.smallest_in_set(at) == at
    }
  }

// Two values have the same root if they've been joined, directly or through others.
pub spec fn DisjointSets.root(self, value: T) -> T {
  if @values.position(value) is some(at) {
    @values.key_at(@joined.smallest_in_set(at))
  } else {
    value
  }
}

pub fn DisjointSets.new() -> DisjointSets<T> {
  claim every value: T { result.root(value) == value }

  DisjointSets { values: Set(), joined: UnionFind.new() }
}

pub fn DisjointSets.join(edit self, a: T, b: T) {
  spec first = (old self).root(a)
  spec second = (old self).root(b)
  claim @root(a) == first or @root(a) == second
  claim every value: T {
    @root(value)
      == if (old self).root(value) == first or (old self).root(value) == second {
        @root(a)
      } else {
        (old self).root(value)
      }
  }

  _ = @joined.union(@index(a), @index(b))
}

pub fn DisjointSets.find(edit self, value: T) -> T {
  claim result == @root(value)
  claim every other: T { @root(other) == (old self).root(other) }

  at = @values.position(value) else return value
  @values.key_at(@joined.find(at))
}

fn DisjointSets.index(edit self, value: T) -> Size {
  claim @values.position(value) == result
  claim every other: T {
    @root(other) == (old self).root(other)
      and (not (old @values).has(other) or @values.position(other) == (old @values).position(other))
  }

  @values.add(value)
  @values.position(value) else panic("it was just added")
}
