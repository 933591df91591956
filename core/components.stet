// Groups a few values by pairs that belong together.

import graph { UnionFind }

pub type Components<T: Key + Copy + Owned> { values: Set<T>, joined: UnionFind }

pub fn Components.new() -> Components<T> { Components { values: Set(), joined: UnionFind.new() } }

pub fn Components.join(edit self, a: T, b: T) { _ = @joined.union(@label(a), @label(b)) }

// Two values have the same label if they've been joined, directly or through others.
pub fn Components.label(edit self, value: T) -> Size {
  @values.add(value)
  @joined.find(@values.position(value) else panic("it was just added"))
}
