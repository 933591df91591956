// Carries what's proved about slots over to the user's keys and identifiers. Only proofs use this.

part of clusters

proof fn Collection.links_stay_in_clusters(self) {
  claim every a: K {
    every identifier: I {
      every b: K {
        if @links(a, identifier, b) { @number(a) == @number(b) }
      }
    }
  }

  grouping.linked_records_share_a_group(@clustering.links)
  prove every a: K {
    every identifier: I {
      every b: K {
        if @links(a, identifier, b) {
          @keys.find(a) is some(first)
            and @keys.find(b) is some(second)
            and @identifiers.find(identifier) is some(slot)
            and @clustering.links.connects(first, slot, second)
        }
      }
    }
  }
}

proof fn Collection.clusters_have_chains(self, a: K, b: K) {
  require @has(a), @has(b)

  spec goal = any chain: Chain<K, I> { @is_chain(chain.links, a, b) }
  claim if @number(a) == @number(b) { goal }

  if @keys.find(a) is some(from) and @keys.find(b) is some(to) and @number(a) == @number(b) {
    grouping.same_group_is_connected(@clustering.links, from, to)
    unfold grouping.are_connected(@clustering.links, from, to)
    prove every path: Path {
      if path.leads(@clustering.links, from, to) { goal }
    } by {
      chain = Chain {
        links: range_list(0, path.identifiers.size).map(at => Link {
          from: @keys.held(path.records[at]),
          identifier: @identifiers.held(path.identifiers[at]),
          to: @keys.held(path.records[at + 1]),
        }),
      }

      prove @is_chain(chain.links, a, b)
    }
  }
}

proof fn Collection.is_reported(
  self,
  made: Changes<K>,
  changed: Changes<Slot>,
  before: Collection<K, I>,
) {
  require @has_keys(made, changed), @keeps_slots(before)
  require is_true_report(changed, before.clustering.partition, @clustering.partition)
  require reports.lists_retired(changed.retired, before.clustering.partition, @clustering.partition)
  claim @reports(made, before)
}
