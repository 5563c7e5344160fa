// Finds which grants of which deals are in the way of what's wanted.
import ./deals { Deal, Ref }
import ./rights { one_if }
import ./terms { Terms }

// The positions of a deal, of one of its grants, and of a wanted grant.
pub data Clash { deal: Size, held: Size, wanted: Size }

pub spec fn Clash.is_real(self, deals: [(Ref, Deal)], wanted: [Terms]) -> Bool {
  @deal < deals.size
    and @held < deals[@deal].1.grants.size
    and @wanted < wanted.size
    and deals[@deal].1.grants[@held].rules_out(wanted[@wanted])
}

pub fn find(deals: [(Ref, Deal)], wanted: [Terms]) -> List<Clash> {
  // Each pair that clashes is listed once, and no other is.
  claim every clash: Clash { result.has(clash) == clash.is_real(deals, wanted) }
  claim every clash: Clash { result.count_of(clash) <= 1 }

  var found = List<Clash>()
  for deal, (_, holder) in deals {
    for held, grant in holder.grants {
      for position, terms in wanted {
        invariant has_all_before(found, (deal, held, position), deals, wanted)

        if grant.clashes_with(terms) { found.push(Clash { deal, held, wanted: position }) }
      }
    }
  }

  found
}

// Whether the list has each clash whose positions come before these once, and nothing else.
spec fn has_all_before(
  found: [Clash],
  next: (Int, Int, Int),
  deals: [(Ref, Deal)],
  wanted: [Terms],
) -> Bool {
  every clash: Clash {
    found.count_of(clash)
      == one_if(clash.is_real(deals, wanted) and (clash.deal, clash.held, clash.wanted) < next)
  }
}
