// Finds which grants of which deals are in the way of what's wanted.
import ./deals { Deal, Ref }
import ./terms { Terms }

// The positions of a deal, of one of its grants, and of a wanted grant.
pub data Clash { deal: Size, held: Size, wanted: Size }

pub spec fn Clash.is_real(self, deals: [(Ref, Deal)], wanted: [Terms]) -> Bool {
  @deal < deals.size
    and @held < deals[@deal].1.grants.size
    and @wanted < wanted.size
    and deals[@deal].1.grants[@held].rules_out(wanted[@wanted])
}

pub fn find(deals: [(Ref, Deal)], wanted: [Terms]) -> List<Clash> {
  // Each pair that clashes is listed once, and no other is.
  claim every clash: Clash { result.has(clash) == clash.is_real(deals, wanted) }
  claim every clash: Clash { result.count_of(clash) <= 1 }

  var found = List<Clash>()
  for deal, (_, holder) in deals {
    for held, grant in holder.grants {
      for position, terms in wanted {
        if grant.clashes_with(terms) { found.push(Clash { deal, held, wanted: position }) }
      }
    }
  }

  found
}
