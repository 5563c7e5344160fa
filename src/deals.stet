// A deal grants one buyer some of the rights to one title.
import ./names { Name }
import ./terms { Terms }

// The agency's own reference for a deal. No two deals have the same one.
pub type Ref = Name

pub data Deal {
  title: Text,  // its `title_key`
  buyer: Name,
  terms: Terms,
  staff: Text,  // who sent it
  made: Moment,
}

// Whether both are the same request, as when the app sends one again after a lost reply.
pub fn Deal.is_repeat_of(self, earlier: Deal) -> Bool {
  @title == earlier.title and @buyer == earlier.buyer and @terms == earlier.terms
}
