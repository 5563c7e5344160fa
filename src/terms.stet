// What a deal grants or a question asks for, and when two of those can't both stand.
import ./rights { Right, Rights }

pub data Terms { is_exclusive: Bool, rights: Rights }

// Two grants can't both stand if they share a right and either is exclusive.
pub spec fn Terms.rules_out(self, other: Terms) -> Bool {
  (@is_exclusive or other.is_exclusive)
    and any right: Right { @rights.has(right) and other.rights.has(right) }
}

pub fn Terms.clashes_with(self, other: Terms) -> Bool {
  claim result == @rules_out(other)

  (@is_exclusive or other.is_exclusive) and @rights.overlaps(other.rights)
}
