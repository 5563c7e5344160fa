// What a deal grants or a question asks for, and when two of those can't both stand.
import ./rights { Right, Rights }

pub data Terms { is_exclusive: Bool, rights: Rights }

pub fn Terms.clashes_with(self, other: Terms) -> Bool {
  claim result
    == ((@is_exclusive or other.is_exclusive)
      and any right: Right { @rights.has(right) and other.rights.has(right) })

  (@is_exclusive or other.is_exclusive) and @rights.overlaps(other.rights)
}
