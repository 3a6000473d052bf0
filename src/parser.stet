// Decides whether the grammar can read a list of roles, in whole or as the start of a sentence.
import ./grammar { Pattern, Role }

// What a pattern means: it matches the roles from position `from` up to position `to`. A position
// past the end of `roles` hasn't been typed yet, so it matches any role.
pub spec fn matches(pattern: Pattern, roles: [Role], from: Int, to: Int) -> Bool {
  match pattern {
    :word(role) => from >= 0 and to == from + 1 and (from >= roles.size or roles[from] == role)
    :optional(inner) => from == to or matches(inner, roles, from, to)
    :then(first, second) => any middle: Int {
      matches(first, roles, from, middle) and matches(second, roles, middle, to)
    }
    :either(first, second) => matches(first, roles, from, to) or matches(second, roles, from, to)
    :rule(_, body) => matches(body, roles, from, to)
  }
}

// Whatever matches still does with its last role untyped.
proof fn matches_with_less(pattern: Pattern, roles: [Role], last: Role, from: Int, to: Int) {
  claim if matches(pattern, roles + [last], from, to) { matches(pattern, roles, from, to) }

  match pattern {
    :word(_) => {}
    :optional(inner) | :rule(_, inner) => matches_with_less(inner, roles, last, from, to)
    :then(first, second) => {
      prove every middle: Int {
        if matches(first, roles + [last], from, middle)
            and matches(second, roles + [last], middle, to) {
          matches(first, roles, from, middle) and matches(second, roles, middle, to)
        }
      } by {
        matches_with_less(first, roles, last, from, middle)
        matches_with_less(second, roles, last, middle, to)
      }
    }
    :either(first, second) => {
      matches_with_less(first, roles, last, from, to)
      matches_with_less(second, roles, last, from, to)
    }
  }
}

// A reading that has died can't come back to life with more words.
pub proof fn begins_with_less(roles: [Role], last: Role) {
  claim if begins_sentence(roles + [last]) { begins_sentence(roles) }

  prove every size: Int {
    if matches(grammar.sentence, roles + [last], 0, size) {
      matches(grammar.sentence, roles, 0, size)
    }
  } by {
    matches_with_less(grammar.sentence, roles, last, 0, size)
  }
}

pub proof fn begins_with_any_less(roles: [Role], size: Int) {
  require begins_sentence(roles) and 0 <= size <= roles.size
  claim begins_sentence(roles[..size])
  decreases roles.size - size

  if size < roles.size {
    begins_with_any_less(roles, size + 1)
    begins_with_less(roles[..size], roles[size])
  }
}

// Returns each position where `pattern` can end, if it begins at `from`.
fn ends(pattern: Pattern, roles: [Role], from: Int) -> Set<Int> {
  claim every to: Int { result.has(to) == matches(pattern, roles, from, to) }

  var found = Set<Int>()
  match pattern {
    :word(role) => if from >= roles.size or roles[from] == role { _ = found.add(from + 1) }
    :optional(inner) => {
      found = ends(inner, roles, from)
      _ = found.add(from)
    }
    :then(first, second) => {
      middles = ends(first, roles, from)
      for middle in middles {
        invariant every to: Int {
          found.has(to) == any done: Int {
            middles.has(done) and not _rest.has(done) and matches(second, roles, done, to)
          }
        }

        found.add_all(ends(second, roles, middle))
      }
    }
    :either(first, second) => found = ends(first, roles, from).union(ends(second, roles, from))
    :rule(_, body) => found = ends(body, roles, from)
  }

  found
}

// These roles make a sentence, or could once more words are added.
pub spec fn begins_sentence(roles: [Role]) -> Bool {
  opaque
  any size: Int {
    size >= roles.size and matches(grammar.sentence, roles, 0, size)
  }
}

pub fn can_begin(roles: [Role]) -> Bool {
  claim result == begins_sentence(roles)

  ends(grammar.sentence, roles, 0).any(size => size >= roles.size)
}

// Says whether these roles make a whole sentence, with its full stop.
pub fn is_sentence(roles: [Role]) -> Bool {
  claim result == matches(grammar.sentence, roles, 0, roles.size)

  ends(grammar.sentence, roles, 0).has(roles.size)
}
