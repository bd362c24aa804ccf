// The reasons why encoding or decoding a type may not compile. All of this runs while a program is
// built.
import type_parts { Refused, Rule }

// A key could make the reader of such a type recurse until it ran out of stack.
pub fn contains_itself(type_name: Str) -> Refused {
  Refused { message: "{type_name} can't be in a key, since it contains itself." }
}

// A case's position has to fit in one byte.
pub fn check_case_count(type_name: Str, count: Int) fails Refused {
  if count > 256 {
    fail Refused { message: "{type_name} can't be in a key, since it has more than 256 cases." }
  }
}

// Decoding gives a skipped field its default, and then tests the rules of each type around it. A
// rule that can see that field might refuse a value's own key, so this fails if there is one.
// `whole` names the type's fields that come back as they went in, and `altered` names the others.
pub fn check_rules(type_name: Str, rules: [Rule], whole: [Str], altered: [Str]) fails Refused {
  if altered.is_empty() { return }
  for rule in rules {
    if may_see_altered(rule.source, whole, altered) {
      fail Refused {
        message: "{type_name} can't be decoded, since its rule `{rule.source}` may depend on a "
          + "skipped field. Put that field in the key, or decode a tuple of the others.",
      }
    }
  }
}

const between_paths =
  ascii_set_where(c => not (c.is_letter() or c.is_digit() or c is '_' | '@' | '.'))

// A rule can reach every field through `it`, `self` or a method, which may have a field's name.
fn may_see_altered(source: Str, whole: [Str], altered: [Str]) -> Bool {
  // These operators would look like the dot before a member, or the start of a method's types.
  plain = source.replace("..", " ").replace("<=", " ").replace("<<", " ")
  if whole.any(field => plain.contains("@{field}(") or plain.contains("@{field}<")) { return true }

  // Only the first name in a path such as `name.size` can be one of the record's own.
  plain.split_in(between_paths).any(path => {
    (name, _) = path.cut('.')
    match name.strip_prefix("@") {
      some(member) => not whole.has(member)
      none => name is "it" | "self" or altered.has(name)
    }
  })
}
