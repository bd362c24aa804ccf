// What has to be known about a type before it's used, and the reasons why encoding or decoding it
// may not compile. All of this runs while a program is built.
import type_parts { Refused, Rule }

// Each of these is about the type, or any other that's inside it.
pub data Summary {
  has_string: Bool = false,
  skips_a_field: Bool = false,
  why_undecodable: Text? = none,
}

pub fn Summary.include(edit self, part: Summary) {
  @has_string = @has_string or part.has_string
  @skips_a_field = @skips_a_field or part.skips_a_field
  if @why_undecodable is none { @why_undecodable = part.why_undecodable }
}

// Sums up a record or a wrapper, from the fields that are in its key and the names of the others.
//
// Decoding gives a skipped field its default, and then tests the rules of each type around it. A
// rule that can see that field might refuse a value's own key, so such a type can't be decoded.
pub fn Summary.of_fields(
  type_name: Str,
  kept: [(Str, Summary)],
  skipped: [Str],
  rules: [Rule],
) -> Summary {
  // Whole fields come back as they went in, and altered ones may not.
  var whole = List<Str>(), altered = copy skipped
  var summary = Summary { skips_a_field: not skipped.is_empty() }
  for (name, field) in kept {
    summary.include(field)
    if field.skips_a_field { altered.push(name) } else { whole.push(name) }
  }

  if altered.is_empty() { return summary }
  if rules.first_where(rule => may_see_altered(rule.source, whole, altered)) is some(rule) {
    reason = "{type_name} can't be decoded, since its rule `{rule.source}` may depend on a "
      + "skipped field. Put that field in the key, or decode a tuple of the others."
    summary.include(Summary { why_undecodable: reason })
  }

  summary
}

pub fn Summary.checked_for_decoding(take self) -> Summary fails Refused {
  if @why_undecodable is some(message) { fail Refused { message } }
  self
}

// A key could make the reader of a type that contains itself recurse until it ran out of stack.
pub fn check_nesting(type_name: Str, contains_itself: Bool) fails Refused {
  if contains_itself {
    fail Refused { message: "{type_name} can't be in a key, since it contains itself." }
  }
}

// A case's position has to fit in one byte.
pub fn check_case_count(type_name: Str, count: Int) fails Refused {
  if count > 256 {
    fail Refused { message: "{type_name} can't be in a key, since it has more than 256 cases." }
  }
}

const between_paths =
  ascii_set_where(c => not (c.is_letter() or c.is_digit() or c is '_' | '@' | '.'))

// A rule can reach every field through `it`, `self` or a method, which may have a field's name.
fn may_see_altered(source: Str, whole: [Str], altered: [Str]) -> Bool {
  // These operators would look like the dot before a member, or the start of a method's types.
  plain = source.replace("..", " ").replace("<=", " ").replace("<<", " ")
  if whole.any(field => plain.contains("@{field}(") or plain.contains("@{field}<")) { return true }

  // Only the first name in a path such as `name.size` can be one of the record's own.
  plain.split_in(between_paths).any(path => {
    (name, _) = path.cut('.')
    match name.strip_prefix("@") {
      some(member) => not whole.has(member)
      none => name is "it" | "self" or altered.has(name)
    }
  })
}
