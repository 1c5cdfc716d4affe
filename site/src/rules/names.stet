// Finds sizes, marks and pieces by name. The case of A to Z only counts where it's all that tells
// two names apart.

pub spec fn is_only_one_like(names: [Text], at: Size, name: Str) -> Bool {
  names[at].lower_ascii() == name.lower_ascii()
    and every i, other in names { i == at or other.lower_ascii() != name.lower_ascii() }
}

pub fn find_name(names: [Text], name: Str) -> Size? {
  claim if result is some(at) {
    at < names.size and (names[at] == name or is_only_one_like(names, at, name))
  }

  claim if result is none {
    every at in 0..names.size { names[at] != name and not is_only_one_like(names, at, name) }
  }

  if names.find_where(other => other == name) is some(at) { return at }

  lower = name.lower_ascii()
  first = try names.find_where(other => other.lower_ascii() == lower)
  if names.find_last_where(other => other.lower_ascii() == lower) == first { first } else { none }
}

expect find_name(["S", "XL"], each("XL", "xl", "Xl")) == 1
expect find_name(["xl", "XL"], "XL") == 1 and find_name(["xl", "XL"], "Xl") is none
expect find_name(["É"], "é") is none

pub spec fn has_one_like(names: [Text], name: Str) -> Bool {
  any other in names { other.lower_ascii() == name.lower_ascii() }
}
