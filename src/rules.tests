import ./samples { center, nobody, person, tree_of }

test "a tree may use every call, and have a branch that's cut off" {
  reached = [person("en mi", 1, center), person("mi", 0, 1)]
  expect is_sound(tree_of("en", 1, reached + [person("sm", 1, nobody), person("sm", 0, 3)]))
}

test "one call too many is refused" {
  expect not is_sound(tree_of("en", 0, [person("en", 0, center)]))
  expect not is_sound(tree_of("en", 1, [person("en", 0, each(center, nobody)), person("en", 0, 1)]))
}

test "a pair with no shared language is refused" {
  expect not is_sound(tree_of("en", 1, [person("mi", 0, center)]))
  expect not is_sound(tree_of("en", 1, [person("en", 1, each(center, nobody)), person("mi", 0, 1)]))
}

test "a circle, a missing caller and a missing village are refused" {
  expect not is_sound(tree_of("en", 1, [person("en", 1, 1)]))
  expect not is_sound(tree_of("en", 1, [person("en", 1, 2), person("en", 1, 1)]))
  expect not is_sound(tree_of("en", 1, [person("en", 1, 2)]))
  expect not is_sound(tree_of("en", 1, [person("en", 1, center, village: 9)]))
}
