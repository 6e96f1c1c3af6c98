// The methods that a caller declares, and the caller's first guess at where each is fastest.

// The size of an input, in whatever unit the caller counts.
pub type InputSize = Int where it >= 0

// A method's position in the list that the caller declared.
pub type MethodIndex = Size

pub const largest_size: InputSize = Int.max_value()

pub data Method {
  name: Text,
  // It's valid for these two sizes and those between them, and is never chosen for any other.
  min_size: InputSize = 0,
  max_size: InputSize = largest_size,
  // The size at which you'd have hard-coded a switch to this method.
  guess_from: InputSize = 0,
}

pub type SetupError = repeated_name(Text) | valid_for_no_size(Text) | no_method_for_size(InputSize)

pub SetupError is Shown {
  fn text(self) -> Text {
    match self {
      :repeated_name(name) => "two methods are named {name}"
      :valid_for_no_size(name) => "the min_size of {name} is above its max_size"
      :no_method_for_size(size) => "no method is valid for size {size}"
    }
  }
}

pub fn Method.is_valid_from(self, first: InputSize, last: InputSize) -> Bool {
  @min_size <= first and last <= @max_size
}

pub fn check_declarations(methods: [Method]) fails SetupError {
  claim if succeeds { has_unique_names(methods) }

  for index, method in methods {
    if method.min_size > method.max_size { fail :valid_for_no_size(method.name) }
    if methods[..index].any(other => other.name == method.name) { fail :repeated_name(method.name) }
  }
}

pub spec fn has_unique_names(methods: [Method]) -> Bool {
  every i in 0..methods.size {
    every j in 0..i { methods[j].name != methods[i].name }
  }
}

// Whether the caller expects method a to suit smaller inputs than b does. The guesses say so, and
// where they're equal, the order of the list.
pub fn suits_smaller(methods: [Method], a: MethodIndex, b: MethodIndex) -> Bool {
  require a < methods.size and b < methods.size

  (methods[a].guess_from, a) < (methods[b].guess_from, b)
}

// Returns the method to use before anything is timed, or none if no method is valid for the size.
// Of the valid methods, it's the last to have begun by that size, or else the first that will.
pub fn first_guess(methods: [Method], size: InputSize) -> MethodIndex? {
  var guess: MethodIndex? = none
  for index, method in methods {
    if not method.is_valid_from(size, size) { continue }
    if guess is some(other) {
      is_later = suits_smaller(methods, other, index)
      is_better = if is_later {
        method.guess_from <= size
      } else {
        methods[other].guess_from > size
      }

      if not is_better { continue }
    }

    guess = index
  }

  guess
}
