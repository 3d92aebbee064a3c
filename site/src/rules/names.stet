// What can be told from a function's name.
import ./trimming

// Brackets and quoted labels may have `::` in them too, and a space may end a return type.
const past_namespace = ascii_set("<(` ")

// Returns the prefix that names the function's library. That's its module, as in `physx!solve` or
// libc`malloc, or else its outermost namespace, as in `std::sort`.
pub fn library_of(function: Str) -> Text? {
  if trimming.module_of(function) is some(module) { return module }

  head = function[..function.bytes.find_in(past_namespace) else function.size]
  (namespace, some(_)) = head.cut_text("::") else return none
  if namespace.is_empty() { none } else { "{namespace}::" }
}

// Returns the library's prefix, which may be empty, and the rest of the name.
pub fn split_name(function: Str) -> (Text, Text) {
  library = library_of(function) else ""
  (library, function.strip_prefix(library) else function)
}

expect library_of("physx!Scene::simulate") == "physx!"
  and library_of("libc.so`malloc") == "libc.so`"

expect library_of("std::vector<a::b>::size") == "std::" and library_of("physx!*") == "physx!"

expect library_of("main") is none
  and library_of("sort<a::b>") is none
  and library_of("::global") is none

expect library_of("Vec::operator!=") == "Vec::" and library_of("operator!") is none
expect split_name("AI::Think") == ("AI::", "Think") and split_name("main") == ("", "main")
