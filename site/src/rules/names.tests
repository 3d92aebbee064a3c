import ./trimming

// Each name is offered the library beside it, or none if that's empty.
fn check(cases: [(Str, Str)]) {
  for (function, library) in cases {
    expect (function, library_of(function) else "") == (function, library)
  }
}

test "a library is the module, or else the outermost namespace" {
  check([
    ("physx::`anonymous namespace'::solve", "physx::"),
    ("Mesh::`scalar deleting destructor'", "Mesh::"),
    ("Cooperator::Run", "Cooperator::"),
    ("My Game.exe!Tick", "My Game.exe!"),
    ("libc.so`malloc", "libc.so`"),
    ("game!`anonymous namespace'::solve", "game!"),
    ("Vec::operator!=", "Vec::"),
    ("`anonymous namespace'::solve", ""),
    ("bool operator!(Vec)", ""),
    ("sort<a::b>", ""),
  ])
}

const modules: List<Text> = [
  "", "game!", "libc.so`", "My Game.exe!", "My Game`", "Game (x86).exe!", "Cooperator!", "jeu é!",
]

const namespaces: List<Text> = ["", "physx::", "Cooperator::", "my_operator::", "Größe::"]

// None of these has a library of its own, though most have a library's signs in them.
const functions: List<Text> = [
  "solve", "`anonymous namespace'::solve", "`scalar deleting destructor'", "`Run::Tick'::`2'::f",
  "(anonymous namespace)::Load(int)", "operator!=(a::b)", "operator !()", "operator new(a::b)",
  "sort<a::b>", "Call<&a::operator! >(int)", "Load(`anonymous namespace'::Id, a!b)", "Map<a::b, Fo",
]

test "a name has the library that it was put together from, and trimming doesn't change that" {
  for module in modules {
    for namespace in namespaces {
      library = if module.is_empty() { namespace } else { module }
      for function in functions {
        name = "{module}{namespace}{function}"
        check([(name, library), (trimming.trim_names(name), library)])
      }
    }
  }
}
