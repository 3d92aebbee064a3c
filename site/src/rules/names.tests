// Each name is offered the library beside it, or none if that's empty.
fn check(cases: [(Str, Str)]) {
  for (function, library) in cases {
    expect (function, library_of(function) else "") == (function, library)
  }
}

test "a library is the module, or else the outermost namespace" {
  check([
    ("physx::`anonymous namespace'::solve", "physx::"),
    ("Mesh::`scalar deleting destructor'", "Mesh::"),
    ("Cooperator::Run", "Cooperator::"),
    ("My Game.exe!Tick", "My Game.exe!"),
    ("libc.so`malloc", "libc.so`"),
    ("game!`anonymous namespace'::solve", "game!"),
    ("Vec::operator!=", "Vec::"),
    ("`anonymous namespace'::solve", ""),
    ("bool operator!(Vec)", ""),
    ("sort<a::b>", ""),
  ])
}
