// Each name is trimmed to the second, which a second trim leaves alone.
fn check(cases: [(Str, Str)]) {
  for (captured, trimmed) in cases {
    expect trim_names(captured) == trimmed and trim_names(trimmed) == trimmed
  }
}

test "trimming names leaves what a person calls the function" {
  check([
    ("Hash(char const*) [clone .isra.0] [clone .cold]+0x1A", "Hash"),
    ("Core::Map<Pair<int, Id> >::Find(unsigned int) const+0x18", "Core::Map::Find"),
    ("void std::sort<int*>(int*, int*)", "std::sort"),
    ("game`unsigned int Core::Hash<Id>(Id)", "game`Core::Hash"),
    ("void (anonymous namespace)::Load<int>(int)", "(anonymous namespace)::Load"),
    ("Job::<lambda_1>::operator()(int) const", "Job::<lambda_1>::operator()"),
    (`Run() const::{lambda(int)#2}::operator()(int) const`, `Run::{lambda#2}::operator()`),
    ("Vec::operator<(Vec const&)", "Vec::operator<"),
    ("Ptr<Mesh>::operator->() const", "Ptr::operator->"),
    ("Log& operator<< <Id>(Log&, Id)", "operator<<"),
    ("operator new(unsigned long)", "operator new"),
    ("Map<int, Fo+0x8", "Map<int, Fo"),
  ])
}

test "trimming leaves alone a name that has no signature" {
  name = each("Worker Thread 2", "tick (game.js:12)", "<T as Draw>::draw", "[unknown]", "+0x10")
  expect trim_names(name) == name and trim_offsets(name) == name
}

test "trimming offsets drops every ending, and nothing else" {
  expect trim_offsets("Hash(char const*) [clone .isra.0] [clone .cold]+0x1A") == "Hash(char const*)"
  expect trim_offsets("f+0x1 [clone .a] +0xfF") == "f" and trim_offsets("+0x10+0x20") == "+0x10"
  for name in [
    "void std::sort<int*>(int*, int*)", "f+0x", "f+0x1g", "f+10", "f+0X10", "0x10", "f+0x10::g",
    "[clone .cold]", "f[clone .cold]", "f [clone .cold] [inlined]", "f [cloned]",
  ] {
    expect trim_offsets(name) == name
  }
}

test "an operator keeps its signs, and loses the rest" {
  for signs in [
    "<", ">", "<<", ">>", "<=", ">=", "<<=", ">>=", "<=>", "->", "->*", "()", "[]", "!", "!=", "&",
    "&&", "*", "+", "-", "--", "==", ",", " new", " delete[]", " unsigned int", " ()", " <<",
  ] {
    bare = "Vec::operator{signs}"
    check([
      ("Vec<int>::operator{signs}(int) const&+0x8", bare),
      ("unsigned int Vec::operator{signs}<Id>(Id)", bare),
      ("Log const& Vec::operator{signs} <Id>(Id) const", bare),
      ("game!bool operator{signs}<Id>(Id)", "game!operator{signs}"),
      ("void Call<&Vec::operator{signs} >(int)", "Call"),
    ])
  }
}

test "a word that only contains “operator” isn't one" {
  check([
    ("int my_operator<int>(int)", "my_operator"),
    ("operators<int>::cooperator()", "operators::cooperator"),
    ("éoperator()", "éoperator"),
  ])
}

test "qualifiers go only after a parameter list" {
  check([
    ("f() const volatile &&", "f"),
    ("f()const&", "f"),
    ("f() constant", "f constant"),
    ("f(int) const (game.cpp:12)", "f (game.cpp:12)"),
    ("Tom & const Jerry", "Tom & const Jerry"),
  ])
}

test "only a template function loses its return type, and no function loses its module" {
  check([
    ("void Map<int>::Find(int)", "void Map::Find"),
    ("std::map<int, Id> const& Make<Id>()", "Make"),
    ("char *Copy<char>(char*)", "Copy"),
    ("decltype (f(1)) Call<int>(int)", "Call"),
    ("game!(anonymous namespace)::Load<int>(int)", "game!(anonymous namespace)::Load"),
    ("My Game`void Größe<é>(é)", "My Game`Größe"),
    ("My Game!Load<int>(int)", "My Game!Load"),
    ("void `anonymous namespace'::Load<int>(int)", "`anonymous namespace'::Load"),
    (`void A::{unnamed type#1}::f<int>()`, `A::{unnamed type#1}::f`),
    (`void Run<int>(int)::{lambda()#1}::operator()() const`, `Run::{lambda#1}::operator()`),
  ])
}

test "a module, a return type, an operator and labels can all be in one name" {
  check([
    (
      "My Game.exe!std::vector<int> const& Pool<Mesh>::Get<Id>(Id) const &&+0x1f",
      "My Game.exe!Pool::Get",
    ),
    ("Game (x86).exe!bool Vec<float>::operator!=<Id>(Id) const", "Game (x86).exe!Vec::operator!="),
    (
      "game`void `anonymous namespace'::Run<int>(int)::\{lambda(int)#1}::operator()(int) const",
      "game``anonymous namespace'::Run::\{lambda#1}::operator()",
    ),
  ])
}

test "a name whose brackets don't pair up loses only its endings" {
  for name in ["f(int) g(", "f<int>(int))", "f<(>)", "a->b(int)", "void f<int>(Map<int)"] {
    check([("{name} [clone .cold]+0x8", name)])
  }
}

test "one trim takes off an ending that it uncovers, but never the whole name" {
  check([("f+0x8(int)", "f"), ("(int)", "(int)"), ("void *<a>(b)+0x8", "void *<a>(b)")])
}

test "a trim leaves no space at the end" {
  check([("operator  <T>", "operator"), ("operator new  <T>(T)", "operator new"), ("f +0x8", "f")])
}

test "a name may be long, and its brackets deep" {
  expect trim_names("f{"<".repeat(50_000)}{">".repeat(50_000)}") == "f"
  expect trim_names("f{"(a)".repeat(50_000)}{"+0x1 [clone .a]".repeat(50_000)}") == "f"
}

const pieces: List<Text> = [
  "f", "é", " ", "::", "!", "`", "'", "<", ">", "(", ")", "<T>", "(x)", "operator", " const", "&",
  "*", "+0x1", " [clone .a]", "\{", "}", "-",
]

// A trim only takes characters out, leaves some, bares no space at either end, and is then done.
fn check_any(name: Str) {
  for (once, twice) in [
    (trim_offsets(name), trim_offsets(trim_offsets(name))),
    (trim_names(name), trim_names(trim_names(name))),
  ] {
    expect twice == once and once.is_empty() == name.is_empty() and once.trim() == once

    var found = 0
    for byte in name.bytes {
      if once.get(found) == byte { found += 1 }
    }

    expect found == once.size
  }
}

test "any name can be trimmed" (drawn: List<u8>) {
  check_any(drawn.map(at => pieces[at % pieces.size]).join("").trim())
}

// The brackets of a long generated name seldom pair up.
test "every name of four pieces can be trimmed" {
  set_time_limit(2m)
  count = pieces.size
  for number in 0..count.pow(4) {
    check_any(List.filled_by(4, at => pieces[number / count.pow(at) % count]).join("").trim())
  }
}
