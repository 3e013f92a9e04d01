// What the programs here share. They aren't tests, because only an optimized build uses the real
// vector instructions. The scripts in test/ build and run them.
import rowing { Best, Options, Session }
import ../tests/plain_compare

pub type Wrong { what: Text }

pub Wrong is Shown {
  fn text(self) -> Text { @what }
}

pub fn check(is_right: Bool, what: Str) {
  if not is_right { fail Wrong { what } }
}

// Sets `compare` and a session against the plain version, for each stroke and its title. The
// strokes share the session, so each finds what those before it left in the working lists.
pub fn check_strokes(best: [i16], options: Options, strokes: [(Str, List<i16>)]) {
  var session = Session(Best(best, options))
  for (title, stroke) in strokes {
    expected = plain_compare.compare(best, stroke, options)
    what = "differs from the plain version on {title}"
    alone = Best(best, options).compare(stroke)
    check(plain_compare.is_identical(alone, expected), "compare {what}")
    check(plain_compare.is_identical(session.add(stroke), expected), "a session {what}")
  }
}
