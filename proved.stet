// This file is only here for its proofs, and the package's users can't import it.
import ./bindings { Binding, CantShow, Echoes, Endpoint, Link }

// A proof about a stored function only covers the functions that some code stores. These ones look
// their answers up in any table, so that the claims cover conversions that round or fail anywhere.
pub fn link_by_tables(
  edit binding: Binding<Int, Int>,
  take forms: Map<Int, Int>,
  take values: Map<Int, Int>,
  take echo_pairs: Set<(Int, Int)>,
  echoes: Echoes,
  echo_timeout: Duration,
) -> Endpoint fails CantShow {
  binding.link(Link {
    to_form: look_up(_, forms),
    to_value: look_up(_, values),
    echoes,
    is_echo: is_listed(_, _, echo_pairs),
    echo_timeout,
  })
}

fn look_up(key: Int, answers: Map<Int, Int>) -> Int? { answers.get(key) }

fn is_listed(written: Int, report: Int, pairs: Set<(Int, Int)>) -> Bool {
  pairs.has((written, report))
}
