// The selectors that most tests use, and a paste for them to take lines from.
import ./selectors { Match, Name, Selector }

pub const paste_to_select = """
  # Web
  12000 MB GET /pay 200 12ms
  30 MB GET /pay 500 9ms
  10 MB GET /pay 503 80ms
  900 MB GET /cart 200 4ms
  5 MB GET /cart 502 7ms
  # Jobs
  60 MB Jan 31 cron job done
  50 MB Feb 1 cron job done
  """

pub const usual_selectors: [(Str, Str)] = [
  ("Server errors", "GET * 5?? *"), ("Cron", "* cron job done"), ("Teapots", "* 418 *"),
]

// Each pair is a name and a match.
pub fn selectors_of(pairs: [(Str, Str)]) -> List<Selector> {
  List.filled_by(pairs.size, id => Selector {
    id,
    name: Name(pairs[id].0),
    match_text: Match(pairs[id].1),
  })
}
