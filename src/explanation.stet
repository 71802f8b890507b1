// The sentences under the headline: the hits against those expected, and what to make of them.
import ./findings { Advice, Findings }
import ./record { Record }
import ./scoring { Level }
import ./verdict

// `record` is of the rounds that `found` is about.
pub fn of(record: Record, found: Findings) -> Text {
  if record.total.rounds == 0 { return "Your curve appears as you play." }
  hits = record.total.hits.with_noun("hit", "hits")
  "{hits} against {record.total.expected_hits().to_fixed(1)} expected. {conclusion(record, found)}"
}

fn conclusion(record: Record, found: Findings) -> Text {
  advice = found.advice()
  if advice.names_levels() { return advice_by_level(advice) }
  if found.last_50_look_off {
    return "These 50 look off, but your whole record doesn't confirm it."
  }

  match found.whole {
    :overconfident => "That's unlikely to be luck, so try wider ranges."
    :underconfident => "That's unlikely to be luck, so try narrower ranges."
    :cannot_tell => could_be_luck(record)
  }
}

// The verdict doesn't take hits on a bound as a sign of underconfidence, however many there are.
fn could_be_luck(record: Record) -> Text {
  on_bound = record.total.hits - record.total.clear_hits
  has_surplus = F64(record.total.hits) > record.total.expected_hits()
    or Level.all.any(level => verdict.is_spared_by_bounds(record, level))
  if on_bound > 0 and has_surplus {
    "That could be luck, or the {on_bound.with_commas()} on a bound."
  } else {
    "That could be luck."
  }
}

// Gives a sentence such as "Try wider ranges at 80% and 90%, and narrower at 30%.", or "Try wider
// ranges, except at 30%."
fn advice_by_level(advice: Advice) -> Text {
  var parts = List<(Str, Text)>()
  if not advice.wider_at.is_empty() { parts.push(("wider", " at {list_of(advice.wider_at)}")) }
  if not advice.narrower_at.is_empty() {
    parts.push(("narrower", " at {list_of(advice.narrower_at)}"))
  }

  the_rest = if parts.is_empty() { "" } else { " at the rest" }
  match advice.elsewhere {
    :overconfident => parts.push(("wider", the_rest))
    :underconfident => parts.push(("narrower", the_rest))
    :cannot_tell => {}
  }

  var sentence = ""
  for at, (way, levels) in parts {
    sentence.add(if at == 0 { "Try {way} ranges{levels}" } else { ", and {way}{levels}" })
  }

  if not advice.except_at.is_empty() { sentence.add(", except at {list_of(advice.except_at)}") }
  sentence + "."
}

fn list_of(levels: [Level]) -> Text {
  var list = ""
  for at, level in levels {
    if at > 0 {
      list.add(if at == levels.size - 1 { " and " } else { ", " })
    }

    list.add("{level.percent}%")
  }

  list
}
