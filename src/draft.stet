// A report's text as it's being written. Where a value is cut depends on all the others that are
// shown, so under --shorten each long one leaves a gap, and those are filled at the end.
import system
import ./display { visible }
import ./shortening { Cut, MaxChars }
import ./value { Value }

pub type Draft { max_chars: MaxChars?, text: Text = "", cuts: List<Cut> = [] }

pub fn Draft.new(max_chars: MaxChars?) -> Draft { Draft { max_chars } }

pub fn Draft.add(edit self, text: Str) { @text.add(text) }

pub fn Draft.add_value(edit self, value: Value) {
  from value

  if @max_chars is some(limit) and Cut.at_limit(value, limit, @text.size) is some(cut) {
    @cuts.push(cut)
  } else {
    add_quoted(edit @text, value)
  }
}

pub fn Draft.finish(take self) -> Text {
  Draft { text, cuts, .. } = take self
  if cuts.is_empty() { return text }

  var out = "", done = 0
  for cut in shortening.tell_apart(cuts) {
    out.add(text[done..cut.gap])
    add_quoted(edit out, cut.value.up_to(cut.end))
    if cut.end < cut.value.spelling.size { out.add("...") }
    done = cut.gap
  }

  out.add(text[done..])
  out
}

fn add_quoted(edit out: Text, value: Value) {
  out.add("\"{visible(system.decode_file_name(value.inside_quotes()))}\"")
}
