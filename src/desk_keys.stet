// What Tab offers and what Up recalls, in the line editor.
part of desk

// What Tab offers for the line so far, best first.
pub fn Desk.completions(self, line: Str) -> List<Text> {
  spec heard = unicode.trim(line)
  claim match @stage {
    _ if @is_choosing(heard) => result.is_empty()
    :origin(_) | :destination(_, _, _) => offers_all(result, @reference.centers, heard)
    :carrier(_, _) => offers_all(result, @reference.carriers, heard)
    :number | :port_date(_, _, _, _) => result.is_empty()
  }

  // The editor fills in a lone completion, so there's one only for a name that Enter would take.
  claim if result.size == 1 { @names().interpret(heard) == :certain(result[0]) }

  // Enter takes that name once it's on the line, too, since it's a whole name and isn't a choice.
  claim if result.size == 1 { not @is_choosing(result[0]) }
  claim if result.size == 1 and @names().find_by_name(result[0]) returns found {
    found == result[0]
  }

  // It also fills in a beginning that several share, so several always include a blank.
  claim if result.size > 1 { result[result.size - 1].is_empty() }

  typed = unicode.trim(line)
  if @stage is :number | :port_date(_, _, _, _) { return [] }
  if @reading(typed) is :choice(_) | :missing_choice { return [] }
  candidates: List<Text> = if @names().find_by_alias_only(typed) is some(name) {
    [name]
  } else {
    @names().matches(typed)
  }

  match candidates {
    [] => []
    [only] if @may_fill_in(typed, only) => candidates

    // The editor would also fill in a beginning that they all share, which may be a whole name. A
    // blank shares none, so it lists them.
    else => candidates + [""]
  }
}

// A name that's all digits would choose from the list, once it was filled in.
fn Desk.may_fill_in(self, typed: Str, name: Text) -> Bool {
  @reading(typed) is :text
    and @names().interpret(typed) == :certain(name)
    and @reading(name) is :text
}

// What Up should recall for a line that's about to be heard, if anything. Digits would mean
// something else once their list is gone, so the name that they choose stands in for them.
pub fn Desk.history_entry(self, line: Str) -> Text? {
  spec heard = unicode.trim(line)
  claim if @is_choosing(heard) {
    result == @name_beside(heard)
  } else if line.is_blank() {
    result is none
  } else {
    result == line
  }

  // With no list, that name means itself, even if it's all digits or is part of other names.
  claim if @is_choosing(heard)
      and result is some(name)
      and @names().interpret(name) returns meaning {
    meaning == :certain(name)
  }

  match @reading(unicode.trim(line)) {
    :choice(name) => name
    :missing_choice => none
    :blank | :text => if line.is_blank() { none } else { line }
  }
}
