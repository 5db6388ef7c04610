// Why `split` loses nothing by trying only one cut: any cut that makes sense has the same fields.
part of coordinate

// Each part of the text is as long as it can be.
spec fn is_greedy(text: [u8], fields: Fields) -> Bool {
  Fields { degrees, degree_sign, minutes, decimals, minute_sign, hemisphere_at } = fields
  is_all_blanks(text, 0, degrees.start)
    and is_all_digits(text, degrees)
    and is_all_blanks(text, degrees.end, degree_sign.start)
    and (if has_degree_sign(text, degree_sign.start) {
      is_degree_sign(text, degree_sign)
    } else {
      degree_sign.start == degree_sign.end
    })
    and is_all_blanks(text, degree_sign.end, minutes.start)
    and is_all_digits(text, minutes)
    and decimals.start == minutes.end + (if byte(text, minutes.end) == '.' { 1 } else { 0 })
    and is_all_digits(text, decimals)
    and is_all_blanks(text, decimals.end, minute_sign.start)
    and (if has_minute_sign(text, minute_sign.start) {
      is_minute_sign(text, minute_sign)
    } else {
      minute_sign.start == minute_sign.end
    })
    and is_all_blanks(text, minute_sign.end, hemisphere_at)
}

spec fn is_all_blanks(text: [u8], start: Int, end: Int) -> Bool {
  is_blank(text, start, end) and not byte(text, end).is_space()
}

spec fn is_all_digits(text: [u8], span: Span) -> Bool {
  0 <= span.start <= span.end <= text.size
    and (every at in span.start..span.end { is_digit(text[at]) })
    and not is_digit(byte(text, span.end))
}

proof fn no_cut_is_better(text: [u8], greedy: Fields, axis: Axis) {
  require is_greedy(text, greedy)
  claim every cut: Fields {
    if reads_degrees(text, cut, axis) { reads_degrees(text, greedy, axis) }
  }

  claim every cut: Fields {
    if reads_minutes(text, cut, axis) { reads_minutes(text, greedy, axis) }
  }

  claim every cut: Fields {
    if is_coordinate(text, cut, axis) {
      reads_minutes(text, greedy, axis) and has_same_fields(cut, greedy)
    }
  }

  // A cut that reads a field has it where the greedy cut does.
  prove every cut: Fields {
    if reads_degrees(text, cut, axis) { reads_degrees(text, greedy, axis) }
  } by {
    same_degrees(text, greedy, cut, axis)
  }

  prove every cut: Fields {
    if reads_minutes(text, cut, axis) { reads_minutes(text, greedy, axis) }
  } by {
    same_minutes(text, greedy, cut, axis)
  }

  // A whole coordinate's fields can all be read, so the same goes for it.
  prove every cut: Fields {
    if is_coordinate(text, cut, axis) {
      reads_minutes(text, greedy, axis) and has_same_fields(cut, greedy)
    }
  } by {
    coordinate_reads(text, cut, axis)
    same_minutes(text, greedy, cut, axis)
  }
}

spec fn has_same_fields(a: Fields, b: Fields) -> Bool {
  a.degrees == b.degrees
    and a.minutes == b.minutes
    and a.decimals == b.decimals
    and a.hemisphere_at == b.hemisphere_at
}

proof fn same_degrees(text: [u8], greedy: Fields, cut: Fields, axis: Axis) {
  require is_greedy(text, greedy), reads_degrees(text, cut, axis)
  claim cut.degrees == greedy.degrees and reads_degrees(text, greedy, axis)
}

proof fn same_minutes(text: [u8], greedy: Fields, cut: Fields, axis: Axis) {
  require is_greedy(text, greedy), reads_minutes(text, cut, axis)
  claim has_same_fields(cut, greedy) and reads_minutes(text, greedy, axis)

  same_degrees(text, greedy, cut, axis)
  prove cut.minutes.start == greedy.minutes.start

  prove not is_digit(byte(text, cut.decimals.end)) and byte(text, cut.decimals.end) != '.'
  prove cut.minutes.end == greedy.minutes.end
  prove cut.decimals.start == greedy.decimals.start
}

proof fn coordinate_reads(text: [u8], cut: Fields, axis: Axis) {
  require is_coordinate(text, cut, axis)
  claim reads_minutes(text, cut, axis)
}
