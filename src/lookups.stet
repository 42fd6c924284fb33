// Tables that are worked out once from a dialect, so that reading a table needn't search its forms.
// They say nothing that the description doesn't.
part of dialect

pub type Lookups {
  // Says of each byte whether a comment or the continuation begins with it. Few do.
  pub readonly may_begin_gap: [Bool; 256] = [false; 256],
  // Each mark that can come after a string, a list, a record, a matrix or a point.
  pub readonly followers: List<Mark> = [],
  // The last token of each form that can come last in an entry, or just that of `end`.
  pub readonly last_tokens: List<Text> = [],
}

fn Lookups.of(dialect: Dialect) -> Lookups {
  Lookups {
    may_begin_gap: find_gap_bytes(dialect),
    followers: find_followers(dialect),
    last_tokens: find_last_tokens(dialect),
  }
}

fn find_gap_bytes(dialect: Dialect) -> [Bool; 256] {
  var may_begin_gap = [false; 256]
  for comment in dialect.comments { may_begin_gap[comment.open[0]] = true }
  if dialect.continuation is some(symbol) { may_begin_gap[symbol[0]] = true }
  may_begin_gap
}

fn find_followers(dialect: Dialect) -> List<Mark> {
  containers = dialect.lists + dialect.records.map(form => form.series)
  var marks = containers.flat_map(series => [series.separator, series.close])
  if dialect.end is some(end) { marks.push(end) }
  marks
}

fn find_last_tokens(dialect: Dialect) -> List<Text> {
  if dialect.end is some(end) { return end.tokens.last_items(1) }
  last_marks = dialect.lists.map(form => form.close)
    + dialect.records.map(form => form.series.close)
    + dialect.matrices.map(form => form.last_mark())
    + dialect.points.map(form => form.last_mark())

  Set.of(last_marks.filter_map(mark => mark.tokens.last())).keys()
}
