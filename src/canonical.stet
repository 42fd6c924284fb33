// One spelling for every value, by which entries and their fields are compared. It's never printed.
// Text takes far less memory than the values would, and the output's dialect won't do, since it may
// have no form for a field that's left out, or not tell two fields apart outside their record.
import ./dialect { Dialect }
import ./shape { Shape }
import ./value { Value }
import ./writer

const notation: Dialect = dialect.built_in("sage") else panic("it's built in")

// Equal values, and only those, get the same text.
pub fn spell(value: Value, shape: Shape) -> Text {
  writer.entry_line(value, shape, notation) catch _ { panic("Sage can write any value") }
}

pub spec fn meaning_of(spelling: Str, shape: Shape) -> Value? {
  writer.meaning_of(spelling, shape, notation)
}
