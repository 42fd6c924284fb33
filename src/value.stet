// An entry's meaning, free of any notation. Each part has one normal form, so `==` compares values.
import ./polynomial { Polynomial }
import ./rational { Rational }

pub type Value =
  | number(Rational)
  | polynomial(Polynomial, variables: List<Text>)
  | list(List<Value>)
  | record(List<NamedValue>)  // The fields are in the shape's order.

pub data NamedValue { name: Text, value: Value }
