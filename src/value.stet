// An entry's meaning, free of any notation. Each part has one normal form, so `==` compares values.
import ./matrix { Matrix }
import ./point { Point }
import ./polynomial { Polynomial }
import ./rational { Rational }

pub type Value =
  | number(Rational)
  | polynomial(Polynomial, variables: List<Text>)
  | string(Text)
  | list(List<Value>)         // An unordered list's items are in ascending order.
  | record(List<NamedValue>)  // The fields are in the shape's order.
  | matrix(Matrix<Value>)
  | point(Point)

pub data NamedValue { name: Text, value: Value }
