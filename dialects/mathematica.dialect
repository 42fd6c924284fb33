# Mathematica
list = {_, _}
record = <|"NAME" -> _, "NAME" -> _|>
times = _*_
times = _ _
comment = (* _ *)
continuation = \
