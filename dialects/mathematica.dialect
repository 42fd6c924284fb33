# Mathematica
list = {_, _}
record = <|"NAME" -> _, "NAME" -> _|>
matrix = {}
matrix = {{_, _}, {_, _}}
point = {_, _}
point = {_, _, _}
string = "_"
times = _*_
times = _ _
comment = (* _ *)
continuation = \
reserved = _ E I Pi
