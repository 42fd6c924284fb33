# Mathematica
list = {_, _}
times = _*_
times = _ _
comment = (* _ *)
continuation = \
